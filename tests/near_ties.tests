// Options whose attributes are all but equal, as when the same fare was added up in two ways.

import choices { Design, Option, Record }
import random
import ./helpers/build { tally }
import ./helpers/results { point_of }

type Mode = bus | train | car

// Draws a survey in which the bus and the train are `gap` apart, and the car is far from both. Each
// option wins on each menu, so the records settle both weights and any two constants.
fn draw(seed: u16, gap: F64, pair_count: Size) -> List<Record> {
  var rng = random.new(seed), records = List<Record>()
  for at in 0..8 + pair_count {
    options = ["bus", "train", "car"].map(name => {
      size = if name == "car" { 1.0 } else { gap }
      Option { name, attributes: [size * rng.normal(), size * rng.normal()] }
    })

    menu = if at < 8 { options[..] } else { options[..2] }
    records += tally(menu, menu.map(_ => Size(rng.between(1, 3))))
  }

  records
}

fn expect_same_fit(design: Design, records: [Record], tied: [Record]) {
  expected = point_of(choices.fit(design, tied).model)
  for k, value in point_of(choices.fit(design, records).model) {
    expect value.is_near(expected[k], 1e-7)
  }
}

// Where near-ties are in the majority, a difference of 1e100 times their size is too extreme.
type Digits = Int where 12 <= it <= 90

test "near-ties give the fit that ties do, however many there are" (
  seed: u16,
  digits: Digits,
  pair_count: u8,
  baseline: Mode,
) {
  constants = Mode.all.filter(mode => mode != baseline).map(mode => Text(mode.name))
  design = Design { attributes: ["x", "y"], constants }
  count = Size(Int(pair_count) % 40)
  expect_same_fit(design, draw(seed, 0.1.powi(digits), count), draw(seed, 0.0, count))
}

test "a near-tie of any size counts for as little as a tie" {
  design = Design { attributes: ["x", "y"] }
  records = draw(1, 1.0, 0)
  for digits in 12..=323 {
    gap = 0.1.powi(digits)
    options = [gap, 0.0].map(x => Option { name: "bus", attributes: [x, -3.0 * x] })
    expect_same_fit(design, records + tally(options, [1, 0]), records)
  }
}
