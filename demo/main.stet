// Finds out what commuters value, and then tries out three plans for their town.

import choices { Design, Estimate, Model, Nest, Option, Record }
import random

const transit = Nest { name: "transit", members: ["bus", "train"] }

// The bus has no constant, so the others' are measured from it.
const design = Design {
  attributes: ["minutes", "dollars"],
  constants: ["car", "train"],
  nests: [transit],
}

fn main() {
  records = made_up_survey(5000)
  fit = choices.fit(design, records)
  for parameter, estimate in fit.estimates { print_estimate("{parameter}", estimate) }
  print_estimate("dollars per minute saved", fit.trade_off("minutes", "dollars"))
  Console.print("")

  model = fit.model
  menus = records.map(record => record.options)
  print_shares("today", model, menus)
  print_shares("a $3 road toll", model, menus.map(with_toll))
  print_shares("no buses", model, menus.map(without_buses))

  // Suppose that people would like a tram as much as a train, and see it as more transit.
  with_trams = model.with_option("tram", model.constant("train"), nest: "transit")
  tram = Option { name: "tram", attributes: [35.0, 3.0] }
  print_shares("a new tram", with_trams, menus.map(menu => menu + [tram]))
}

fn with_toll(menu: [Option]) -> List<Option> {
  var changed = copy menu
  for edit option in changed {
    if option.name == "car" { option.attributes[1] += 3.0 }
  }

  changed
}

fn without_buses(menu: [Option]) -> List<Option> {
  menu.map(option => Option {
    ..option,
    is_available: option.is_available and option.name != "bus",
  })
}

// Put your own records here. These people would pay $0.25 to save a minute, and 30% have no car.
fn made_up_survey(count: Size) -> List<Record> {
  tastes = Model.new(
    weights: [("minutes", -0.05), ("dollars", -0.2)],
    constants: [("car", 0.6), ("train", 0.3)],
    nests: [(transit, 0.5)],
  )

  var rng = random.new(1)
  List.filled_by(count, _ => {
    car = trip(edit rng, "car", 25.0, 7.0)
    options: List<Option> = [
      Option { ..car, is_available: rng.chance(0.7) },
      trip(edit rng, "bus", 45.0, 2.0),
      trip(edit rng, "train", 35.0, 4.0),
    ]
    chosen = rng.weighted(tastes.shares(options)) else panic("shares sum to one")
    Record { options, chosen }
  })
}

// Returns a trip whose time and cost are each within half of the typical ones.
fn trip(edit rng: random.Rng, name: Str, minutes: F64, dollars: F64) -> Option {
  Option { name, attributes: [minutes, dollars].map(typical => typical * (0.5 + rng.float())) }
}

fn print_estimate(label: Str, estimate: Estimate) {
  error = if estimate.standard_error is some(size) { " ± {size.to_fixed(3)}" } else { "" }
  Console.print("{label.pad_end(30)}{estimate.value.to_fixed(3).pad_start(6)}{error}")
}

fn print_shares(label: Str, model: Model, menus: [List<Option>]) {
  cells = model.market_shares(menus)
    .map((name, share) => { "{name} {(100.0 * share).to_fixed(1).pad_start(4)}%" })
  Console.print("{label.pad_end(17)}{cells.join("   ")}")
}
