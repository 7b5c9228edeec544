// Surveys of a few menus, whose likelihood often has more than one peak.

import choices { Design, FitError, Nest, Record }
import random
import ./helpers/build { priced, to_record }
import ./helpers/trips

const design = Design { attributes: ["x"], nests: [Nest { name: "pair", members: ["0", "1"] }] }

// Most people choose the member of the nest that has the higher x, and the rest choose at random.
fn draw(seed: Int) -> List<Record> {
  var rng = random.new(seed)
  List.filled_by(4, _ => {
    xs = List.filled_by(3, _ => rng.normal())
    better = if xs[0] > xs[1] { 0 } else { 1 }
    Record { options: priced(xs), chosen: if rng.chance(0.7) { better } else { rng.below(3) } }
  })
}

fn mean_log_likelihood(records: [Record]) -> F64? {
  fit = choices.fit(design, records) catch FitError(_) { return none }
  fit.log_likelihood / F64(records.size)
}

test "asking more people the same questions, with the same answers, finds the same peak" {
  set_time_limit(120s)

  seed = each(0..500)
  records = draw(seed)
  expected = mean_log_likelihood(records) else 0.0
  found = mean_log_likelihood(records.flat_map(record => List.filled(200, record))) else 0.0
  expect found.is_near(expected, 1e-9)
}

const wider = Design { ..design, attributes: ["x", "y"], constants: ["0"] }

// There's a peak of -6.62 at a dissimilarity of 0.54, but 0.001 gives -5.92, and less gives more.
test "a peak isn't the answer if the likelihood is higher toward a collapse" {
  records = [
    to_record([(1, 2), (2, 1), (5, 2)], 2),
    to_record([(2, 5), (4, 7), (3, 3)], 1),
    to_record([(3, 1), (9, 0), (2, 7)], 2),
    to_record([(1, 9), (9, 9), (6, 6)], 0),
    to_record([(1, 3), (2, 5), (6, 9)], 0),
    to_record([(3, 3), (4, 5), (9, 6)], 0),
    to_record([(8, 9), (3, 7), (4, 1)], 2),
    to_record([(6, 1), (3, 4), (9, 9)], 1),
  ]

  expect choices.fit(wider, records) fails FitError.collapsed([:dissimilarity("pair")])
}

// The seeds are fixed, since no search of this kind finds the highest peak of every survey.
test "no dissimilarity that could be held is likelier than the fitted one" {
  set_time_limit(120s)

  seed = each(0..3000)
  var rng = random.new(seed)
  records = List.filled_by(6, _ => {
    to_record(List.filled_by(3, _ => (rng.below(10), rng.below(10))), rng.below(3))
  })

  best = choices.fit(wider, records).log_likelihood catch FitError(_) { return }
  for value in [1.0, 0.3, 0.1, 0.01, 0.001, 0.0001] {
    holding = Design { ..wider, held: [(:dissimilarity("pair"), value)] }
    expect choices.fit(holding, records).log_likelihood <= best + 1e-6
  }
}

fn repeated_survey(seed: u16, copies: Size) -> List<Record> {
  trips.draw_from(trips.lopsided(), seed, 30).flat_map(record => List.filled(copies, record))
}

// Starting with both nests near zero isn't enough for these surveys.
test "each nest gets a restart of its own, however many people were asked" {
  copies = each(1, 300)
  fit = choices.fit(trips.design, repeated_survey(1594, copies))
  expect (fit.log_likelihood / F64(copies)).is_near(-29.64572, 1e-5)
  expect choices.fit(trips.design, repeated_survey(1, copies)) fails FitError.collapsed(_)
}
