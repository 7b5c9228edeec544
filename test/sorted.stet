// Fits a survey of 2,000 trips, whose routes have names of their own, as a sorted file has it.

import choices { Design, Fit, Nest, Option, Record, Response }
import random
import ./timing

fn main() {
  var rng = random.new(1), records = List<Record>(), members = List<Text>()
  for trip in 0..2000 {
    options = List.filled_by(5, k => Option { name: "{trip}-{k}", attributes: [rng.normal()] })
    for option in options[..4] { members.push(option.name) }
    for _ in 0..100 { records.push(Record { options, chosen: rng.below(5) }) }
  }

  design = Design {
    attributes: ["minutes"],
    nests: [Nest { name: "transit", members }],
    held: [(:dissimilarity("transit"), 0.6)],
  }

  check_order("a fit", records, all => choices.fit(design, all))
  responses = records.map(record => Response { record })
  check_order("a survey's fit", responses, all => choices.fit_survey(design, all))
}

fn check_order<T: Copy, E>(what: Str, sorted: [T], fit: pure fn([T]) -> Fit fails E) fails E {
  var rng = random.new(2), shuffled = copy sorted
  rng.shuffle(edit shuffled)

  var expected = 0.0, found = 0.0
  timing.check_as_fast(
    "{what} of sorted records",
    () => { expected = fit(shuffled).model.weights[0].1 },
    () => { found = fit(sorted).model.weights[0].1 },
  )

  if not found.is_near(expected, 1e-12) { panic("the order changed the weight") }
}
