// Surveys of a few menus, whose likelihood often has more than one peak.

import choices { Design, FitError, Nest, Option, Record }
import random

const design = Design { attributes: ["x"], nests: [Nest { name: "pair", members: ["0", "1"] }] }

// Most people choose the member of the nest that has the higher x, and the rest choose at random.
fn draw(seed: Int) -> List<Record> {
  var rng = random.new(seed)
  List.filled_by(4, _ => {
    xs = List.filled_by(3, _ => rng.normal())
    better = if xs[0] > xs[1] { 0 } else { 1 }
    options = List.filled_by(3, at => Option { name: "{at}", attributes: [xs[at]] })
    Record { options, chosen: if rng.chance(0.7) { better } else { rng.below(3) } }
  })
}

fn mean_log_likelihood(records: [Record]) -> F64? {
  fit = choices.fit(design, records) catch FitError(_) { return none }
  fit.log_likelihood / F64(records.size)
}

test "asking more people the same questions, with the same answers, finds the same peak" {
  set_time_limit(120s)

  seed = each(0..500)
  records = draw(seed)
  expected = mean_log_likelihood(records) else 0.0
  found = mean_log_likelihood(records.flat_map(record => List.filled(200, record))) else 0.0
  expect found.is_near(expected, 1e-9)
}
