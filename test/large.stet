// Fits 200,000 records, where rounding in long sums could stall the search or hide a dependency.

import choices { Design, FitError, Model, Nest, Option, Record }
import random

const names: List<Text> = ["a", "b", "c", "d"]
const nest = Nest { name: "ab", members: ["a", "b"] }

fn main() {
  truth = Model.new([("x", -1.0), ("y", 0.5)], [("a", 0.3)], [(nest, 0.6)])
  var rng = random.new(1)
  records = List.filled_by(200_000, _ => {
    options = names.map(name => Option { name, attributes: [rng.normal(), rng.normal()] })
    chosen = rng.weighted(truth.shares(options)) else panic("shares sum to one")
    Record { options, chosen }
  })

  design = Design { attributes: ["x", "y"], constants: ["a"], nests: [nest] }
  estimates = choices.fit(design, records).estimates.values()
  for k, expected in [-1.0, 0.5, 0.3, 0.6] {
    error = estimates[k].standard_error else panic("a parameter has no standard error")
    if error > 0.01 or not estimates[k].value.is_near(expected, 3.0 * error) {
      panic("an estimate is far from the truth")
    }
  }

  _ = choices.fit(Design { ..design, constants: names }, records) catch FitError(reason) {
    if reason == :confounded(names.map(name => :constant(name))) { return }
    fail reason
  }

  panic("a constant for every option was accepted")
}
