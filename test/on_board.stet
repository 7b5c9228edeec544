// Takes an on-board survey of 150,000 trips to the shares of a town where most people drive.

import choices { Design, Model, Nest, Option, Record, Response, Segment }
import random

const names: List<Text> = ["car", "bus", "train"]
const transit = Nest { name: "transit", members: ["bus", "train"] }
const quota = 50_000

fn main() {
  truth = Model.new([("x", -1.0)], [("car", 2.0), ("bus", 0.3)], [(transit, 0.6)])
  var rng = random.new(1), trips = [0; 3], responses = List<Response>()
  while trips.any(count => count < quota) {
    options = names.map(name => Option { name, attributes: [rng.normal()] })
    chosen = rng.weighted(truth.shares(options)) else panic("shares sum to one")
    trips[chosen] += 1
    if trips[chosen] <= quota {
      respondent = "{rng.below(quota)}"
      responses.push(Response { record: Record { options, chosen }, respondent })
    }
  }

  town = choices.expand(responses, List.filled_by(3, at => (names[at], F64(trips[at]))))
  design = Design { attributes: ["x"], constants: ["car", "bus"], nests: [transit] }
  fit = choices.fit_survey(design, town)
  for k, expected in [-1.0, 2.0, 0.3, 0.6] {
    found = fit.estimates.values()[k]
    error = found.standard_error else panic("a parameter has no standard error")
    if error > 0.02 or not found.value.is_near(expected, 3.0 * error) {
      panic("an estimate is far from the truth")
    }
  }

  segments = town.map(one => Segment { menu: one.record.options, factor: one.factor })
  for at, share in fit.model.expanded_shares(segments).values() {
    if not share.is_near(F64(trips[at]) / F64(trips.sum()), 0.002) {
      panic("a share is the survey's")
    }
  }
}
