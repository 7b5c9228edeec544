// Designs that hold any mix of their parameters.

import choices { Design, Model, Response }
import random
import ./helpers/results { point_of }
import ./helpers/textbook
import ./helpers/trips

const constants: List<Text> = ["car", "bus", "train"]

fn model_at(point: [F64]) -> Model {
  Model.new(
    [("minutes", point[0]), ("dollars", point[1])],
    List.filled_by(3, at => (constants[at], point[2 + at])),
    List.filled_by(2, at => (trips.nests[at], point[5 + at])),
  )
}

test "whatever is held, in any order, the rest have the textbook's peak and errors" {
  seed = each(0..24)
  var rng = random.new(seed), design = Design { ..trips.design, constants }
  truth: List<F64> = [-0.05, -0.2, 0.5, -0.3, 0.2, 0.7, 0.4]
  is_held = truth.map(_ => rng.chance(0.6))
  for k, parameter in design.parameters() {
    if is_held[k] { design.held.push((parameter, truth[k])) }
  }

  rng.shuffle(edit design.held)
  responses = trips.draw_from(model_at(truth), u16(seed), 300).map(record => Response { record })
  fit = choices.fit_survey(design, responses)
  point = point_of(fit.model)
  expect fit.log_likelihood.is_near(textbook.survey_sum(fit.model, responses), 1e-9)

  moving = List.filled_by(7, k => Size(k)).filter(k => not is_held[k] and point[k] != 1.0)
  covariance = textbook.covariance(responses, point, moving, model_at)
  for k, found in fit.estimates.values() {
    expect (found.standard_error is not none) == moving.has(k)
    at = moving.find(k) else continue
    expect textbook.slope(responses, point, k, model_at).is_near(0.0, 0.01)
    expect ((try found.standard_error) / covariance[at][at].sqrt()).is_near(1.0, 1e-4)
  }
}
