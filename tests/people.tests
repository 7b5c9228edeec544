// Who counts as one person in a survey, and what that does to its standard errors.

import choices { Design, Model, Response }
import random
import ./drivers
import ./survey
import ./survey_cases { errors, weights }
import ./textbook

test "records with the empty name are each a person, and those named by a space are one" {
  (name, expected): (Text?, List<Text>) = each(
    (none, ["0.13896", "0.41523"]),
    ("", ["0.13896", "0.41523"]),
    (" ", ["0.06600", "0.19720"]),
  )
  responses = List.filled_by(30, at => {
    Response { record: drivers.records()[at % 6], respondent: if at < 6 { "{at}" } else { name } }
  })

  found = choices.fit_survey(drivers.design, responses)
  expect weights(found) == ["-0.109861", "-0.549306"]
  expect errors(found)[..2] == expected
}

const spellings: List<Text?> = [none, "", " ", "  ", "\t", "0", "ann", "Ann", "ann ", "none"]

fn weighing(point: [F64]) -> Model { Model.new([("minutes", point[0]), ("dollars", point[1])]) }

test "the errors are the textbook's, however the names are spelled or left out" (seed: u16) {
  var rng = random.new(seed)
  responses = survey.draw(seed, 100).map(record => {
    Response { record, respondent: spellings[rng.below(spellings.size)] }
  })

  fit = choices.fit_survey(Design { attributes: ["minutes", "dollars"] }, responses)
  covariance = textbook.covariance(responses, survey.point_of(fit.model), [0, 1], weighing)
  for k, found in fit.estimates.values() {
    expect ((try found.standard_error) / covariance[k][k].sqrt()).is_near(1.0, 1e-4)
  }
}
