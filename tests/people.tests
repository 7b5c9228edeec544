// Who counts as one person in a survey, and what that does to its standard errors.

import choices { Response }
import ./drivers
import ./survey_cases { errors, weights }

test "records with the empty name are each a person, and those named by a space are one" {
  (name, expected): (Text?, List<Text>) = each(
    (none, ["0.13896", "0.41523"]),
    ("", ["0.13896", "0.41523"]),
    (" ", ["0.06600", "0.19720"]),
  )
  responses = List.filled_by(30, at => {
    Response { record: drivers.records()[at % 6], respondent: if at < 6 { "{at}" } else { name } }
  })

  found = choices.fit_survey(drivers.design, responses)
  expect weights(found) == ["-0.109861", "-0.549306"]
  expect errors(found)[..2] == expected
}
