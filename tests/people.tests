// Who counts as one person in a survey, and what that does to its standard errors.

import choices { Design, Estimate, Fit, Model, Nest, Option, Record, Response }
import random
import ./helpers/drivers
import ./helpers/results { errors, point_of, weights }
import ./helpers/textbook
import ./helpers/trips

test "records with the empty name are each a person, and those named by a space are one" {
  (name, expected): (Text?, List<Text>) = each(
    (none, ["0.13896", "0.41523"]),
    ("", ["0.13896", "0.41523"]),
    (" ", ["0.06600", "0.19720"]),
  )
  responses = List.filled_by(30, at => {
    Response { record: drivers.records()[at % 6], respondent: if at < 6 { "{at}" } else { name } }
  })

  found = choices.fit_survey(drivers.design, responses)
  expect weights(found) == ["-0.109861", "-0.549306"]
  expect errors(found)[..2] == expected
}

const spellings: List<Text?> = [none, "", " ", "  ", "\t", "0", "ann", "Ann", "ann ", "none"]

fn weighing(point: [F64]) -> Model { Model.new([("minutes", point[0]), ("dollars", point[1])]) }

test "the errors are the textbook's, however the names are spelled or left out" (seed: u16) {
  var rng = random.new(seed)
  responses = trips.draw(seed, 100).map(record => {
    Response { record, respondent: spellings[rng.below(spellings.size)] }
  })

  fit = choices.fit_survey(Design { attributes: ["minutes", "dollars"] }, responses)
  covariance = textbook.covariance(responses, point_of(fit.model), [0, 1], weighing)
  for k, found in fit.estimates.values() {
    expect ((try found.standard_error) / covariance[k][k].sqrt()).is_near(1.0, 1e-4)
  }
}

fn answers(name: Str, options: [Option], chosen: [Int]) -> List<Response> {
  chosen.map(at => Response { record: Record { options, chosen: at }, respondent: Text(name) })
}

fn in_words(estimate: Estimate) -> Text {
  error = estimate.standard_error.map(error => error.to_fixed(5)) else "none"
  "{estimate.value.to_fixed(6)} ± {error}"
}

fn report(fit: Fit) -> List<Text> { fit.estimates.values().map(in_words) }

test "a constant that rests on one person has no error" {
  design = Design { ..drivers.design, constants: ["ferry"] }
  menu = [drivers.roads(2.0)[0], Option { name: "ferry", attributes: [40.0, 0.0] }]
  six = drivers.responses()
  ten = six + answers("Gil", menu, [1, 0, 0, 0])
  absent = answers("Hal", menu, [0]).map(one => Response { ..one, factor: 0.0 })
  expect report(choices.fit_survey(design, ten + absent[..each(0, 1)]))
    == ["-0.109861 ± 0.32998", "-0.549306 ± 0.98601", "-1.098612 ± none"]

  shared = six + answers("Gil", menu, [1, 0]) + answers("Hal", menu, [0, 0])
  expect errors(choices.fit_survey(design, shared))[..3] == ["0.32660", "0.97590", "1.00791"]
  expect errors(choices.fit(design, ten.map(one => one.record)))[2] == "1.15470"
}

test "a dissimilarity that rests on one person has no error" {
  design = Design { ..drivers.design, nests: [Nest { name: "transit", members: ["bus", "train"] }] }
  menu = ["car", "bus", "train"].map(name => Option { name, attributes: [40.0, 0.0] })
  responses = drivers.responses() + answers("Gil", menu, [0, 0, 1, 1, 2])
  expect report(choices.fit_survey(design, responses))
    == ["-0.109861 ± 0.32998", "-0.549306 ± 0.98601", "0.584963 ± none"]
}

const with_afloat = Design { attributes: ["minutes", "dollars", "afloat"] }

// Only the ferry is afloat, and only Gil was offered it.
fn drivers_and_gil() -> List<Response> {
  var responses = drivers.responses()
    + answers("Gil", drivers.roads(2.0) + [Option { name: "ferry", attributes: [35.0, 3.0] }], [
      2, 0, 1, 0,
    ])
  for edit one in responses {
    for edit option in one.record.options {
      option.attributes.push(F64(Int(option.name == "ferry")))
    }
  }

  responses
}

test "a weight that rests on one person has no error, and nor do its trade-offs" {
  fit = choices.fit_survey(with_afloat, drivers_and_gil())
  expect report(fit) == ["-0.028768 ± 0.18359", "-0.346574 ± 0.70874", "0.308093 ± none"]
  expect in_words(fit.trade_off("afloat", "dollars")) == "-0.888969 ± none"
  expect fit.trade_off("dollars", "afloat").standard_error is none
  expect in_words(fit.trade_off("minutes", "dollars")) == "0.083007 ± 0.37310"
}

test "a held weight's trade-off has an error, though only one person bears on it" {
  design = Design { ..with_afloat, held: [(:weight("afloat"), 0.5)] }
  fit = choices.fit_survey(design, drivers_and_gil())
  expect report(fit) == ["-0.045201 ± 0.08272", "-0.407116 ± 0.27195", "0.500000 ± none"]
  expect in_words(fit.trade_off("afloat", "dollars")) == "-1.228153 ± 0.82041"
}
