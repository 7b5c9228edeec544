// Surveys with gaps, whose answers were worked out by hand.

import choices { Design, Field, Fit, FitError, MenuError, Model, Nest, Option, Record, Response }
import ./helpers/drivers
import ./helpers/results { errors, weights }

const blank = F64.nan()

fn fit(responses: [Response]) -> Fit { choices.fit_survey(drivers.design, responses, gaps: :fill) }

fn filled(found: Fit) -> List<Text> {
  found.filled.map((field, value) => "{field} is {value.to_fixed(6)}")
}

fn seven() -> List<Response> {
  drivers.responses() + [Response { record: Record { options: drivers.roads(blank), chosen: 1 } }]
}

fn chose_first(options: [Option], factor: F64 = 1.0) -> Response {
  Response { record: Record { options, chosen: 0 }, factor }
}

fn with_ferry(minutes: F64, dollars: F64) -> List<Option> {
  [drivers.roads(0.0)[0], Option { name: "ferry", attributes: [minutes, dollars] }]
}

test "gaps are filled only on request, and never for an ordinary fit or a prediction" {
  var responses = drivers.responses()
  responses[2].record.options[0].attributes[0] = blank
  responses[4].record.options[1].attributes[0] = blank
  expect choices.fit_survey(drivers.design, responses) fails FitError.rejected(all)
    and all.map(one => one.index) == [2, 4]
  expect choices.fit(drivers.design, responses.map(one => one.record)) fails FitError.rejected(_)

  found = fit(responses)
  expect filled(found)
    == ["the minutes of free road is 40.000000", "the minutes of toll road is 30.000000"]
  expect weights(found) == ["-0.109861", "-0.549306"]
  expect errors(found)[..2] == ["0.33466", "1.00000"]
  expect found.model.shares(responses[2].record.options) fails MenuError.bad_attributes(0)
}

test "a gap gets the mean of its option's values, in the records that count" {
  uncounted: List<Response> = [
    chose_first(drivers.roads(100.0), 0.0),
    chose_first(drivers.roads(100.0)[1..]),
    chose_first(with_ferry(blank, blank), 0.0),
    chose_first(with_ferry(blank, blank)[1..]),
  ]

  found = fit(seven() + uncounted[..each(0, 3, 4)])
  expect filled(found) == ["the dollars of toll road is 3.333333"]
  expect weights(found) == ["-0.141277", "-0.512801"]
  expect errors(found)[..2] == ["0.33776", "0.96564"]
  expect found.log_likelihood.to_fixed(6) == "-4.610506"
}

test "each value counts by its record's factor, of any size" {
  unit = each(1.0, 5e307, 5e-324)
  var responses = seven()
  for at, factor in [3.0, 3.0, 1.0, 1.0, 1.0, 1.0, 2.0] { responses[at].factor = factor * unit }
  found = fit(responses)
  expect filled(found) == ["the dollars of toll road is 2.800000"]
  expect weights(found) == ["-0.143067", "-0.512232"]
  expect errors(found)[..2] == ["0.33046", "0.97066"]
  expect found.log_likelihood.to_fixed(6) == "-4.674924"
}

test "an unavailable option's values are no part of a mean" {
  var options = drivers.roads(100.0) + with_ferry(35.0, 3.0)[1..]
  options[1].is_available = false
  found = fit(seven() + [chose_first(options)])
  expect filled(found) == ["the dollars of toll road is 3.333333"]
  expect weights(found) == ["-0.218107", "-0.767317"]
}

test "each option of one name adds its value to the mean, with the record's whole factor" {
  tolls = [(30.0, 6.0), (35.0, 8.0), (25.0, blank)].map(((minutes, dollars)) => Option {
    name: "toll road",
    attributes: [minutes, dollars],
  })

  found = fit(drivers.responses() + [chose_first(drivers.roads(0.0)[..1] + tolls, 2.0)])
  expect filled(found) == ["the dollars of toll road is 4.800000"]
  expect weights(found) == ["-0.135343", "-0.777237"]
}

test "the last values of a long survey are part of the mean" {
  found =
    fit(drivers.repeated(2000) + List.filled(3000, chose_first(drivers.roads(6.0))) + seven()[6..])
  expect filled(found) == ["the dollars of toll road is 3.866667"]
  expect weights(found) == ["-0.166772", "-0.750440"]
}

test "an expanded survey's gaps are filled by its new factors" {
  expanded = choices.expand(seven(), [("free road", 800.0), ("toll road", 300.0), ("tram", -0.0)])
  for one in expanded {
    expect one.factor.is_near([200.0, 100.0][one.record.chosen], 1e-13)
  }

  found = fit(expanded)
  expect filled(found) == ["the dollars of toll road is 3.400000"]
  expect weights(found) == ["-0.053262", "-0.455070"]
  expect errors(found)[..2] == ["0.31584", "0.90101"]
}

test "a filled fit predicts with its held constant and nest, and so does a model of its lists" {
  design = Design {
    ..drivers.design,
    constants: ["ferry"],
    nests: [Nest { name: "paid", members: ["toll road", "ferry"] }],
    held: [(:constant("ferry"), -0.5), (:dissimilarity("paid"), 0.5)],
  }

  ferry = Option { name: "ferry", attributes: [35.0, 3.0] }
  crossings = [(2, 1.0), (1, 2.0), (0, 2.0)].map(((chosen, factor)) => {
    Response { record: Record { options: drivers.roads(2.0) + [ferry], chosen }, factor }
  })

  responses = drivers.responses() + [chose_first(drivers.roads(blank))] + crossings
  found = choices.fit_survey(design, responses, gaps: :fill)
  expect filled(found) == ["the dollars of toll road is 2.727273"]
  expect weights(found) == ["0.025236", "-0.091284"]

  (model, menu) = (found.model, drivers.roads(3.0) + [ferry])
  expect model.shares(menu).map(share => share.to_fixed(6)) == ["0.582342", "0.283449", "0.134208"]
  expect Model.new(model.weights, model.constants, model.nests).shares(menu) == model.shares(menu)
}

test "gaps with no values fail the fit, and each field is given once" {
  (minutes, dollars) = (
    Field { option: "ferry", attribute: "minutes" },
    Field { option: "ferry", attribute: "dollars" },
  )
  responses = drivers.responses() + List.filled(2, chose_first(with_ferry(blank, blank)))
  expect fit(responses) fails FitError.unfillable(all) and all == [minutes, dollars]
  expect fit(responses + [chose_first(with_ferry(blank, 3.0))]) fails FitError.unfillable(rest)
    and rest == [minutes]
}

test "rejected records come before gaps with no values" {
  expect fit(drivers.flawed_with_gaps()) fails FitError.rejected(all)
    and all == choices.survey_rejections(drivers.flawed_with_gaps(), 2, gaps: :fill)
}

test "gaps with no values come after no records, and before every other failure" {
  expect fit([chose_first(with_ferry(blank, blank), 0.0)]) fails FitError.no_records

  // Neither attribute differs, the design repeats a name, and no record lists the tram.
  design = Design { attributes: ["x", "x"], constants: ["tram"], held: [(:constant("tram"), 0.0)] }
  responses = [chose_first(with_ferry(blank, each(0.0, blank)))]
  expect choices.fit_survey(design, responses, gaps: :fill) fails FitError.unfillable(all)
    and all == [Field { option: "ferry", attribute: "x" }]
}

fn with_income() -> List<Response> {
  var responses = drivers.responses()
  for at in 0..6 {
    for edit option in responses[at].record.options { option.attributes.push(F64(10 * at)) }
  }

  responses
}

// Typed in, these two means would differ from the other road's income, and give it a weight.
test "an attribute that only filling would make differ can't be estimated, but can be held" {
  var responses = with_income(), design = Design { attributes: ["minutes", "dollars", "income"] }
  responses[2].record.options[0].attributes[2] = blank
  responses[3].record.options[1].attributes[2] = blank
  expect choices.fit_survey(design, responses, gaps: :fill) fails FitError.never_differs(["income"])

  design.held = [(:weight("income"), 0.0)]
  found = choices.fit_survey(design, responses, gaps: :fill)
  expect filled(found)
    == ["the income of free road is 26.000000", "the income of toll road is 24.000000"]
  expect weights(found) == ["-0.109861", "-0.549306", "0.000000"]
}

test "a gap in a record with one option makes nothing differ" {
  lone = chose_first([Option { name: "free road", attributes: [40.0, 0.0, blank] }])
  design = Design { attributes: ["minutes", "dollars", "income"] }
  expect choices.fit_survey(
    design,
    with_income() + [lone],
    gaps: :fill,
  ) fails FitError.never_differs(["income"])
}
