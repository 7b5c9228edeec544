// Surveys whose answers were worked out by hand.

import choices { Design, Fit, FitError, Nest, Option, Record, Response }
import ./helpers/drivers
import ./helpers/results { errors, weights }

fn fit(responses: [Response]) -> Fit { choices.fit_survey(drivers.design, responses) }

fn answered_by(names: [Str]) -> List<Response> {
  List.filled_by(6, at => Response { record: drivers.records()[at], respondent: Text(names[at]) })
}

test "a survey with no factors has the ordinary estimates, and errors of its own" {
  found = fit(drivers.responses())
  expect weights(found) == ["-0.109861", "-0.549306"]
  expect found.trade_off("minutes", "dollars").value.to_fixed(6) == "0.200000"
  expect errors(found) == ["0.33466", "1.00000", "0.28203"]
  expect found.log_likelihood.to_fixed(6) == "-3.635635"
  expect errors(choices.fit(drivers.design, drivers.records())) == ["0.30551", "0.91287", "0.25745"]
}

test "asking everyone ten times makes nothing surer" {
  once = answered_by(["a", "b", "c", "d", "e", "f"])
  found = fit(List.filled(10, once).flat_map(responses => responses))
  expect weights(found) == ["-0.109861", "-0.549306"]
  expect errors(found) == ["0.33466", "1.00000", "0.28203"]
  expect found.log_likelihood.to_fixed(6) == "-36.356349"
}

test "factors of any size move the estimates" {
  unit = each(1.0, 1e300, 5e307, 5e-324)
  found = fit(drivers.with_factors([1.0, 3.0, 1.0, 2.0, 3.0, 2.0].map(factor => factor * unit)))
  expect weights(found) == ["-0.329584", "-1.098612"]
  expect found.trade_off("minutes", "dollars").value.to_fixed(6) == "0.300000"
  expect errors(found) == ["0.33566", "1.00830", "0.09178"]
  expect found.log_likelihood.to_fixed(6) == "-3.374011"
}

test "a respondent's records are one person's, wherever they come" {
  found = fit(answered_by(each(["a", "b", "c", "b", "c", "a"], [" ", "b", "B", "b", "B", " "])))
  expect weights(found) == ["-0.109861", "-0.549306"]
  expect errors(found) == ["0.47258", "1.52753", "0.31532"]
}

test "two people give two weights no errors, and records that don't count add nobody" {
  lone = Record { options: drivers.roads(2.0)[..1], chosen: 0 }
  extra: List<Response> = [
    Response { record: lone, factor: each(5.0, F64.max_value()), respondent: "c" },
    Response { record: drivers.records()[0], factor: 0.0, respondent: "d" },
  ]

  found = fit(answered_by(["a", "b", "a", "b", "a", "b"]) + extra[..each(0, 2)])
  expect weights(found) == ["-0.109861", "-0.549306"]
  expect errors(found) == ["none", "none", "none"]
  expect found.log_likelihood.to_fixed(6) == "-3.635635"
}

// The two people's scores for minutes are -7.5 and 7.5, and its information is 125.
test "a held weight has no error, and needs no person" {
  ln3 = 3.0.ln()
  design = Design { ..drivers.design, held: [(:weight("dollars"), -0.5 * ln3)] }
  found = choices.fit_survey(design, answered_by(["a", "b", "a", "b", "b", "b"]))
  expect errors(found) == ["0.12000", "none", "0.21846"]
}

test "a record with a factor of 0 bounds nothing" {
  expect fit(drivers.with_factors([1.0, 1.0, 1.0, 1.0, 1.0, 0.0])) fails FitError.unbounded([
    :weight("minutes"),
    :weight("dollars"),
  ])
}

test "an attribute that only differs in a record with a factor of 0 never differs" {
  var responses = drivers.responses() + [Response { record: drivers.records()[0], factor: 0.0 }]
  for edit response in responses {
    for edit option in response.record.options { option.attributes.push(0.0) }
  }

  responses[6].record.options[1].attributes[2] = 1.0
  design = Design { attributes: ["minutes", "dollars", "comfort"] }
  expect choices.fit_survey(design, responses) fails FitError.never_differs(["comfort"])
}

test "a flawed record stops the fit, whatever its factor" {
  expect fit(drivers.flawed()) fails FitError.rejected(all)
    and all == choices.survey_rejections(drivers.flawed(), 2)
  expect fit(drivers.flawed()[6..7]) fails FitError.rejected(_)
}

test "if every factor is 0, there are no records" {
  expect fit(drivers.with_factors([0.0; 6])[..each(0, 6)]) fails FitError.no_records
}

test "a record with a factor of 0 lists its options, but gives them no effect" {
  options = drivers.roads(2.0) + [Option { name: "tram", attributes: [5.0, 0.0] }]
  plain = drivers.responses()
  responses = plain + [Response { record: Record { options, chosen: 2 }, factor: 0.0 }]

  var design = Design { ..drivers.design, constants: ["tram"] }
  expect choices.fit_survey(design, responses) fails FitError.no_effect([:constant("tram")])

  design.nests = [Nest { name: "paid", members: ["toll road", "tram"] }]
  design.held = [(:constant("tram"), 1.0), (:dissimilarity("paid"), 0.5)]
  expect weights(choices.fit_survey(design, responses)) == ["-0.109861", "-0.549306"]
  expect choices.fit_survey(design, plain) fails FitError.never_listed(["tram"])
}

test "a survey in which nobody had a choice is fitted as the ordinary way has it" {
  lone = [Response { record: Record { options: [Option { name: "car" }], chosen: 0 } }]
  expect choices.fit_survey(Design { attributes: [] }, lone).log_likelihood == 0.0
  expect choices.fit_survey(
    Design { attributes: [], constants: ["car"] },
    lone,
  ) fails FitError.no_effect([:constant("car")])
}
