// Parameters that only a survey's filled values could tell apart.

import choices { Design, FitError, Option, Record, Response }
import ./helpers/drivers
import ./helpers/results { outcome, weights }

const blank = F64.nan()
const with_cents = Design { attributes: ["minutes", "dollars", "cents"] }
const toll_twice = FitError.confounded([:weight("dollars"), :weight("cents")])

// The six drivers with each toll in cents too, and then some whose cents are blank.
fn tolls(blank_count: Size) -> List<Response> {
  var responses = drivers.responses() + List.filled_by(blank_count, chosen => Response {
    record: Record { options: drivers.roads(4.0), chosen },
  })

  for edit one in responses {
    for edit option in one.record.options { option.attributes.push(100.0 * option.attributes[1]) }
  }

  for edit one in responses[6..] { one.record.options[1].attributes[2] = blank }
  responses
}

test "filling doesn't tell dollars from cents" {
  expect outcome(with_cents, tolls(each(2, 1)), :fill).failure() == toll_twice
}

test "the last whole options of a long survey can tell dollars from cents" {
  responses = List.filled(2000, tolls(0)).flat_map(six => six) + tolls(2)[6..]
  expect outcome(with_cents, responses, :fill).failure() == toll_twice

  var last = copy tolls(2)[6..]
  for edit one in last { one.record.options[1].attributes[2] = 200.0 }
  expect weights(choices.fit_survey(with_cents, responses + last, :fill))
    == ["-0.109847", "0.106762", "-0.006560"]
}

test "with the weight of cents held, the rest are fitted" {
  design = Design { ..with_cents, held: [(:weight("cents"), 0.0)] }
  expect weights(choices.fit_survey(design, tolls(2), :fill))
    == ["-0.069315", "-0.346574", "0.000000"]
}

test "a constant that no whole option bears on is fitted" {
  ferries = [(blank, 3.0, 2), (35.0, blank, 0)].map(((minutes, dollars, chosen)) => {
    options = drivers.roads(2.0) + [Option { name: "ferry", attributes: [minutes, dollars] }]
    Response { record: Record { options, chosen } }
  })

  design = Design { ..drivers.design, constants: ["ferry"] }
  fit = choices.fit_survey(design, drivers.responses() + ferries, :fill)
  expect weights(fit) == ["0.028768", "-0.202733"]
  expect fit.model.constant("ferry").to_fixed(6) == "1.157504"
}

test "`confounded` takes the place of `too_extreme`, whichever attribute is" {
  var responses = tolls(2)
  toll = responses[0].record.options[1].attributes
  responses[0].record.options[1].attributes =
    each([1e200, toll[1], toll[2]], [toll[0], 1e200, 1e202]).list()
  expect outcome(with_cents, responses, :fill).failure() == toll_twice
}

test "a difference that's too extreme doesn't make a weight look confounded" {
  var responses = tolls(2)
  size = each(1e200, 1e308)
  responses[0].record.options[0].attributes[0] = size
  responses[0].record.options[1].attributes[0] = -size
  design = Design { ..with_cents, held: [(:weight("cents"), 0.0)] }
  expect outcome(design, responses, :fill).failure() == :too_extreme([:weight("minutes")])
}

test "`no_effect` comes first, and so does what's confounded even once it's filled" {
  tram = Design { ..with_cents, constants: ["tram"] }
  expect outcome(tram, tolls(2), :fill).failure() == :no_effect([:constant("tram")])

  // The toll road always saves ten minutes.
  toll = Design { ..with_cents, constants: ["toll road"] }
  expect outcome(toll, tolls(2), :fill).failure()
    == :confounded([:weight("minutes"), :constant("toll road")])
}

test "the factors and the units don't decide what the whole options tell apart" {
  var responses = tolls(2)
  responses[each(0..8)].factor = each(1e-300, 1e300)
  unit = each(1e-200, 1e200)
  for edit one in responses {
    for edit option in one.record.options { option.attributes[2] *= unit }
  }

  expect outcome(with_cents, responses, :fill).failure() == toll_twice
}
