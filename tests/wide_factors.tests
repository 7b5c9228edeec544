// Surveys whose factors are far apart, so that light records could get lost beside heavy ones.

import choices { Design, FitError, Nest, Option, Record, Response }
import random
import ./helpers/build { revised, tally, to_record }
import ./helpers/drivers
import ./helpers/results { expect_near, ordinary_outcome, outcome, weights }
import ./helpers/tiny { nested, tiny_records }
import ./helpers/trips

// Adds heavy records that settle a weight of their own, and say nothing of the light ones'.
fn beside_heavy(light: [Record], ratio: F64, copies: Size) -> List<Response> {
  menu = [1.0, 0.0].map(z => Option { name: "other", attributes: [0.0, 0.0, z] })
  revised(light, (option, _) => option.attributes + [0.0]).map(record => Response { record })
    + tally(menu, [3 * copies, copies]).map(record => Response { record, factor: ratio })
}

const wider = Design { ..nested, attributes: ["x", "y", "z"] }

test "at a million to one, light records get the peak or the failure that they'd get alone" {
  light = tiny_records(each(0..300))
  alone = ordinary_outcome(nested, light)
  found = outcome(wider, beside_heavy(light, 1e6, 25))
  expect found.failure() == alone.failure()
  if alone.values() is [x, y, dissimilarity] {
    expect_near(found.values(), [x, y, 3.0.ln(), dissimilarity], 1e-8)
  }
}

test "at any ratio, they get that or else `not_converged`" {
  light = tiny_records(each(0..100))
  alone = ordinary_outcome(nested, light)
  for ratio in [1e7, 1e12, 1e20, 1e200, F64.max_value()] {
    found = outcome(wider, beside_heavy(light, ratio, 1))
    if found.failure() == :not_converged { continue }

    expect found.failure() == alone.failure()
    if alone.values() is [x, y, dissimilarity] {
      expect_near(found.values(), [x, y, 3.0.ln(), dissimilarity], 1e-8)
    }
  }
}

// With p = 3/4, the light scores' squares add up to 3/4, and so does their information.
test "a weight that rests on very light records is right, until their digits would be lost" {
  digits = each(0..=600)
  menu = [to_record([(1, 0), (0, 0)], 0), to_record([(0, 1), (0, 0)], 0)]
  responses = [0, 1].flat_map(at => {
    factor = 10.0.powi(if at == 0 { 300 } else { 300 - digits })
    tally(menu[at].options, [3, 1]).map(record => Response { record, factor })
  })

  fit = choices.fit_survey(Design { attributes: ["x", "y"] }, responses) catch FitError(reason) {
    expect reason == :not_converged and digits > 200
    return
  }

  for _, found in fit.estimates {
    expect found.value.is_near(3.0.ln(), 1e-10)
    expect (try found.standard_error).is_near((8.0 / 7.0 / 0.75).sqrt(), 1e-10)
  }
}

test "factors don't decide whether weights are confounded or unbounded" {
  seed = each(0..1000)
  var rng = random.new(seed)
  records = tiny_records(seed)
  design = Design { attributes: ["x", "y"], constants: ["0"] }
  expected = ordinary_outcome(design, records).failure()
  for ratio in [1e6, 1e12, 1e30] {
    responses = records.map(record => Response { record, factor: [1.0, ratio][rng.below(2)] })
    found = outcome(design, responses).failure()
    expect (found is some(:unbounded(_))) == (expected is some(:unbounded(_)))
    expect (found is some(:confounded(_))) == (expected is some(:confounded(_)))
  }
}

// The heavy records push the weights so far that two light choices become all but impossible.
// Their pulls on the constant then cancel, and what's left to settle it is lost in their rounding.
test "a constant that only rounding would settle gets no number" {
  responses = [
    (1.0, to_record([(7, 2), (1, 9), (8, 0)], 2)),
    (1000.0, to_record([(6, 7), (4, 9), (3, 1)], 1)),
    (1000.0, to_record([(3, 8), (9, 0), (7, 3)], 2)),
    (1.0, to_record([(9, 5), (3, 6), (0, 7)], 1)),
    (1000.0, to_record([(0, 0), (3, 6), (6, 2)], 2)),
    (1.0, to_record([(3, 0), (5, 2), (5, 5)], 0)),
  ].map(((factor, record)) => Response { record, factor })
  design = Design { attributes: ["x", "y"], constants: ["0"] }
  expect choices.fit_survey(design, responses) fails FitError.not_converged
}

test "an attribute that's a sum of others is confounded at any factors" {
  records = revised(trips.draw(1, 50), (option, _) => option.attributes + [option.attributes.sum()])
  design = Design { attributes: ["minutes", "dollars", "both"], constants: ["car"] }
  ratio = each(1.0, 1e6, 1e300)
  responses = List.filled_by(50, at => Response {
    record: records[at],
    factor: if at == 7 { ratio } else { 1.0 },
  })

  expect choices.fit_survey(design, responses) fails FitError.confounded(all)
    and all == design.parameters()[..3]
}

// With the nest left out, heavy records can be predicted so surely that they say nothing of it.
test "at a million to one, a nest that the records can settle is given its climb" {
  seed = each(0..300)
  var rng = random.new(seed)
  responses =
    tiny_records(seed).map(record => Response { record, factor: [1.0, 1e6][rng.below(2)] })
  failure = outcome(nested, responses).failure()

  // One of these is flat to the last digit, so its climbs end at different weights of one height.
  if seed == 264 {
    expect failure == :not_converged
  } else {
    expect failure is none | some(:unbounded(_) | :collapsed(_))
  }
}

test "a nest of everything is confounded at any factors" {
  records = trips.draw(1, 50)
  everything = Nest { name: "all", members: ["car", "taxi", "bus", "train", "walk"] }
  design = Design { attributes: ["minutes", "dollars"], nests: [everything] }
  ratio = each(1.0, 3.0, 1e6)
  responses =
    List.filled_by(50, at => Response { record: records[at], factor: [1.0, ratio][at % 2] })
  expect choices.fit_survey(design, responses) fails FitError.confounded(all)
    and all == design.parameters()
}

// Only these five records have the bus and the train together.
fn with_light_riders(factor: F64) -> List<Response> {
  menu = ["car", "bus", "train"].map(name => Option { name, attributes: [40.0, 0.0] })
  drivers.responses() + tally(menu, [2, 2, 1]).map(record => Response { record, factor })
}

test "a nest's records need a ten-millionth of the largest factor, unless it's held" {
  transit = Nest { name: "transit", members: ["bus", "train"] }
  var design = Design { ..drivers.design, nests: [transit] }
  fit = choices.fit_survey(design, with_light_riders(1e-7))
  expect weights(fit) == ["-0.109861", "-0.549306"]
  expect fit.model.nests[0].1.to_fixed(6) == "0.584963"
  expect choices.fit_survey(design, with_light_riders(1e-8)) fails FitError.not_converged

  design.held = [(:dissimilarity("transit"), 0.5)]
  expect weights(choices.fit_survey(design, with_light_riders(1e-8))) == weights(fit)
}
