// Surveys in which some parameters rest on very few people, against the rule in its own words.

import choices { Design, Nest, Option, Parameter, Response }
import random
import ./helpers/build { tally }
import ./helpers/results { outcome }
import ./helpers/textbook

const design = Design {
  attributes: ["x", "rare"],
  constants: ["ferry"],
  nests: [Nest { name: "transit", members: ["bus", "train"] }],
}

const rare_names: List<Text> = ["car", "ferry", "bus", "train"]
const respondents: List<Text?> = ["Gil", "Gil", "Gil", "Gil", "Hal", "", none]

// Twenty people settle x. A few more menus have the rest, with repeated names, unavailable options,
// gaps and factors of 0. Each of their options is chosen, so that most surveys have a peak.
fn draw(seed: Int) -> List<Response> {
  var rng = random.new(seed)
  common = [0.0, 1.0].map(x => Option { name: "car", attributes: [x, 0.0] })
  var responses = tally(common, [14, 6]).map(record => Response { record })
  for _ in 0..rng.between(3, 6) {
    options = List.filled_by(rng.between(2, 4), _ => {
      rare = if rng.chance(0.1) { F64.nan() } else { F64(Int(rng.chance(0.2))) }
      name = rare_names[rng.below(4)]
      Option { name, attributes: [F64(rng.below(3)), rare], is_available: rng.chance(0.85) }
    })

    counts = options.map(option => Size(if option.is_available { rng.between(1, 3) } else { 0 }))
    (factor, respondent) = (F64(rng.below(6)), respondents[rng.below(respondents.size)])
    responses += tally(options, counts).map(record => Response { record, factor, respondent })
  }

  rng.shuffle(edit responses)
  responses
}

test "an estimate or a trade-off has an error just if two people bear on each parameter in it" {
  var seen = Set<(Parameter, Bool)>()
  for seed in 0..400 {
    responses = draw(seed)
    :fitted(fit) = outcome(design, responses, :fill) else continue
    for parameter, found in fit.estimates {
      if parameter is :dissimilarity(_) and found.value == 1.0 { continue }

      is_shared = textbook.people_behind(parameter, design, responses) >= 2
      expect (found.standard_error is not none) == is_shared
      seen.add((parameter, is_shared))
    }

    has_error = textbook.people_behind(:weight("rare"), design, responses) >= 2
    for (top, bottom) in [("x", "rare"), ("rare", "x")] {
      rate = fit.trade_off(top, bottom) catch :weightless(_) { continue }
      expect (rate.standard_error is not none) == has_error
    }
  }

  // Each rare parameter was seen both ways.
  expect seen.size == 7
}
