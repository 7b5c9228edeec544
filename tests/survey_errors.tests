// A survey's estimates and standard errors, against the textbook and against their real spread.

import choices { Design, Estimate, Response }
import random
import ./helpers/results { error_of, point_of }
import ./helpers/textbook
import ./helpers/trips

test "a nested survey's peak, log-likelihood and errors are the textbook's" {
  (seed, ratio, is_held) = (each(0..4), each(5.0, 1e6), each(false, true))
  var rng = random.new(seed)
  responses = trips.draw(u16(seed), 400).map(record => {
    factor = if rng.chance(0.1) { 0.0 } else { ratio.pow(rng.float()) }
    Response { record, factor, respondent: if rng.chance(0.7) { "{rng.below(60)}" } else { none } }
  })

  var design = trips.design
  if is_held { design.held = [(:constant("car"), 0.4)] }
  fit = choices.fit_survey(design, responses)
  point = point_of(fit.model)
  moving = List.filled_by(5, k => Size(k)).filter(k => not (k == 2 and is_held) and point[k] != 1.0)

  counting = responses.filter(textbook.counts)
  mean = counting.sum(one => one.factor) / F64(counting.size)
  expect fit.log_likelihood.is_near(textbook.survey_sum(fit.model, responses) / mean, 1e-9)
  for k in moving {
    expect (textbook.slope(responses, point, k, trips.model) / mean).is_near(0.0, 0.01)
  }

  covariance = textbook.covariance(responses, point, moving, trips.model)
  for k, found in fit.estimates.values() {
    expect (found.standard_error is not none) == moving.has(k)
    if moving.find(k) is some(at) {
      expect (error_of(found) / covariance[at][at].sqrt()).is_near(1.0, 1e-4)
    }
  }

  rate = fit.trade_off("minutes", "dollars")
  variance =
    covariance[0][0] - 2.0 * rate.value * covariance[0][1] + rate.value.powi(2) * covariance[1][1]
  expect (error_of(rate) * point[1].abs() / variance.sqrt()).is_near(1.0, 1e-4)
}

// Each person values time in their own way, so their ten answers lean the same way.
test "with repeated answers, a survey's errors match the real spread, and ordinary ones don't" {
  set_time_limit(120s)

  design = Design { attributes: ["minutes", "dollars"], constants: ["car"] }
  var rng = random.new(1), rates = List<Estimate>(), ordinary = List<Estimate>()
  for round in 0..60 {
    responses = List
      .filled_by(100, person => {
        tastes = trips.model([-0.05 + 0.05 * rng.normal(), -0.2, 0.5, 1.0, 1.0])
        trips.draw_from(tastes, u16(100 * round + person), 10)
          .map(record => Response { record, respondent: "{person}" })
      })
      .flat_map(own => own)

    rates.push(choices.fit_survey(design, responses).trade_off("minutes", "dollars"))
    ordinary.push(
      choices.fit(design, responses.map(one => one.record)).trade_off("minutes", "dollars")
    )
  }

  // This allows three standard deviations, for the spread of 60 draws.
  mean = rates.sum(rate => rate.value) / 60.0
  spread = (rates.sum(rate => (rate.value - mean).powi(2)) / 59.0).sqrt()
  expect (spread / (rates.sum(error_of) / 60.0)).is_near(1.0, 0.28)
  expect spread / (ordinary.sum(error_of) / 60.0) > 1.28
}
