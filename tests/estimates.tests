import choices { Design, Estimate, Fit, Model, Nest, Option, Parameter }
import ./helpers/build { revised, tally }
import ./helpers/results { error_of }
import ./helpers/trips

fn estimate(fit: Fit, parameter: Parameter) -> Estimate {
  fit.estimates.get(parameter) else panic("the design has this parameter")
}

test "two options give the log of the odds ratio, with Woolf's standard error" {
  plain = Option { name: "plain", attributes: [0.0] }
  records = tally([Option { name: "new", attributes: [0.0] }, plain], [10, 30])
    + tally([Option { name: "new", attributes: [5.0] }, plain], [25, 15])
  fit = choices.fit(Design { attributes: ["discount"], constants: ["new"] }, records)

  discount = estimate(fit, :weight("discount"))
  expect (5.0 * discount.value).is_near(((25.0 / 15.0) / (10.0 / 30.0)).ln(), 1e-10)
  expect (5.0 * error_of(discount)).is_near(
    [10.0, 30.0, 25.0, 15.0].sum(n => 1.0 / n).sqrt(),
    1e-10,
  )
}

test "over many surveys, estimates miss the truth by about their standard errors" {
  set_time_limit(120s)

  // The last list is for the trade-off.
  var misses = List.filled(6, List<F64>())
  truth = trips.truth + [0.25]
  for seed in 0..40 {
    fit = choices.fit(trips.design, trips.draw(u16(seed), 1000))
    for k, found in fit.estimates.values() + [fit.trade_off("minutes", "dollars")] {
      misses[k].push((found.value - truth[k]) / error_of(found))
    }
  }

  // These are three standard deviations, for 40 draws from a normal distribution.
  for scores in misses {
    expect (scores.sum() / 40.0).is_near(0.0, 0.47)
    expect (scores.sum(z => z * z) / 40.0).sqrt().is_near(1.0, 0.34)
  }
}

// With cost measured as dollars + rate * minutes, what's left for minutes is the rate's error.
test "a trade-off's standard error agrees with refitting in generalized cost" {
  records = trips.draw(1, 200)
  rate = choices.fit(trips.design, records).trade_off("minutes", "dollars")
  refit = choices.fit(trips.design, revised(records, (option, _) => {
    [option.attributes[0], option.attributes[1] + rate.value * option.attributes[0]]
  }))

  left = estimate(refit, :weight("minutes"))
  expect left.value.is_near(0.0, 1e-10)
  expect error_of(rate).is_near(error_of(left) / -estimate(refit, :weight("dollars")).value, 1e-10)
}

test "what's held, or stops at its limit, has no standard error" {
  records = tally(["a", "b", "c"].map(name => Option { name }), [5, 5, 1])
  nest = Nest { name: "ab", members: ["a", "b"] }
  design = Design { attributes: [], constants: ["c"], nests: [nest], held: [(:constant("c"), 0.1)] }
  expect choices.fit(design, records).estimates.values() == [
    Estimate { value: 0.1, standard_error: none },
    Estimate { value: 1.0, standard_error: none },
  ]
}

test "a trade-off is a ratio of weights" {
  model = Model.new([("minutes", -0.05), ("dollars", -0.2), ("legroom", 0.4), ("color", 0.0)])
  expect model.trade_off("minutes", "dollars") == 0.25
  expect model.trade_off("legroom", "dollars") == -2.0
  expect model.trade_off(each("minutes", "color"), "color") fails :weightless("color")
  expect model.trade_off("minutes", "euros") fails :unknown_attribute("euros")
}

test "a fit's trade-off has the sign of its ratio, and an error that has none" {
  (time_unit, money_unit) = (each(1.0, -60.0), each(1.0, -0.01))
  records = trips.draw(1, 100)
  plain = choices.fit(trips.design, records).trade_off("minutes", "dollars")
  fit = choices.fit(trips.design, revised(records, (option, _) => {
    [option.attributes[0] / time_unit, option.attributes[1] / money_unit]
  }))

  rate = fit.trade_off("minutes", "dollars")
  expect plain.value > 0.0
  expect (rate.value / plain.value * money_unit / time_unit).is_near(1.0, 1e-9)
  expect (error_of(rate) / error_of(plain) * (money_unit / time_unit).abs()).is_near(1.0, 1e-9)
  expect fit.trade_off("hours", "dollars") fails :unknown_attribute("hours")
}

test "a trade-off's error takes a held weight as known" {
  records = trips.draw(1, 100)
  var design = Design { attributes: ["minutes", "dollars"], held: [(:weight("dollars"), -0.25)] }
  fit = choices.fit(design, records)
  expect error_of(fit.trade_off("minutes", "dollars"))
    .is_near(4.0 * error_of(estimate(fit, :weight("minutes"))), 1e-15)

  design.held.push((:weight("minutes"), 0.5))
  expect choices.fit(design, records).trade_off("minutes", "dollars")
    == Estimate { value: -2.0, standard_error: none }
}
