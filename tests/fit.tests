import choices { Design, FitError, ModelError, Nest, Option, Record, Rejection }
import ./helpers/build { priced, revised, tally }
import ./helpers/results { point_of }
import ./helpers/textbook
import ./helpers/trips

test "constants alone reproduce the observed shares" {
  menu = ["car", "bus", "walk"].map(name => Option { name })
  design = Design { attributes: [], constants: ["car", "bus"] }
  model = choices.fit(design, tally(menu, [12, 6, 2])).model
  expect model.constant("car").is_near(6.0.ln(), 1e-10)
  expect model.constant("bus").is_near(3.0.ln(), 1e-10)
}

test "no nearby model is likelier, by the textbook's formula" {
  records = trips.draw(u16(each(0..8)), 200)
  fit = choices.fit(trips.design, records)
  expect fit.log_likelihood.is_near(textbook.log_likelihood(fit.model, records), 1e-9)
  expect fit.log_likelihood > textbook.log_likelihood(trips.model(trips.truth), records)

  for k in 0..5 {
    for nudge in [-1e-5, 1e-5] {
      var point = point_of(fit.model)
      point[k] += nudge
      if k >= 3 and point[k] > 1.0 { continue }
      expect textbook.log_likelihood(trips.model(point), records) < fit.log_likelihood
    }
  }
}

test "units, offsets and order don't change the fit" {
  unit = each(1e-200, 1.0 / 60.0, -1e200)
  records = trips.draw(1, 200)
  converted = revised(records, (option, index) => {
    [option.attributes[0] * unit, option.attributes[1] + 1e12 * F64(index)]
  })

  backward = converted.reversed().map(record => {
    Record { options: record.options.reversed(), chosen: 4 - record.chosen }
  })

  expected = point_of(choices.fit(trips.design, records).model)
  var point = point_of(choices.fit(trips.design, backward).model)
  point[0] *= unit
  for k, value in point { expect value.is_near(expected[k], 1e-9) }
}

test "an option that's unavailable, or absurdly dear, doesn't change the fit" {
  extra = each(
    Option { name: "bus", attributes: [F64.nan()], is_available: false },
    Option { name: "bus", attributes: [20.0, 1e30] },
    Option { name: "ferry", attributes: [999_999_999.0, 999_999_999.0] },
  )
  var records = trips.draw(2, 150)
  expected = point_of(choices.fit(trips.design, records).model)
  for index in 0..each(1, 150) { records[index].options.push(extra) }
  for k, value in point_of(choices.fit(trips.design, records).model) {
    expect value.is_near(expected[k], 1e-9)
  }
}

test "a record that chose an unavailable option stops the fit" {
  var records = trips.draw(3, 20)
  records[17].options[records[17].chosen].is_available = false
  expect choices.fit(trips.design, records) fails FitError.rejected([
    Rejection { index: 17, reason: :chose_unavailable },
  ])
}

test "a fit lists each flawed record, and no sound one" {
  var records = trips.draw(3, 20)
  records[4].chosen = 5
  records[9].options.push(Option { name: "ferry" })
  records[19].options[records[19].chosen].is_available = false
  expect choices.fit(trips.design, records) fails FitError.rejected([
    Rejection { index: 4, reason: :chose_unlisted },
    Rejection { index: 9, reason: :bad_attributes(5) },
    Rejection { index: 19, reason: :chose_unavailable },
  ])
}

test "a fit needs records and a sound design" {
  expect choices.fit(trips.design, []) fails FitError.no_records
  twice = Design { attributes: ["minutes", "minutes"] }
  expect choices.fit(twice, trips.draw(3, 20)) fails ModelError.repeated(:weight("minutes"))
}

test "holding one parameter at its estimate leaves the others at theirs" {
  held = each(0..5)
  records = trips.draw(4, 150)
  expected = point_of(choices.fit(trips.design, records).model)
  design = Design { ..trips.design, held: [(trips.design.parameters()[held], expected[held])] }
  point = point_of(choices.fit(design, records).model)
  expect point[held] == expected[held]
  for k, value in point { expect value.is_near(expected[k], 1e-9) }
}

fn fit_holding(held: [(choices.Parameter, F64)]) -> choices.Fit {
  choices.fit(Design { ..trips.design, held }, trips.draw(3, 20))
}

test "only a parameter of the design can be held, once, at a value that it can have" {
  expect fit_holding([(:weight("euros"), 1.0)]) fails ModelError.unknown(:weight("euros"))
  expect fit_holding([(:dissimilarity("road"), 0.0)]) fails ModelError.out_of_range(_)
  expect fit_holding([(:constant("car"), 1.0), (:constant("car"), 2.0)]) fails ModelError.repeated(
    _
  )
}

// The climb from the multinomial model ends at a lower peak, where the transit nest is at 1.
test "a small survey with two peaks gets the higher one" {
  records = trips.draw_from(trips.lopsided(), 7, 30)
  best = choices.fit(trips.design, records).log_likelihood
  for value in [0.05, 0.15, 0.3, 0.6, 1.0] {
    design = Design { ..trips.design, held: [(:dissimilarity("transit"), value)] }
    expect choices.fit(design, records).log_likelihood < best
  }
}

test "units don't decide which of two peaks is found" {
  unit = each(1.0, 3.0, -0.7, 1000.0)
  records = [
    ([0.0, 0.0, 1.0], 1),
    ([1.0, 0.0, 2.0], 2),
    ([0.0, 1.0, 0.0], 1),
    ([0.0, 1.0, 0.0], 1),
  ].map(((xs, chosen)) => Record { options: priced(xs.map(x => x * unit)), chosen })

  design = Design { attributes: ["x"], nests: [Nest { name: "pair", members: ["0", "1"] }] }
  expect choices.fit(design, records).log_likelihood.is_near(-2.8156417269, 1e-9)
}

test "a held weight comes back exactly" {
  value = -0.01 * F64(each(1..12))
  design = Design { attributes: ["minutes", "dollars"], held: [(:weight("dollars"), value)] }
  expect choices.fit(design, trips.draw(3, 20)).model.weights[1] == ("dollars", value)
}

test "a record with one available option changes nothing" {
  records = trips.draw(2, 150)
  options: List<Option> = [
    Option { name: "taxi", is_available: false },
    Option { name: "car", attributes: [5.0, 1e200] },
  ]
  fit = choices.fit(trips.design, [Record { options, chosen: 1 }] + records)
  expected = choices.fit(trips.design, records)
  expect fit.log_likelihood.is_near(expected.log_likelihood, 1e-10)
  for parameter, found in fit.estimates {
    expect found.value.is_near(expected.estimates[parameter].value, 1e-10)
  }
}

test "options of one name share a constant and a nest" {
  records = tally(["car", "bus"].map(name => Option { name }), [1, 2])
    + tally(["bus", "car", "bus"].map(name => Option { name }), [2, 1, 1])
  design = Design {
    attributes: [],
    constants: ["bus"],
    nests: [Nest { name: "buses", members: ["bus"] }],
  }

  model = choices.fit(design, records).model

  // A second bus multiplies the odds by 2^L, here from 2 to 3.
  expect model.constant("bus").is_near(2.0.ln(), 1e-10)
  expect model.nests[0].1.is_near(1.5.log2(), 1e-10)
}

test "a constant goes to just the options of its name" {
  records = tally(["bus", "bus 2", "Bus"].map(name => Option { name }), [6, 1, 3])
  model = choices.fit(Design { attributes: [], constants: ["bus"] }, records).model
  expect model.constant("bus").is_near(3.0.ln(), 1e-10)
}

test "a nest of three is fitted, along with a member that's never available" {
  closed = Option { name: "tram", is_available: false }
  records =
    trips.draw(1, 200).map(record => Record { ..record, options: record.options + [closed] })
  nest = Nest { name: "shared", members: ["tram", "taxi", "bus", "train"] }
  fit = choices.fit(Design { ..trips.design, nests: [nest] }, records)
  expect fit.model.nests[0].1 < 1.0
  expect fit.log_likelihood.is_near(textbook.log_likelihood(fit.model, records), 1e-9)
}
