// Records that don't settle the parameters that they're asked for.

import choices { Design, FitError, ModelError, Nest, Option, Record }
import ./helpers/build { priced, revised, tally }
import ./helpers/results { point_of }
import ./helpers/trips

// Income differs between menus, and wifi only between available and unavailable options.
fn with_income_and_wifi() -> (Design, List<Record>) {
  design = Design { ..trips.design, attributes: ["minutes", "dollars", "income", "wifi"] }
  records = revised(trips.draw(1, 150), (option, index) => {
    option.attributes + [F64(index), if option.is_available { 0.1 } else { 1.0 }]
  })

  (design, records)
}

test "each attribute that never differs within a menu is named" {
  (design, records) = with_income_and_wifi()
  expect choices.fit(design, records) fails FitError.never_differs(["income", "wifi"])
}

test "failures come in order: records, attributes, the design, and then the rest" {
  (base, records) = with_income_and_wifi()
  var design = Design {
    ..base,
    constants: ["car", "car"],
    nests: [Nest { name: "road", members: ["txai"] }],
  }

  expect choices.fit(design, records + [Record { options: [], chosen: 0 }]) fails FitError.rejected(
    _
  )
  expect choices.fit(design, records) fails FitError.never_differs(_)
  design.held = [(:weight("income"), 0.0), (:weight("wifi"), 0.0)]
  expect choices.fit(design, records) fails ModelError.repeated(:constant("car"))
  design.constants = []
  expect choices.fit(design, records) fails FitError.never_listed(["txai"])
}

test "nothing differs in menus of one option" {
  records =
    [1.0, 2.0].map(x => Record { options: [Option { name: "a", attributes: [x] }], chosen: 0 })
  expect choices.fit(Design { attributes: ["x"] }, records) fails FitError.never_differs(["x"])
}

test "holding those weights lets the rest be fitted" {
  (design, records) = with_income_and_wifi()
  holding = Design { ..design, held: [(:weight("income"), 0.0), (:weight("wifi"), 0.3)] }
  expected = point_of(choices.fit(trips.design, trips.draw(1, 150)).model)
  point = point_of(choices.fit(holding, records).model)
  expect point[2..4] == [0.0, 0.3]
  for k, value in point[..2] + point[4..] { expect value.is_near(expected[k], 1e-10) }
}

test "an attribute that's a sum of others is named with them, and no more" {
  records = revised(trips.draw(1, 150), (option, _) => {
    option.attributes + [option.attributes[0] / 3.0 + option.attributes[1] * 0.1]
  })

  design = Design { ..trips.design, attributes: ["minutes", "dollars", "both"] }
  expect choices.fit(design, records) fails FitError.confounded([
    :weight("minutes"),
    :weight("dollars"),
    :weight("both"),
  ])
}

test "one option has to go without a constant" {
  records = tally([Option { name: "a" }, Option { name: "b" }], [3, 4])
  design = Design { attributes: [], constants: ["a", "b"] }
  expect choices.fit(design, records) fails FitError.confounded([:constant("a"), :constant("b")])
}

test "a nest of everything only rescales the weights" {
  everything = Nest { name: "all", members: ["car", "taxi", "bus", "train", "walk"] }
  design = Design { attributes: ["minutes", "dollars"], nests: [everything] }
  expect choices.fit(design, trips.draw(1, 150)) fails FitError.confounded([
    :weight("minutes"),
    :weight("dollars"),
    :dissimilarity("all"),
  ])
}

test "one menu can't tell a nest from its members' constants" {
  records = tally(["a", "b", "c"].map(name => Option { name }), [3, 4, 5])
  nest = Nest { name: "ab", members: ["a", "b"] }
  design = Design { attributes: [], constants: ["a", "b"], nests: [nest] }
  expect choices.fit(design, records) fails FitError.confounded([
    :constant("a"),
    :constant("b"),
    :dissimilarity("ab"),
  ])
}

test "a misspelled name and a nest of one are caught" {
  records = trips.draw(1, 20)
  lonely = Nest { name: "feet", members: ["walk"] }
  expect choices.fit(
    Design { ..trips.design, constants: ["Car"], nests: [lonely] },
    records,
  ) fails FitError.no_effect([:constant("Car"), :dissimilarity("feet")])

  misspelled = Nest { name: "road", members: ["car", "bus", "txai"] }
  expect choices.fit(
    Design { ..trips.design, nests: [misspelled] },
    records,
  ) fails FitError.never_listed(["txai"])
}

test "an attribute that only ever marks the chosen option has no finite weight" {
  var records = revised(trips.draw(1, 100), (option, _) => option.attributes + [0.0])
  records[5].options[records[5].chosen].attributes[2] = 1.0
  design = Design { ..trips.design, attributes: ["minutes", "dollars", "coupon"] }
  expect choices.fit(design, records) fails FitError.unbounded([:weight("coupon")])
}

test "a baseline that nobody chose leaves the other constants without a bound" {
  records = tally(["a", "b", "c"].map(name => Option { name }), [3, 40, 0])
  design = Design { attributes: [], constants: ["a", "b"] }
  expect choices.fit(design, records) fails FitError.unbounded([:constant("a"), :constant("b")])
}

test "one choice of a slightly dearer option is enough to bound the weight of price" {
  design = Design { attributes: ["price"] }
  thrifty = tally(priced([1.0, 2.0]), [50, 0])
  expect choices.fit(design, thrifty) fails FitError.unbounded([:weight("price")])

  // At the peak, 50 * exp(weight) is very nearly 1e-9 / 2.
  model = choices.fit(design, thrifty + tally(priced([0.0, 1e-9]), [0, 1])).model
  expect model.weights[0].1.is_near(1e-11.ln(), 1e-6)
}

test "a nest collapses if its best member always wins, or if a second member draws nobody" {
  design = Design { attributes: ["price"], nests: [Nest { name: "pair", members: ["1", "2"] }] }
  pairs = tally(priced([1.0, 2.0]), [20, 10])
  triples =
    each(tally(priced([1.0, 1.0, 2.0]), [10, 10, 0]), tally(priced([1.0, 1.0, 1.0]), [12, 4, 4]))
  expect choices.fit(design, pairs + triples) fails FitError.collapsed([:dissimilarity("pair")])
}

test "numbers that would overflow are refused" {
  records = each(
    tally(priced([-1e308, 1e308]), [3, 1]),
    tally(priced([0.0, 5e-324]), [3, 1]),
    tally(priced([0.0, 1.0, 2.0, 1e200]), [3, 1, 1, 0]),
  )
  expect choices.fit(Design { attributes: ["price"] }, records) fails FitError.too_extreme([
    :weight("price"),
  ])
}

// The held weight makes each choice so sure that floats can't see what the constant does.
test "a likelihood that's all but flat gives no number" {
  records = tally(priced([1.0, 2.0]), [1, 0]) + tally(priced([2.0, 1.0]), [0, 1])
  design = Design {
    attributes: ["price"],
    constants: ["1"],
    held: [(:weight("price"), each(-1000.0, 1e308))],
  }

  expect choices.fit(design, records) fails FitError.not_converged
}

fn fares(train: F64, car: F64) -> List<Option> {
  [("bus", 3.3), ("train", train), ("car", car)].map(((name, x)) => Option {
    name,
    attributes: [x],
  })
}

fn commuters(train: F64) -> List<Record> {
  tally(fares(train, 5.0), [4, 3, 3])
    + tally(fares(train, 8.0), [5, 4, 1])
    + tally(fares(train, 8.0)[..2], [5, 4])
}

test "two fares that differ by rounding don't confound the constants" {
  design = Design { attributes: ["fare"], constants: ["bus", "train"] }
  expected = point_of(choices.fit(design, commuters(3.3)).model)
  point = point_of(choices.fit(design, commuters(1.1 + 2.2)).model)
  for k, value in point { expect value.is_near(expected[k], 1e-9) }
}

test "a difference whose square is almost zero doesn't confound a weight" {
  records = tally(priced([1.0, 0.0]), [3, 1]) + tally(priced([1e-157, 0.0]), [1, 0])
  model = choices.fit(Design { attributes: ["price"] }, records).model
  expect model.weights[0].1.is_near(3.0.ln(), 1e-10)
}

test "the constant of a very dear option that nobody chose is named as unbounded" {
  design = Design { attributes: ["price"], constants: ["2"], held: [(:weight("price"), -1.0)] }
  records = tally(priced([1.0, 2.0, 9999.0]), [3, 1, 0])
  expect choices.fit(design, records) fails FitError.unbounded([:constant("2")])
}

test "a constant with no bound gets no number, however far behind the chosen option is" {
  design = Design { attributes: ["price"], constants: ["2"], held: [(:weight("price"), -1.0)] }
  records = tally(priced([9_999_999.0, 1.0, 2.0]), [1, 0, 0])
  expect choices.fit(design, records) fails FitError.unbounded([:constant("2")])
}
