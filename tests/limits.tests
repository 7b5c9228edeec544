// Records on each side of the line between an answer and a failure.

import choices { Design, FitError, Model, Nest, Option, Record }
import ./helpers/build { priced, tally }
import ./helpers/textbook

const pair = Nest { name: "pair", members: ["0", "1"] }
const nested = Design { attributes: ["x"], nests: [pair] }

fn to_records(rows: [([Int; 3], Int)]) -> List<Record> {
  rows.map(((xs, chosen)) => Record { options: priced(xs.map(x => F64(x))), chosen })
}

test "a peak that's easy to miss is found, and no point of a grid is likelier" {
  records = to_records(
    each(
      [([5, 7, 1], 2), ([5, 4, 3], 0), ([9, 9, 2], 1)],  // On the way, the nest seems to collapse.
      // A full step would go too far toward zero.
      [([6, 6, 2], 1), ([4, 3, 2], 2), ([9, 1, 9], 2)],
      [([4, 5, 5], 0), ([1, 8, 5], 1), ([2, 2, 2], 2)],  // The peak is just below 1.
      [([7, 8, 1], 0), ([2, 4, 1], 1), ([5, 8, 1], 2)],  // Another peak is nearly as high.
    )
  )

  best = textbook.log_likelihood(choices.fit(nested, records).model, records)
  for row in 0..30 {
    dissimilarity = 0.75.powi(row)
    for column in -40..=40 {
      model = Model.new([("x", dissimilarity * F64(column) / 20.0)], [], [(pair, dissimilarity)])
      expect textbook.log_likelihood(model, records) < best
    }
  }
}

// The lower peak is at a dissimilarity of 1, with a weight of 0.30.
test "many people who saw the same few menus get the higher of two peaks" {
  menus = to_records([([6, 9, 1], 1), ([8, 6, 4], 0), ([2, 2, 6], 1)])
  model = choices.fit(nested, menus.flat_map(record => List.filled(300, record))).model
  expect model.weights[0].1.is_near(0.2042, 1e-4) and model.nests[0].1.is_near(0.0831, 1e-4)
}

test "a slope that flattens toward zero isn't taken for a peak" {
  records = to_records([([9, 4, 1], 0), ([4, 2, 8], 0), ([7, 6, 7], 0)])
  expect choices.fit(nested, records) fails FitError.collapsed([:dissimilarity("pair")])
}

// Odds of 3 to 1 within the nest mean that the gap in utility is ln 3 times the dissimilarity.
fn fit_dissimilarity(truth: F64) -> F64 {
  design = Design { ..nested, held: [(:weight("x"), truth * 3.0.ln())] }
  choices.fit(design, tally(priced([1.0, 0.0]), [3, 1])).model.nests[0].1
}

test "a dissimilarity collapses below 0.0001, and not above it" {
  truth = each(0.999, 0.01, 2e-4, 1.1e-4, 1.01e-4)
  expect fit_dissimilarity(truth).is_near(truth, 1e-9 * truth)
  expect fit_dissimilarity(0.99e-4) fails FitError.collapsed([:dissimilarity("pair")])
}

// Has an option with these attributes win and lose against one whose attributes are all zero.
fn duel(attributes: [F64], wins: Size, losses: Size) -> List<Record> {
  plain = Option { name: "plain", attributes: attributes.map(_ => 0.0) }
  tally([Option { name: "other", attributes }, plain], [wins, losses])
}

test "attributes are confounded if they agree to six digits, and not if to four" {
  design = Design { attributes: ["x", "y"] }
  common = duel([1.0, 1.0], 1, 1)
  fit = choices.fit(design, common + duel([1.0, 1.0001], 2, 1))
  expect (fit.model.weights[1].1 * 1e-4).is_near(2.0.ln(), 1e-7)
  expect choices.fit(design, common + duel([1.0, 1.000001], 2, 1)) fails FitError.confounded([
    :weight("x"),
    :weight("y"),
  ])
}

// Raising one weight and lowering the other widens the last choice's lead, and leaves the first.
test "a slight contradiction is enough to bound two weights" {
  design = Design { attributes: ["x", "y"] }
  records = duel([1.0, 1.0], 1, 1) + duel([1.0, -1.0], 5, 0)
  expect choices.fit(design, records) fails FitError.unbounded([:weight("x"), :weight("y")])
  expect choices.fit(design, records + duel([1.0, 1.0001], 1, 0)) succeeds
}

fn with_outlier(size: F64) -> List<Record> { duel([1.5], 3, 1) + duel([size], 1, 0) }

test "a difference is too extreme from 1e100 times the median" {
  design = Design { attributes: ["x"] }
  expect choices.fit(design, with_outlier(1.4e100)).model.weights[0].1
    .is_near(3.0.ln() / 1.5, 1e-10)
  expect choices.fit(design, with_outlier(1.6e100)) fails FitError.too_extreme([:weight("x")])
}

test "a held weight is refused just if its utilities would overflow or lose digits" {
  (x, weight, is_allowed) = each(
    (3e-200, 0.1e200, true),
    (3e200, 0.1e-200, true),
    (1e200, 1e200, false),
    (1e-160, 1e-160, false),
  )
  design = Design { attributes: ["x"], held: [(:weight("x"), weight)] }
  if is_allowed {
    expect choices.fit(design, duel([x], 0, 1)).log_likelihood
      .is_near(-(1.0 + 0.3.exp()).ln(), 1e-12)
  } else {
    expect choices.fit(design, duel([x], 0, 1)) fails FitError.too_extreme([:weight("x")])
  }
}

type Digits = Int where 2 <= it <= 8

// Each record of the first kind adds the constant c to the log-likelihood, and each of the second
// takes ln(1 + exp(c)) from it, whatever the price.
test "a constant is at its peak however far behind the chosen options are" (
  digits: Digits,
  wins: u8,
  losses: u8,
) {
  (ups, downs) = (1 + Int(wins), 1 + Int(losses))
  price = 10.0.powi(digits)
  records =
    tally(priced([price, 0.0]), [ups, 0]) + tally(priced([0.0, 0.0, price]), [0, 0, ups + downs])
  design = Design { attributes: ["x"], constants: ["0"], held: [(:weight("x"), -1.0)] }
  expect choices.fit(design, records).model
    .constant("0")
    .is_near((F64(ups) / F64(downs)).ln(), 1e-6)
}

fn all_held(dissimilarity: F64) -> Design {
  Design { ..nested, held: [(:weight("x"), 1.0), (:dissimilarity("pair"), dissimilarity)] }
}

test "a held dissimilarity is refused if it's small enough to lose digits" {
  records = tally(priced([0.0, 0.0, 0.0]), [1, 0, 0])
  expect choices.fit(all_held(3e-308), records).log_likelihood.is_near(0.25.ln(), 1e-12)
  expect choices.fit(all_held(5e-324), records) fails FitError.too_extreme([:dissimilarity("pair")])
}

test "at any held dissimilarity, the log-likelihood is that of the predicted share" {
  dissimilarity = 1.0.ldexp(-each(0..=1074))
  records = tally(priced([0.0, 0.0, 1.0]), [1, 0, 0])
  fit = choices.fit(all_held(dissimilarity), records) catch FitError(:too_extreme(_)) {
    expect dissimilarity < 3e-308
    return
  }

  expect fit.log_likelihood.is_near(fit.model.shares(records[0].options)[0].ln(), 1e-12)
}
