import random

const nest_choices: List<Size?> = [none, 0, 1]

fn random_point(edit rng: random.Rng) -> List<F64> {
  [rng.normal(), rng.normal(), 0.2 + 0.8 * rng.float(), 0.2 + 0.8 * rng.float()]
}

test "the likelihood is the predicted probability of the choice" (seed: u16) {
  var rng = random.new(seed), sample = Sample.new(2, 2)
  nests = List.filled_by(rng.between(1, 7), _ => nest_choices[rng.below(3)])
  values = List.filled_by(2 * nests.size, _ => rng.normal())
  chosen = rng.below(nests.size)
  sample.add(values, nests, chosen)

  point = random_point(edit rng)
  offers = List.filled_by(nests.size, at => {
    utility = math.dot(values[2 * at..2 * at + 2], point[..2])
    dissimilarity = nests[at].map(nest => point[2 + nest]) else 1.0
    logit.Offer { utility, nest: nests[at], dissimilarity }
  })

  expected = logit.probabilities(offers)[chosen].ln()
  expect sample.evaluate(point).log_likelihood.is_near(expected, 1e-12)
}

test "the derivatives match finite differences" (seed: u16) {
  var rng = random.new(seed), sample = Sample.new(2, 2)
  for _ in 0..4 {
    nests = List.filled_by(rng.between(1, 7), _ => nest_choices[rng.below(3)])
    sample.add(List.filled_by(2 * nests.size, _ => rng.normal()), nests, rng.below(nests.size))
  }

  point = random_point(edit rng)
  exact = sample.evaluate(point)
  for i in 0..4 {
    above = sample.evaluate(List.filled_by(4, k => point[k] + if k == i { 1e-6 } else { 0.0 }))
    below = sample.evaluate(List.filled_by(4, k => point[k] - if k == i { 1e-6 } else { 0.0 }))
    expect exact.gradient[i].is_near((above.log_likelihood - below.log_likelihood) / 2e-6, 1e-6)
    for j in 0..4 {
      expect exact.information.at(i, j)
        .is_near((below.gradient[j] - above.gradient[j]) / 2e-6, 1e-5)
    }
  }
}

test "a menu with a factor counts as that many copies of it" (seed: u16) {
  var rng = random.new(seed), expanded = Sample.new(2, 2), copied = Sample.new(2, 2)
  for _ in 0..4 {
    nests = List.filled_by(rng.between(1, 7), _ => nest_choices[rng.below(3)])
    values = List.filled_by(2 * nests.size, _ => rng.normal())
    (chosen, count) = (rng.below(nests.size), rng.between(1, 5))
    expanded.add(values, nests, chosen, F64(count))
    for _ in 0..count { copied.add(values, nests, chosen) }
  }

  point = random_point(edit rng)
  kind = each(Information.all)
  (found, expected) = (expanded.evaluate(point, kind), copied.evaluate(point, kind))
  expect found.log_likelihood.is_near(expected.log_likelihood, 1e-10)
  for i in 0..4 {
    expect found.gradient[i].is_near(expected.gradient[i], 1e-10)
    for j in 0..4 {
      expect found.information.at(i, j).is_near(expected.information.at(i, j), 1e-9)
    }
  }

  (unit, expected_unit) = (expanded.rescale(1), copied.rescale(1))
  expect unit == expected_unit
}

test "a person's score is the gradient of their own menus" (seed: u16) {
  var rng = random.new(seed), sample = Sample.new(2, 2), own = List.filled(3, Sample.new(2, 2))
  person_of = List.filled_by(6, _ => Size(rng.below(3)))
  for person in person_of {
    nests = List.filled_by(rng.between(1, 7), _ => nest_choices[rng.below(3)])
    values = List.filled_by(2 * nests.size, _ => rng.normal())
    (chosen, factor) = (rng.below(nests.size), rng.float())
    sample.add(values, nests, chosen, factor)
    own[person].add(values, nests, chosen, factor)
  }

  point = random_point(edit rng)
  expected = own.flat_map(part => part.evaluate(point).gradient)
  for at, score in sample.scores(point, person_of, 3).by_person {
    expect score.is_near(expected[at], 1e-10)
  }
}

test "a number that's known gives the others the derivatives that it would in the point" (
  seed: u16,
) {
  var rng = random.new(seed)
  point = random_point(edit rng)
  var whole = Sample.new(2, 2), narrow = Sample.new(1, 1, known_dissimilarities: [point[3]])
  for _ in 0..4 {
    nests = List.filled_by(rng.between(1, 7), _ => nest_choices[rng.below(3)])
    rows = nests.map(_ => List.filled_by(2, _ => rng.normal()))
    chosen = rng.below(nests.size)
    whole.add(rows.flat_map(row => row), nests, chosen)
    narrow.add(rows.map(row => row[0]), nests, chosen, offsets: rows.map(row => row[1] * point[1]))
  }

  kind = each(Information.all)
  (found, expected) = (narrow.evaluate([point[0], point[2]], kind), whole.evaluate(point, kind))
  expect found.log_likelihood.is_near(expected.log_likelihood, 1e-12)
  for i in 0..2 {
    expect found.gradient[i].is_near(expected.gradient[2 * i], 1e-10)
    for j in 0..2 {
      expect found.information.at(i, j).is_near(expected.information.at(2 * i, 2 * j), 1e-9)
    }
  }
}
