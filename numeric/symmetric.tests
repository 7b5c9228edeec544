import random

fn gram(vectors: [List<F64>]) -> Symmetric {
  var matrix = MatrixSum.new(vectors[0].size)
  for vector in vectors { matrix.add_outer(vector, 1.0) }
  matrix.total()
}

test "solving undoes multiplying" (seed: u16) {
  var rng = random.new(seed)
  size = rng.between(1, 6)
  matrix = gram(List.filled_by(30, _ => List.filled_by(size, _ => rng.normal())))
  x = List.filled_by(size, _ => rng.normal())
  product = List.filled_by(size, i => math.dot(List.filled_by(size, j => matrix.at(i, j)), x))
  factor = matrix.factor() else panic("30 random vectors span the space")
  for at, value in factor.solve(product) { expect value.is_near(x[at], 1e-12) }
}

test "only a positive definite matrix has a factor" {
  var matrix = gram([[1.0, 0.1]])
  expect matrix.factor() is none
  expect matrix.factor(1e-6) is not none and matrix.select([1]).factor() is not none

  matrix.rows[1][1] += each(-5.0, F64.nan(), F64.infinity())
  expect matrix.factor() is none
}

test "a small column that's the difference of two large ones is dependent" {
  large = 1000.0 + 0.1 * F64(each(0..20))
  matrix = gram([[large, large, 0.0], [0.7, 0.6, 0.1]])
  expect matrix.dependent([0, 1, 2]) == [0, 1, 2]
}

test "a column that's no part of a combination isn't named, in any units" {
  (unit, other) = (each(1e-9, 1.0, 1e9), each(1e-9, 1.0, 1e9))
  rows = [(0.3, 0.7), (1.1, -0.2), (0.9, 1.3)]
  matrix = gram(rows.map(((x, y)) => copy [x * unit, y * other, x * other / 3.0][..]))
  expect matrix.dependent([0, 1, 2]) == [0, 2]
}
