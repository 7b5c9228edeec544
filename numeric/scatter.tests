import random

test "a scatter adds up squares, even those that a float can't hold" (seed: u16) {
  var rng = random.new(seed), scatter = Scatter.new(3)
  unit = each(1.0, 1e-200, 1e200)
  vectors = List.filled_by(rng.below(8), _ => List.filled_by(3, _ => F64(rng.between(-2, 2))))
  for vector in vectors { scatter.add(vector.map(value => value * unit)) }

  direction = List.filled_by(3, _ => F64(rng.between(-2, 2)))
  expected = vectors.sum(vector => math.dot(vector, direction).powi(2)).sqrt()
  expect (scatter.along(direction) / unit).is_near(expected, 1e-13)
}
