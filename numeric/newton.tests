test "a weight climbs to the log of the odds, from near or far" {
  var sample = Sample.new(1, 0)
  for chosen in [0, 0, 0, 1] { sample.add([1.0, 0.0], [none, none], chosen) }

  top = climb(sample, [each(0.0, 30.0, -5000.0)], [0])
  expect top.ending == :peak
  expect top.point[0].is_near(3.0.ln(), 1e-10)
}

// Two equal options in a nest take 2^L / (2^L + 1) from a third, which is at most two thirds.
test "a dissimilarity climbs to its peak, or stops at 1" {
  (nested, expected) = each((3, 1.5.log2()), (9, 1.0))
  var sample = Sample.new(0, 1)
  for chosen in List.filled(nested, 0) + [2, 2] { sample.add([], [0, 0, none], chosen) }

  top = climb(sample, [each(0.01, 0.5, 1.0)], [0])
  expect top.ending == :peak
  expect top.point[0].is_near(expected, 1e-10)
  expect top.moving.is_empty() == (expected == 1.0)
}
