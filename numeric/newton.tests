fn three_to_one() -> Sample {
  var sample = Sample.new(1, 0)
  for chosen in [0, 0, 0, 1] { sample.add([1.0, 0.0], [none, none], chosen) }
  sample
}

test "a weight climbs to the log of the odds, from near or far" {
  top = climb(three_to_one(), [each(0.0, 30.0, -5000.0)], [0])
  expect top.ending == :peak
  expect top.point[0].is_near(3.0.ln(), 1e-10)
}

// Two equal options in a nest take 2^L / (2^L + 1) from a third, which is at most two thirds.
test "a dissimilarity climbs to its peak, or stops at 1" {
  (nested, expected) = each((3, 1.5.log2()), (9, 1.0))
  var sample = Sample.new(0, 1)
  for chosen in List.filled(nested, 0) + [2, 2] { sample.add([], [0, 0, none], chosen) }

  top = climb(sample, [each(0.01, 0.5, 1.0)], [0])
  expect top.ending == :peak
  expect top.point[0].is_near(expected, 1e-10)
  expect top.moving.is_empty() == (expected == 1.0)
}

test "a point that's slightly off a peak isn't one" {
  miss = each(0.0, 1e-5, -1e-5)
  expect is_peak(three_to_one(), [3.0.ln() + miss], [0]) == (miss == 0.0)

  var nested = Sample.new(0, 1)
  for chosen in [0, 0, 0, 2, 2] { nested.add([], [0, 0, none], chosen) }
  expect is_peak(nested, [1.5.log2() + miss], [0]) == (miss == 0.0)
  expect not is_peak(nested, [1.0], [0])
}

test "the top of a level ridge isn't a peak" {
  var sample = Sample.new(2, 0)
  for chosen in [0, 1] { sample.add([1.0, 1.0, 0.0, 0.0], [none, none], chosen) }
  expect climb(sample, [0.0, 0.0], [0, 1]).ending == :stuck
  expect climb(sample, [0.0, 0.0], [0]).ending == :peak
}

test "no part of a step downhill is taken" {
  sample = three_to_one()
  var climber = Climber { sample, free: [0], point: [0.0], here: sample.evaluate([0.0]) }
  has_moved = climber.advance([-1.0])
  expect not has_moved and climber.point == [0.0]
}
