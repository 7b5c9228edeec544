test "a step of any size separates if it widens a lead and narrows none" {
  var sample = Sample.new(2, 0)
  sample.add([1.0, 1.0, 0.0, 0.0], [none, none], 0)

  size = each(1e-12, 1.0, 1e12)
  expect along(sample, [size, 0.0]) == [0]
  expect along(sample, [size, -size]) is none
  expect along(sample, [-size, 0.0]) is none
  expect along(sample, [0.0, 0.0]) is none
}

test "a column is one-sided if it favors or opposes every choice that it touches" {
  var sample = Sample.new(4, 0)
  sample.add([1.0, -1.0, 1.0, 0.0, 0.0, 0.0, 0.0, 0.0], [none, none], 0)
  sample.add([0.0, -2.0, -1e-300, 0.0, 0.0, 0.0, 0.0, 0.0], [none, none], 0)
  expect List.filled_by(4, k => is_one_sided(sample, k)) == [true, true, false, false]
}
