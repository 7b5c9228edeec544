test "a step of any size separates if it widens a lead and narrows none" {
  var sample = Sample.new(2, 0)
  sample.add([1.0, 1.0, 0.0, 0.0], [none, none], 0)

  size = each(1e-12, 1.0, 1e12)
  expect along(sample, [size, 0.0]) == [0]
  expect along(sample, [size, -size]) is none
  expect along(sample, [-size, 0.0]) is none
  expect along(sample, [0.0, 0.0]) is none
}
