// With p = 3/4, the information is 4p(1 - p), and a choice's score is 1 - p or -p.
test "a person's scores are added up before they're squared" {
  var sample = Sample.new(1, 0)
  for chosen in [0, 0, 0, 1] { sample.add([1.0, 0.0], [none, none], chosen) }
  peak = maximize_survey(sample, [0.0], [0])

  error = try (try peak.for_survey(sample, [0, 1, 0, 1], 2)).standard_error([1.0])
  expect error.is_near((2.0 * (0.25 + 0.25)).sqrt() / 0.75, 1e-10)
  expect (try peak.for_survey(sample, [0, 0, 0, 0], 1)).standard_error([1.0]) is none
}
