// These sums are exact, so one division gives the nearest float.
test "a mean is the nearest float, in any units" (first: i16, rest: List<(i16, u8)>) {
  counts = [(first, 1)] + rest.map(((value, count)) => (value, Int(count) + 1))
  expected = F64(counts.sum(((value, count)) => value * count)) / F64(counts.sum(pair => pair.1))
  (unit, scale) = (each(-900, 0, 1008), each(-1074, 0, 1015))
  scaled = counts.map(((value, count)) => (F64(value).ldexp(unit), F64(count).ldexp(scale)))
  expect weighted(scaled) == expected.ldexp(unit)
}

test "equal amounts give the plain mean, however they round" (first: i8, rest: List<i8>) {
  values = ([first] + rest).map(value => F64(value))
  amount = each(0.1, 1.0 / 3.0, 7e200, F64.max_value())
  expect weighted(values.map(value => (value, amount))) == values.sum() / F64(values.size)
}

test "any floats have a mean among them, in any order" (drawn: List<(F64, F64)>) {
  counted = drawn
    .map(((value, amount)) => (value, amount.abs()))
    .filter(((value, amount)) => value.is_finite() and amount.is_finite() and amount > 0.0)
  if counted.is_empty() { return }

  values = counted.map(pair => pair.0)
  expect (try values.min()) <= weighted(counted) <= (try values.max())
  expect weighted(counted.reversed()) == weighted(counted)
  for value in values + [5e-324, F64.max_value()] {
    expect weighted(counted.map(pair => (value, pair.1))) == value
  }
}

test "a huge value counts even if its amount is tiny" {
  expect weighted([(1e300, 1e-300), (0.0, 1e300)]).is_near(1e-300, 1e-315)
  expect weighted([(1e300, 1.0), (3.0, 1.0), (-1e300, 1.0)]) == 1.0
}
