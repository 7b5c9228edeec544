test "a value counts as its copies would, in any units" (first: u8, rest: List<(u8, u8)>) {
  counts = [(first, 1)] + rest.map(((value, count)) => (value, Int(count) % 4))
  copies = counts.flat_map(((value, count)) => List.filled(count, F64(value))).sorted()
  for unit in [1.0, 0.1, 1.0 / 3.0, 7e200] {
    found = weighted(counts.map(((value, count)) => (F64(value), F64(count) * unit)))
    expect found == copies[(copies.size - 1) / 2]
  }
}
