import math

test "splitting an amount loses none of it" (amount: F64) {
  if 0.0 <= amount <= 1e30 { expect Tally.of(amount).value() == amount }
  for tiny in [5e-324, 1e-300, 1e-10] { expect Tally.of(tiny).value() == tiny }
}

test "10,000 amounts add up to within a rounding of their exact sum" (divisors: [u32; 3]) {
  amounts = [1.0] + divisors.flat_map(divisor => List.filled(3333, 1.0 / (1.0 + F64(divisor))))
  exact = math.exact_sum(amounts)
  expect sum(amounts).value().is_near(exact, F64.epsilon() * exact)
}
