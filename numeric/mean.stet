// The mean of values that each count for some amount.

import math

// Takes finite values of any size, each with a positive amount. A mean that should tie with
// another value mustn't pass for a difference, so it's good to the last digit, unless products
// cancel to under 1e-290 of the largest.
pub fn weighted(counted: [(F64, F64)]) -> F64 {
  require not counted.is_empty()

  claim any pair in counted { pair.0 <= result }
  claim any pair in counted { pair.0 >= result }

  // Amounts and products are each scaled so that the largest is about 1, and so neither sum can
  // overflow or vanish.
  (_, amount_exponent) = (counted.map(pair => pair.1).max() else panic("there's a value")).frexp()
  amounts = counted.map(pair => pair.1.ldexp(-amount_exponent))
  product_exponent = largest_exponent(counted)
  var sum = math.ExactSum.new()
  for (value, amount) in counted {
    (fraction, exponent) = value.frexp()
    if value != 0.0 {
      sum.add_product(fraction, amount.ldexp(exponent - product_exponent))
    }
  }

  // What's left of the exact sum corrects the first quotient's rounding.
  total = math.exact_sum(amounts)
  rough = sum.value() / total
  for amount in amounts { sum.add_product(-rough, amount) }
  mean = (rough + sum.value() / total).ldexp(product_exponent - amount_exponent)

  is_between = counted.any(pair => pair.0 <= mean) and counted.any(pair => pair.0 >= mean)
  if not is_between { panic("a mean lies among its values") }
  mean
}

// Returns about the binary exponent of the largest product of a pair, or 0 if they're all zero.
fn largest_exponent(pairs: [(F64, F64)]) -> Int {
  exponents = pairs.filter(pair => pair.0 != 0.0).map(((a, b)) => a.frexp().1 + b.frexp().1)
  exponents.max() else 0
}
