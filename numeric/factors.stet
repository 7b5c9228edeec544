// Brings expansion factors of any size to one scale.

import math

// Scales factors so that the positive ones average 1. If those are equal, they become exactly 1.
pub fn averaging_one(factors: [F64]) -> List<F64> {
  // Their own sum could overflow, or their mean lose digits.
  largest = factors.max() else return []
  relative = factors.map(factor => factor / largest)
  mean = math.exact_sum(relative) / F64(factors.count(factor => factor > 0.0))
  relative.map(factor => factor / mean)
}

// A sum of positive factors, which may be too large for a float. It's `scaled` times 2^exponent.
pub type ScaledSum { scaled: F64, exponent: Int }

pub fn ScaledSum.of(factors: [F64]) -> ScaledSum {
  (_, exponent) = (factors.max() else panic("a sum has a factor")).frexp()
  ScaledSum { scaled: math.exact_sum(factors.map(factor => factor.ldexp(-exponent))), exponent }
}

// Returns factor / sum * total. The exponents are kept apart, so that nothing overflows or
// underflows on the way.
pub fn ScaledSum.portion(self, factor: F64, total: F64) -> F64 {
  (part, whole) = (factor.frexp(), total.frexp())
  (part.0 / @scaled * whole.0).ldexp(part.1 - @exponent + whole.1)
}
