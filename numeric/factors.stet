// Brings expansion factors of any size to one scale.

import math

// Scales positive factors to average 1. Equal ones become exactly 1.
pub fn averaging_one(factors: [F64]) -> List<F64> {
  // Their own sum could overflow, or their mean lose digits.
  largest = factors.max() else return []
  relative = factors.map(factor => factor / largest)
  mean = math.exact_sum(relative) / F64(relative.size)
  relative.map(factor => factor / mean)
}
