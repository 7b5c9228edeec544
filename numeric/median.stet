// The median of values that each count for some amount.

import math
import sorted

// Returns the least value at which the amounts, in order of value, reach half of their total.
pub fn weighted(take counted: List<(F64, F64)>) -> F64 {
  require not counted.is_empty()

  // Amounts often reach exactly half, and their rounding mustn't decide whether they did.
  var wanted = 0.5 * (1.0 - 1e-10) * math.sum_of(counted, pair => pair.1)
  var start = 0, end = counted.size
  while end - start > 1 {
    middle = (start + end) / 2
    sorted.select_nth(edit counted[start..end], middle - start, (a, b) => a.0 < b.0)
    below = math.sum_of(counted[start..middle], pair => pair.1)
    if below >= wanted {
      end = middle
    } else {
      wanted -= below
      start = middle
    }
  }

  counted[start].0
}
