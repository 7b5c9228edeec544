// A sum of outer products that's kept as its triangular square root. So no square overflows or
// underflows, and rounding can't make a variance negative.

import math

// Each row starts at the diagonal.
pub type Scatter { rows: List<List<F64>> }

pub fn Scatter.new(size: Size) -> Scatter {
  Scatter { rows: List.filled_by(size, row => List.filled(size - row, 0.0)) }
}

// Adds a vector's outer product with itself, by a Givens rotation into each row.
pub fn Scatter.add(edit self, take vector: List<F64>) {
  require vector.size == @rows.size

  for i, edit row in @rows {
    if vector[i] == 0.0 { continue }

    length = row[0].hypot(vector[i])
    (cosine, sine) = (row[0] / length, vector[i] / length)
    for j, edit entry in row {
      (kept, added) = (entry, vector[i + j])
      entry = cosine * kept + sine * added
      vector[i + j] = cosine * added - sine * kept
    }
  }
}

// Returns the root of the sum of the squares of the vectors' dot products with a direction.
pub fn Scatter.along(self, direction: [F64]) -> F64 {
  var length = 0.0
  for i, row in @rows { length = length.hypot(math.dot(row, direction[i..])) }
  length
}
