// Small symmetric matrices, and their Cholesky factors.

import math

// A combination of columns counts as zero if its variance is less than this part of its terms'.
// That's about a thousand times what rounding can leave in a MatrixSum.
const least_pivot = 1e-11

// Each row ends at the diagonal.
pub type Symmetric { rows: List<List<F64>> }

// The lower triangular L for which L times its transpose is a given matrix, and that matrix's
// diagonal.
pub type Cholesky { rows: List<List<F64>> = [], diagonal: List<F64> = [] }

// A symmetric matrix that's being added up. Over a million like terms, a plain sum's rounding would
// make a singular matrix look regular, so terms gather in `recent` and are carried over in batches.
pub type MatrixSum { settled: Symmetric, recent: Symmetric, recent_count: Size = 0 }

pub fn MatrixSum.new(size: Size) -> MatrixSum {
  zero = Symmetric { rows: List.filled_by(size, row => List.filled(row + 1, 0.0)) }
  MatrixSum { settled: zero, recent: zero }
}

// Adds to an entry, which is the same one as its mirror image.
pub fn MatrixSum.add(edit self, i: Size, j: Size, amount: F64) {
  @recent.rows[max(i, j)][min(i, j)] += amount
}

// Adds a multiple of a vector's outer product with itself.
pub simd fn MatrixSum.add_outer(edit self, vector: [F64], factor: F64) {
  for i, value in vector {
    if value != 0.0 {
      add_scaled(edit @recent.rows[i], vector[..i + 1], factor * value)
    }
  }

  @recent_count += 1
  if @recent_count == 64 { @settle() }
}

pub fn MatrixSum.total(edit self) -> Symmetric {
  @settle()
  @settled
}

fn MatrixSum.settle(edit self) {
  for i, edit row in @settled.rows { carry(edit row, edit @recent.rows[i]) }
  @recent_count = 0
}

// Moves `recent` into `settled`. What rounding would lose stays behind, as in Kahan's summation.
pub fn carry(edit settled: [F64], edit recent: [F64]) {
  require settled.size == recent.size

  for at in 0..settled.size {
    before = settled[at]
    settled[at] += recent[at]
    recent[at] -= settled[at] - before
  }
}

pub fn Symmetric.at(self, i: Size, j: Size) -> F64 { @rows[max(i, j)][min(i, j)] }

pub fn Symmetric.times(self, vector: [F64]) -> List<F64> {
  List.filled_by(@rows.size, i => math.dot(List.filled_by(@rows.size, j => @at(i, j)), vector))
}

pub inline fn add_scaled(edit total: [F64], vector: [F64], factor: F64) {
  require total.size == vector.size

  for at in 0..total.size { total[at] += factor * vector[at] }
}

// Returns the matrix of just these rows and columns.
pub fn Symmetric.select(self, indexes: [Size]) -> Symmetric {
  rows = List.filled_by(indexes.size, i => indexes[..i + 1].map(j => @at(indexes[i], j)))
  Symmetric { rows }
}

// Factors the matrix with `ridge` added to its diagonal, if that's clearly positive definite.
pub fn Symmetric.factor(self, ridge: F64 = 0.0) -> Cholesky? {
  var factor = Cholesky {}
  for i, row in @rows {
    if not factor.grow(row[..i], row[i] + ridge) { return none }
  }

  factor
}

// Of these columns, returns those that are zero, or are part of a combination that comes to zero.
pub fn Symmetric.dependent(self, indexes: [Size]) -> List<Size> {
  var factor = Cholesky {}, basis = List<Size>(), involved = Set<Size>()
  for i in indexes {
    row = basis.map(j => @at(i, j))
    if factor.grow(row, @at(i, i)) {
      basis.push(i)
      continue
    }

    involved.add(i)
    for place, amount in factor.solve(row) {
      j = basis[place]
      if amount * amount * @at(j, j) > least_pivot * @at(i, i) { involved.add(j) }
    }
  }

  indexes.filter(i => involved.has(i))
}

// Returns the x for which the factored matrix times x is `target`.
pub fn Cholesky.solve(self, target: [F64]) -> List<F64> {
  var x = @solve_lower(target)
  for i, row in reverse @rows {
    x[i] /= row[i]
    for j in 0..i { x[j] -= row[j] * x[i] }
  }

  x
}

// Returns the inverse of the factored matrix.
pub fn Cholesky.inverse(self) -> Symmetric {
  rows = List.filled_by(@rows.size, i => {
    var column = @solve(List.filled_by(@rows.size, j => if i == j { 1.0 } else { 0.0 }))
    column.truncate(i + 1)
    column
  })

  Symmetric { rows }
}

fn Cholesky.solve_lower(self, target: [F64]) -> List<F64> {
  var x = List<F64>()
  for i, row in @rows { x.push((target[i] - math.dot(row[..i], x)) / row[i]) }
  x
}

// Takes in one more row of the matrix. Returns false, and changes nothing, if it has no pivot.
fn Cholesky.grow(edit self, before_diagonal: [F64], diagonal: F64) -> Bool {
  row = @solve_lower(before_diagonal)
  pivot = diagonal - math.dot(row, row)

  // The pivot is what's left when the earlier columns are taken from this one. They can be far
  // larger than it is, and so can their rounding.
  taken =
    math.sum_of_pairs(@solve(before_diagonal), @diagonal, (amount, size) => amount * amount * size)
  has_pivot = pivot > least_pivot * (diagonal.abs() + taken)
  if has_pivot {
    @rows.push(row + [pivot.sqrt()])
    @diagonal.push(diagonal)
  }

  has_pivot
}
