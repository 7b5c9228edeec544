// Finds the peak of a sample's likelihood, or the reason why it has none.

import math
import ./likelihood { Sample }
import ./newton { Climber, Ending }
import ./symmetric { Symmetric }

pub data Peak { point: List<F64>, log_likelihood: F64 }

// Each list has indexes into a point.
pub type Obstacle =
  | no_effect(List<Size>)
  | confounded(List<Size>)
  | unbounded(List<Size>)
  | collapsed(List<Size>)
  | stuck

// Only the numbers whose indexes are in `free` move from where they start.
pub fn maximize(sample: Sample, start: [F64], free: [Size]) -> Peak fails Obstacle {
  idle = free.filter(k => not sample.depends_on(k))
  if not idle.is_empty() { fail :no_effect(idle) }

  weights = free.filter(k => k < sample.width)
  check_independent(directions(sample, weights), weights)

  // While the dissimilarities stand still the likelihood is concave, so any start will do.
  var climber = Climber.new(sample, start, weights)
  check_peak(climber.climb())

  if free.any(k => k >= sample.width) {
    check_independent(sample.evaluate(climber.point, :expected).information, free)
    climber = Climber.new(sample, climber.point, free)
    check_peak(climber.climb())
  }

  Peak { point: climber.point, log_likelihood: climber.here.log_likelihood }
}

fn check_peak(ending: Ending) fails Obstacle {
  match ending {
    :peak => {}
    :unbounded(indexes) => fail :unbounded(indexes)
    :collapsed(indexes) => fail :collapsed(indexes)
    :stuck => fail :stuck
  }
}

fn check_independent(matrix: Symmetric, indexes: [Size]) fails Obstacle {
  dependent = matrix.dependent(indexes)
  if not dependent.is_empty() { fail :confounded(dependent) }
}

// Sums the outer products of the rows, in these columns. Each row is scaled to a length of 1, or a
// single huge one would make its columns look proportional.
fn directions(sample: Sample, columns: [Size]) -> Symmetric {
  var total = Symmetric.zero(sample.width), row = List.filled(sample.width, 0.0)
  for at in 0..sample.row_count {
    for k in columns { row[k] = sample.row(at)[k] }
    square = math.dot(row, row)
    if square > 0.0 { total.add_outer(row, 1.0 / square) }
  }

  total
}
