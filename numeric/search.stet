// Finds the peak of a sample's likelihood, or the reason why it has none.

part survey_search

import ./likelihood { Evaluation, Sample }
import ./newton { Climb, Ending, Ties }
import ./scatter { Scatter }
import ./separation
import ./symmetric { MatrixSum, Symmetric }

pub type Peak {
  pub readonly point: List<F64>,
  pub readonly log_likelihood: F64,
  information: Symmetric,
  // The indexes of the numbers that are neither held nor at a limit, and the inverse of their
  // information. That's their covariance, if the menus are independent and have no factors.
  moving: List<Size>,
  inverse: Symmetric,
  // In a survey, the covariance is this between two of those inverses.
  scatter: Scatter? = none,
}

// Each list has indexes into a point.
pub type Obstacle =
  | no_effect(List<Size>)
  | confounded(List<Size>)
  | unbounded(List<Size>)
  | collapsed(List<Size>)
  | stuck

// Only the numbers whose indexes are in `free` move from where they start. A survey has
// `maximize_survey` instead.
pub fn maximize(sample: Sample, start: [F64], free: [Size]) -> Peak fails Obstacle {
  require not sample.has_factors

  claim if succeeds { newton.is_peak(sample, result.point, free) }
  claim if succeeds {
    identical(result.log_likelihood, sample.evaluate(result.point).log_likelihood)
  }

  first = climb_weights(sample, start, free)
  if weights_among(free, sample).size == free.size { return Peak.of(first) }

  check_none_confounded(confounded_at(sample, first.point, free))
  Peak.of(climb_nests(sample, first.point, free, :usual))
}

// Climbs to the peak that the weights have while the dissimilarities stand still. That likelihood
// is concave, so any start will do.
fn climb_weights(sample: Sample, start: [F64], free: [Size]) -> Climb fails Obstacle {
  idle = free.filter(k => not sample.depends_on(k))
  if not idle.is_empty() { fail :no_effect(idle) }

  weights = weights_among(free, sample)
  check_none_confounded(confounded_columns(sample, weights))

  top = newton.climb(sample, start, weights)
  if top.ending is :stuck {
    one_sided = weights.filter(k => separation.is_one_sided(sample, k))
    if not one_sided.is_empty() { fail :unbounded(one_sided) }
  }

  check_peak(top.ending)
  top
}

fn weights_among(free: [Size], sample: Sample) -> List<Size> { free.filter(k => k < sample.width) }

fn Peak.of(take climb: Climb) -> Peak fails Obstacle {
  check_peak(climb.ending)

  Climb { point, moving, here, .. } = take climb
  factor = here.information.select(moving).factor() else panic("a peak is curved every way")
  Evaluation { log_likelihood, information, .. } = take here
  Peak { point, log_likelihood, information, moving, inverse: factor.inverse() }
}

// Returns the standard error of a weighted sum of the point's numbers, if any of them was
// estimated.
pub fn Peak.standard_error(self, slopes: [F64]) -> F64? {
  if @moving.all(k => slopes[k] == 0.0) { return none }

  if @scatter is some(scatter) {
    own = @moving.map(k => slopes[k])
    return scatter.along(@inverse.times(own))
  }

  var variance = 0.0
  for i, a in @moving {
    for j, b in @moving { variance += slopes[a] * slopes[b] * @inverse.at(i, j) }
  }

  variance.sqrt()
}

// A nest can have one peak where it matters little and another where it matters a lot. So after the
// first climb, this starts again with each nest at the other end of its range. A small standard
// error is no reason to skip one, since it says how sharp a peak is, and not that it's the highest.
fn climb_nests(sample: Sample, start: [F64], free: [Size], ties: Ties) -> Climb {
  claim result.describes_its_point(sample, free)

  var best = newton.climb(sample, start, free, ties)
  for nest in free.filter(k => k >= sample.width) {
    var point = copy best.point
    point[nest] = if point[nest] > 0.02 { point[nest] / 20.0 } else { 1.0 }
    best = higher(sample, best, restart(sample, point, free, ties), ties)
  }

  // The likelihood can also dip on the way to zero, and then rise above any peak.
  var near_zero = copy start
  for k in free { near_zero[k] /= 1000.0 }
  higher(sample, best, restart(sample, near_zero, free, ties), ties)
}

// Fits the weights to a point's dissimilarities before letting those move.
fn restart(sample: Sample, point: [F64], free: [Size], ties: Ties) -> Climb {
  claim result.describes_its_point(sample, free)

  first = newton.climb(sample, point, weights_among(free, sample))
  newton.climb(sample, first.point, free, ties)
}

fn higher(sample: Sample, take best: Climb, take other: Climb, ties: Ties) -> Climb {
  // A climb that got stuck explains nothing, so it always needs a clear lead.
  height = best.here.log_likelihood
  margin = if other.ending is :stuck { 1e-6 } else { ties.margin(1e-6, sample, height) }
  if other.here.log_likelihood > height + margin { other } else { best }
}

fn check_peak(ending: Ending) fails Obstacle {
  match ending {
    :peak => {}
    :unbounded(indexes) => fail :unbounded(indexes)
    :collapsed(indexes) => fail :collapsed(indexes)
    :stuck => fail :stuck
  }
}

fn check_none_confounded(confounded: [Size]) fails Obstacle {
  if not confounded.is_empty() { fail :confounded(confounded) }
}

// Returns the numbers that can move together from a point without changing any share.
fn confounded_at(sample: Sample, point: [F64], free: [Size]) -> List<Size> {
  sample.evaluate(point, :expected).information.dependent(free)
}

// Rescales these columns, and returns those that a sample depends on but can't tell apart. Nothing
// can be told of one whose differences overflow.
pub fn confounded_among(edit sample: Sample, columns: [Size]) -> List<Size> {
  for column in columns { _ = sample.rescale(column) }
  confounded_columns(sample, columns.filter(k => sample.depends_on(k) and sample.is_finite(k)))
}

// Scaling a row doesn't change which columns are dependent, but it changes what rounding hides. As
// the rows are, one that's huge in two columns makes them look proportional. Scaled to one size, a
// row that's huge in one column loses its others, and that's every real difference if most are
// near-ties. So columns are confounded only if they look so both ways.
fn confounded_columns(sample: Sample, columns: [Size]) -> List<Size> {
  suspects = products(sample, columns, row => row.sum(value => value.abs())).dependent(columns)
  if suspects.is_empty() { return [] }

  is_confirmed = products(sample, columns, _ => 1.0).dependent(columns).any(k => suspects.has(k))
  if is_confirmed { suspects } else { [] }
}

// Sums the outer products of the rows in these columns, with each row divided by its `size`.
fn products(sample: Sample, columns: [Size], size: fn([F64]) -> F64) -> Symmetric {
  var sum = MatrixSum.new(sample.width), row = List.filled(sample.width, 0.0)
  sample.visit_rows((whole, factor) => {
    for k in columns { row[k] = whole[k] }
    divisor = size(row)
    if divisor == 0.0 { return }

    for edit value in row { value /= divisor }
    sum.add_outer(row, factor)
  })

  sum.total()
}
