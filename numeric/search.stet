// Finds the peak of a sample's likelihood, or the reason why it has none.

import ./likelihood { Evaluation, Sample }
import ./newton { Climb, Ending }
import ./scatter { Scatter }
import ./separation
import ./symmetric { MatrixSum, Symmetric }

pub type Peak {
  pub readonly point: List<F64>,
  pub readonly log_likelihood: F64,
  information: Symmetric,
  // The indexes of the numbers that are neither held nor at a limit, and the inverse of their
  // information. That's their covariance, if the menus are independent and have no factors.
  moving: List<Size>,
  inverse: Symmetric,
  // In a survey, the covariance is this between two of those inverses.
  scatter: Scatter? = none,
}

// Each list has indexes into a point.
pub type Obstacle =
  | no_effect(List<Size>)
  | confounded(List<Size>)
  | unbounded(List<Size>)
  | collapsed(List<Size>)
  | stuck

// Only the numbers whose indexes are in `free` move from where they start.
pub fn maximize(sample: Sample, start: [F64], free: [Size]) -> Peak fails Obstacle {
  claim if succeeds { newton.is_peak(sample, result.point, free) }
  claim if succeeds {
    identical(result.log_likelihood, sample.evaluate(result.point).log_likelihood)
  }

  idle = free.filter(k => not sample.depends_on(k))
  if not idle.is_empty() { fail :no_effect(idle) }

  weights = free.filter(k => k < sample.width)
  check_none_confounded(confounded_columns(sample, weights))

  // While the dissimilarities stand still the likelihood is concave, so any start will do.
  var best = newton.climb(sample, start, weights)
  if best.ending is :stuck {
    one_sided = weights.filter(k => separation.is_one_sided(sample, k))
    if not one_sided.is_empty() { fail :unbounded(one_sided) }
  }

  check_peak(best.ending)

  if free.size > weights.size {
    check_none_confounded(confounded_with_nests(sample, best.point, free))

    // Peaks and collapses are told apart by their heights, where a faint nest wouldn't show.
    if sample.is_survey and free.any(k => k >= sample.width and sample.is_faint(k)) { fail :stuck }
    best = climb_nests(sample, best.point, free)
    check_peak(best.ending)
  }

  Climb { point, moving, here, .. } = take best
  factor = here.information.select(moving).factor() else panic("a peak is curved every way")
  Evaluation { log_likelihood, information, .. } = take here
  Peak { point, log_likelihood, information, moving, inverse: factor.inverse() }
}

// Factors can't make numbers confounded or unbounded, but far apart they can make it look so, or
// hide it. So a survey's obstacle is checked against the same menus without them.
pub fn confirm(take obstacle: Obstacle, sample: Sample, start: [F64], free: [Size]) -> Obstacle {
  if not sample.is_survey or obstacle is not :confounded(_) | :stuck { return obstacle }

  _ = maximize(sample.without_factors(), start, free) catch plain {
    return if plain is :confounded(_) | :unbounded(_) { plain } else { :stuck }
  }

  :stuck
}

// Returns the same peak as a survey reports it. Its log-likelihood is for factors that average 1,
// and its standard errors take only people as independent. `person_of` has a number below
// `person_count` for each menu. Returns none if rounding could have put the peak where it is.
pub fn Peak.for_survey(self, sample: Sample, person_of: [Size], person_count: Size) -> Peak? {
  if person_count == 0 { return self }

  log_likelihood = @log_likelihood * (F64(person_of.size) / sample.total_factor())

  // At a peak that's exactly at a limit, the factors' rounding decides whether it's pressed there.
  moving = @moving.filter(k => k < sample.width or @point[k] < 1.0)
  scores = sample.scores(@point, person_of, person_count)
  if not moving.all(k => @is_settled(k, scores.gross[k])) { return none }
  if person_count <= max(moving.size, 1) { return Peak { ..self, log_likelihood, moving: [] } }

  correction = (F64(person_count) / F64(person_count - 1)).sqrt()
  var scatter = Scatter.new(moving.size)
  for person in 0..person_count {
    scatter.add(moving.map(k => correction * scores.by_person[person * @point.size + k]))
  }

  factor = try @information.select(moving).factor()
  Peak { ..self, log_likelihood, moving, inverse: factor.inverse(), scatter }
}

// Heavy records can make light ones all but impossible. Then those have slopes but no curvature,
// and if the slopes cancel, any point looks like a peak. So their rounding mustn't be able to move
// this number by a millionth. Nor may its information be so small that its terms lost digits.
fn Peak.is_settled(self, k: Size, gross: F64) -> Bool {
  information = @information.at(k, k)
  information > 1e-280 and F64.epsilon() * gross <= 1e-6 * information * (1.0 + @point[k].abs())
}

// Returns the standard error of a weighted sum of the point's numbers, if any of them was
// estimated.
pub fn Peak.standard_error(self, slopes: [F64]) -> F64? {
  if @moving.all(k => slopes[k] == 0.0) { return none }

  if @scatter is some(scatter) {
    own = @moving.map(k => slopes[k])
    return scatter.along(@inverse.times(own))
  }

  var variance = 0.0
  for i, a in @moving {
    for j, b in @moving { variance += slopes[a] * slopes[b] * @inverse.at(i, j) }
  }

  variance.sqrt()
}

// A nest can have one peak where it matters little and another where it matters a lot. So after the
// first climb, this starts again with each nest at the other end of its range. A small standard
// error is no reason to skip one, since it says how sharp a peak is, and not that it's the highest.
fn climb_nests(sample: Sample, start: [F64], free: [Size]) -> Climb {
  claim result.describes_its_point(sample, free)

  var best = newton.climb(sample, start, free)
  for nest in free.filter(k => k >= sample.width) {
    var point = copy best.point
    point[nest] = if point[nest] > 0.02 { point[nest] / 20.0 } else { 1.0 }
    best = higher(sample, best, restart(sample, point, free))
  }

  // The likelihood can also dip on the way to zero, and then rise above any peak.
  var near_zero = copy start
  for k in free { near_zero[k] /= 1000.0 }
  higher(sample, best, restart(sample, near_zero, free))
}

// Fits the weights to a point's dissimilarities before letting those move.
fn restart(sample: Sample, point: [F64], free: [Size]) -> Climb {
  claim result.describes_its_point(sample, free)

  weights = free.filter(k => k < sample.width)
  newton.climb(sample, newton.climb(sample, point, weights).point, free)
}

fn higher(sample: Sample, take best: Climb, take other: Climb) -> Climb {
  // A climb that got stuck explains nothing, so it always needs a clear lead.
  height = best.here.log_likelihood
  margin = if other.ending is :stuck { 1e-6 } else { sample.tie_margin(1e-6, height) }
  if other.here.log_likelihood > height + margin { other } else { best }
}

fn check_peak(ending: Ending) fails Obstacle {
  match ending {
    :peak => {}
    :unbounded(indexes) => fail :unbounded(indexes)
    :collapsed(indexes) => fail :collapsed(indexes)
    :stuck => fail :stuck
  }
}

fn check_none_confounded(confounded: [Size]) fails Obstacle {
  if not confounded.is_empty() { fail :confounded(confounded) }
}

// This takes the point that's best with the dissimilarities standing still. A survey's heavy
// records can push that so far out that any nest looks confounded, so it has to look so without
// factors too.
fn confounded_with_nests(sample: Sample, point: [F64], free: [Size]) -> List<Size> {
  suspects = sample.evaluate(point, :expected).information.dependent(free)
  if suspects.is_empty() or not sample.is_survey { return suspects }

  plain = sample.without_factors()
  top = newton.climb(plain, point, free.filter(k => k < sample.width))
  plain.evaluate(top.point, :expected).information.dependent(free)
}

// Rescales these columns, and returns those that a sample depends on but can't tell apart. Nothing
// can be told of one whose differences overflow.
pub fn confounded_among(edit sample: Sample, columns: [Size]) -> List<Size> {
  for column in columns { _ = sample.rescale(column) }
  confounded_columns(sample, columns.filter(k => sample.depends_on(k) and sample.is_finite(k)))
}

// Scaling a row doesn't change which columns are dependent, but it changes what rounding hides. As
// the rows are, one that's huge in two columns makes them look proportional. Scaled to one size, a
// row that's huge in one column loses its others, and that's every real difference if most are
// near-ties. So columns are confounded only if they look so both ways.
fn confounded_columns(sample: Sample, columns: [Size]) -> List<Size> {
  suspects = products(sample, columns, row => row.sum(value => value.abs())).dependent(columns)
  if suspects.is_empty() { return [] }

  is_confirmed = products(sample, columns, _ => 1.0).dependent(columns).any(k => suspects.has(k))
  if is_confirmed { suspects } else { [] }
}

// Sums the outer products of the rows in these columns, with each row divided by its `size`.
fn products(sample: Sample, columns: [Size], size: fn([F64]) -> F64) -> Symmetric {
  var sum = MatrixSum.new(sample.width), row = List.filled(sample.width, 0.0)
  sample.visit_rows((whole, factor) => {
    for k in columns { row[k] = whole[k] }
    divisor = size(row)
    if divisor == 0.0 { return }

    for edit value in row { value /= divisor }
    sum.add_outer(row, factor)
  })

  sum.total()
}
