// The search for a survey's peak. It takes the steps of `maximize`, but a survey's factors may be
// so far apart that heavy records drown what light ones say. So it differs in these ways:
//
// - Factors can't make numbers confounded or unbounded, but they can make it look so, or hide it.
//   So those obstacles are checked against the same menus without factors.
// - All that the light records have to say may be less than the usual margin for a tie. So two
//   heights tie only if they differ by rounding.
// - Peaks and collapses are told apart by their heights, where a nest that has only the lightest
//   records wouldn't show. So the search gives up on such a faint nest.

part of search

pub fn maximize_survey(sample: Sample, start: [F64], free: [Size]) -> Peak fails Obstacle {
  claim if succeeds { newton.is_peak(sample, result.point, free) }
  claim if succeeds {
    identical(result.log_likelihood, sample.evaluate(result.point).log_likelihood)
  }

  climb_survey(sample, start, free) catch :confounded(_) | :stuck {
    fail obstacle_without_factors(sample, start, free)
  }
}

fn climb_survey(sample: Sample, start: [F64], free: [Size]) -> Peak fails Obstacle {
  first = climb_weights(sample, start, free)
  if weights_among(free, sample).size == free.size { return Peak.of(first) }

  // Heavy records can push the weights so far out that any nest looks confounded there.
  if not confounded_at(sample, first.point, free).is_empty() {
    plain = sample.without_factors()
    top = newton.climb(plain, first.point, weights_among(free, sample))
    check_none_confounded(confounded_at(plain, top.point, free))
  }

  if free.any(k => k >= sample.width and sample.is_faint(k)) { fail :stuck }
  Peak.of(climb_nests(sample, first.point, free, :by_rounding))
}

// Returns what's confounded or unbounded in the menus themselves. If nothing is, the survey's
// search was only stuck.
fn obstacle_without_factors(sample: Sample, start: [F64], free: [Size]) -> Obstacle {
  _ = maximize(sample.without_factors(), start, free) catch obstacle {
    return if obstacle is :confounded(_) | :unbounded(_) { obstacle } else { :stuck }
  }

  :stuck
}

// Returns the same peak as a survey reports it. Its log-likelihood is for factors that average 1,
// and its standard errors take only people as independent. `person_of` has a number below
// `person_count` for each menu. Returns none if rounding could have put the peak where it is.
pub fn Peak.for_survey(self, sample: Sample, person_of: [Size], person_count: Size) -> Peak? {
  if person_count == 0 { return self }

  log_likelihood = @log_likelihood * (F64(person_of.size) / sample.total_factor())

  // At a peak that's exactly at a limit, the factors' rounding decides whether it's pressed there.
  moving = @moving.filter(k => k < sample.width or @point[k] < 1.0)
  scores = sample.scores(@point, person_of, person_count)
  if not moving.all(k => @is_settled(k, scores.gross[k])) { return none }
  if person_count <= max(moving.size, 1) { return Peak { ..self, log_likelihood, moving: [] } }

  correction = (F64(person_count) / F64(person_count - 1)).sqrt()
  var scatter = Scatter.new(moving.size)
  for person in 0..person_count {
    scatter.add(moving.map(k => correction * scores.by_person[person * @point.size + k]))
  }

  factor = try @information.select(moving).factor()
  Peak { ..self, log_likelihood, moving, inverse: factor.inverse(), scatter }
}

// Heavy records can make light ones all but impossible. Then those have slopes but no curvature,
// and if the slopes cancel, any point looks like a peak. So their rounding mustn't be able to move
// this number by a millionth. Nor may its information be so small that its terms lost digits.
fn Peak.is_settled(self, k: Size, gross: F64) -> Bool {
  information = @information.at(k, k)
  information > 1e-280 and F64.epsilon() * gross <= 1e-6 * information * (1.0 + @point[k].abs())
}
