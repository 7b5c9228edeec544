// Climbs a sample's likelihood by Newton's method, keeping each dissimilarity between 0 and 1.

import math
import ./likelihood { Evaluation, Sample }
import ./separation

// An ordinary climb takes about ten steps. An outlier adds 2.3 for each of its digits.
const max_steps = 500

// The relative size of the last step. Each step squares the error, so far less than this is left.
const tolerance = 1e-6

// A dissimilarity that falls below this is taken to be on its way to zero.
const least_dissimilarity = 1e-4

// Each list has the indexes of the numbers that are at fault.
pub type Ending = peak | unbounded(List<Size>) | collapsed(List<Size>) | stuck

// Whether two log-likelihoods tie within a usual margin, or only if they differ by rounding.
pub type Ties = usual | by_rounding

// Returns how close to a log-likelihood another has to be to tie with it.
pub fn Ties.margin(self, usual: F64, sample: Sample, log_likelihood: F64) -> F64 {
  match self {
    :usual => usual
    :by_rounding => min(usual, 2e-15 * (sample.total_factor() + log_likelihood.abs()))
  }
}

// Where a climb ended. `moving` has the indexes of the free numbers that no limit holds there.
pub data Climb { ending: Ending, moving: List<Size>, point: List<F64>, here: Evaluation }

type Climber {
  sample: read Sample,
  // The indexes of the numbers that may change.
  free: [Size],
  point: List<F64>,
  here: Evaluation,
}
  claim @point.size == @sample.width + @sample.nest_count
    and identical(@here, @sample.evaluate(@point))

// Whether a climb has the likelihood of its own point, and is at a peak if it says so.
pub spec fn Climb.describes_its_point(self, sample: Sample, free: [Size]) -> Bool {
  @point.size == sample.width + sample.nest_count
    and identical(@here, sample.evaluate(@point))
    and (@ending is not :peak or is_peak(sample, @point, free))
}

// Ties only matter if a dissimilarity is free.
pub fn climb(sample: Sample, start: [F64], free: [Size], ties: Ties = :usual) -> Climb {
  claim result.describes_its_point(sample, free)

  var climber = Climber { sample, free, point: start, here: sample.evaluate(start) }
  ending = climber.run(ties)
  Climb { ending, moving: climber.moving(), point: climber.point, here: climber.here }
}

// Says of any point what a climb asks of its last one. Only claims and tests need this.
pub fn is_peak(sample: Sample, point: [F64], free: [Size]) -> Bool {
  Climber { sample, free, point, here: sample.evaluate(point) }.is_at_peak()
}

// Whether the likelihood curves down every way, and another step would change next to nothing.
fn Climber.is_at_peak(self) -> Bool {
  @here.log_likelihood.is_finite()
    and @here.information.select(@moving()).factor() is not none
    and @newton_step() is some(step)
    and @is_negligible(step, 1.0)
}

// Returns the free numbers, apart from any dissimilarity that's pressed against its limit of 1.
fn Climber.moving(self) -> List<Size> {
  @free.filter(k => k < @sample.width or @point[k] < 1.0 or @here.gradient[k] < 0.0)
}

fn Climber.run(edit self, ties: Ties) -> Ending {
  claim if result is :peak { @is_at_peak() }

  for _ in 0..max_steps {
    step = @newton_step() else return :stuck
    if @is_negligible(step, 1.0) {
      @point = @moved(step, 1.0)
      @here = @sample.evaluate(@point)
      return if @is_at_peak() { :peak } else { :stuck }
    }

    if separation.along(@sample, step[..@sample.width]) is some(columns) {
      return :unbounded(columns)
    }

    before = @here.log_likelihood
    if not @advance(step) { return :stuck }

    is_level = @here.log_likelihood - before <= @rounding()
    collapsed = @free.filter(k => k >= @sample.width and @has_collapsed(k, is_level, ties))
    if not collapsed.is_empty() { return :collapsed(collapsed) }
  }

  :stuck
}

// If the best member of a nest always beats the others, the likelihood levels off long before the
// dissimilarity gets small. So on level ground, this looks at whether a tiny one is just as good.
fn Climber.has_collapsed(self, k: Size, is_level: Bool, ties: Ties) -> Bool {
  if @point[k] < least_dissimilarity {
    // A step may overshoot a peak that's just above the limit, and then the next one leads back.
    comes_back = @newton_step() is some(step) and @point[k] + step[k] >= least_dissimilarity
    return not comes_back
  }

  if not is_level { return false }

  var point = @point
  point[k] = least_dissimilarity
  margin = ties.margin(@rounding(), @sample, @here.log_likelihood)
  @sample.evaluate(point).log_likelihood >= @here.log_likelihood - margin
}

// A nested model's likelihood isn't concave, so the information may need a ridge before its step
// leads uphill. Returns none if the derivatives have overflowed.
fn Climber.newton_step(self) -> List<F64>? {
  moving = @moving()
  information = @here.information.select(moving)
  for attempt in 0..500 {
    ridge = if attempt == 0 { 0.0 } else { 1e-9.ldexp(2 * attempt) }
    factor = information.factor(ridge) else continue
    solution = factor.solve(moving.map(k => @here.gradient[k]))
    if solution.any(value => not value.is_finite()) { continue }

    var step = List.filled(@point.size, 0.0)
    for at, k in moving { step[k] = solution[at] }
    return step
  }

  none
}

// A small gain isn't a sign of a peak, since the gains also fade while a weight runs off to
// infinity or creeps past an outlier. So this asks how much any utility would change.
fn Climber.is_negligible(self, step: [F64], length: F64) -> Bool {
  width = @sample.width
  if @free.any(k => k >= width and (length * step[k]).abs() > tolerance * @point[k]) {
    return false
  }

  // Within a nest, utilities are divided by its dissimilarity.
  unit = @sample.least_dissimilarity(@point)
  for at in 0..@sample.row_count {
    // An option that's far behind the chosen one hardly counts. One that's far ahead does.
    lag = max(0.0, -@sample.utility(at, @point))
    change = length * math.dot(@sample.row(at), step[..width])
    if change.abs() > tolerance * (unit + lag) { return false }
  }

  true
}

// Takes as much of a step as does no harm, and returns false if no part of it will do.
fn Climber.advance(edit self, step: [F64]) -> Bool {
  var length = @longest(step)
  for _ in 0..max_steps {
    point = @moved(step, length)
    there = @sample.evaluate(point)
    if there.log_likelihood >= @here.log_likelihood - @rounding() {
      @point = point
      @here = there
      return true
    }

    length /= 2.0
    if @is_negligible(step, length) { break }
  }

  false
}

// Two log-likelihoods that are this close count as equal.
fn Climber.rounding(self) -> F64 { 1e-12 * (1.0 + @here.log_likelihood.abs()) }

// Returns the largest part of a step that's worth trying. Far away, probabilities round to 0 or 1
// and the derivatives say nothing, so weights may only double and a dissimilarity may only halve.
fn Climber.longest(self, step: [F64]) -> F64 {
  var reach = 4.0, length = 1.0
  for k in @free { reach = max(reach, @point[k].abs()) }
  for k in @free {
    room = if k < @sample.width {
      reach
    } else if step[k] < 0.0 {
      @point[k] / 2.0
    } else {
      1.0 - @point[k]
    }

    // One that's already at 1 stays there, and doesn't hold back the others.
    if room > 0.0 { length = min(length, room / step[k].abs()) }
  }

  length
}

fn Climber.moved(self, step: [F64], length: F64) -> List<F64> {
  var point = @point
  for k in @free {
    point[k] += length * step[k]

    // A step that's cut short at the limit has to land on it, despite rounding.
    if k >= @sample.width and point[k] > 1.0 - 1e-12 { point[k] = 1.0 }
  }

  point
}
