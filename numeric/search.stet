// Finds the peak of a sample's likelihood, or the reason why it has none.

import ./likelihood { Sample }
import ./newton { Climber }

pub data Peak { point: List<F64>, log_likelihood: F64 }

pub type Obstacle = | stuck

// Only the numbers whose indexes are in `free` move from where they start.
pub fn maximize(sample: Sample, start: [F64], free: [Size]) -> Peak fails Obstacle {
  // While the dissimilarities stand still the likelihood is concave, so any start will do.
  var climber = Climber.new(sample, start, free.filter(k => k < sample.width))
  if climber.climb() is not :peak { fail :stuck }

  if free.any(k => k >= sample.width) {
    climber = Climber.new(sample, climber.point, free)
    if climber.climb() is not :peak { fail :stuck }
  }

  Peak { point: climber.point, log_likelihood: climber.here.log_likelihood }
}
