// The log-likelihood of a sample of choices, with its exact first and second derivatives.
//
// A point is a list of a model's numbers: a weight for each column, and then a dissimilarity for
// each nest. A constant is the weight of a column of ones and zeros.
//
// Each number in a point costs time in every menu. So a sample can keep known ones outside it: a
// constant as an offset to its option's utility, and a dissimilarity in a list of its own.

import math
import sorted
import ./logit
import ./median
import ./symmetric { MatrixSum, Symmetric, add_scaled, carry }

// Each available option is a row of `width` values, less those of the option that was chosen from
// its menu. So a large common offset costs no precision, and a chosen option's utility is zero.
pub type Sample {
  pub readonly width: Size,
  // The nests below this index have their dissimilarities in a point, and the others here.
  pub readonly nest_count: Size,
  known_dissimilarities: List<F64>,
  // Whether some menu has a factor other than 1.
  pub readonly has_factors: Bool = false,
  pub readonly row_count: Size = 0,
  values: List<F64> = [],
  // There's one for each row, less that of the chosen option, or else there are none.
  offsets: List<F64> = [],
  groups: List<Group> = [],
  menus: List<Menu> = [],
}

// The rows of one nest in one menu, or the row of an option that's in no nest.
data Group { start: Size, end: Size, nest: Size?, has_chosen: Bool }

// A range of groups. The log of its choice's probability is multiplied by its factor.
data Menu { start: Size, end: Size, factor: F64 }

// The information is the negative of the matrix of second derivatives.
pub data Evaluation { log_likelihood: F64, gradient: List<F64>, information: Symmetric }

// The observed information is for the choices that were made. The expected one is its average over
// those that could have been, and is singular just when some change of the point alters no share.
pub type Information = observed | expected

pub data Scores {
  // The gradient of each person's part of the log-likelihood, end to end.
  by_person: List<F64>,
  // The sum of the magnitudes of the menus' gradients, which says how much their own sum rounds.
  gross: List<F64>,
}

data Derivatives { gradient: List<F64>, information: MatrixSum }

// Working space that's reused from menu to menu.
data Scratch {
  // The probability of each row within its group, and of each group.
  within: List<F64> = [],
  between: List<F64> = [],
  // The gradient of each group's log-sum, end to end, and their mean.
  slopes: List<F64> = [],
  mean: List<F64>,
  deviation: List<F64>,
}

pub fn Sample.new(
  width: Size,
  nest_count: Size,
  take known_dissimilarities: List<F64> = [],
) -> Sample {
  Sample { width, nest_count, known_dissimilarities }
}

// Adds a menu, given its options' values end to end, the nest of each, and the chosen one's index.
// Either every option of a sample has an offset, or none does.
pub fn Sample.add(
  edit self,
  values: [F64],
  nests: [Size?],
  chosen: Size,
  factor: F64 = 1.0,
  offsets: [F64] = [],
) {
  require values.size == nests.size * @width, chosen < nests.size
  require @offsets.size + offsets.size == 0
    or @offsets.size + offsets.size == @row_count + nests.size

  first_group = @groups.size
  for members in logit.groups(nests) {
    for at in members {
      for k in 0..@width {
        @values.push(values[at * @width + k] - values[chosen * @width + k])
      }

      if not offsets.is_empty() { @offsets.push(offsets[at] - offsets[chosen]) }
    }

    // A nest makes no difference to a member that's alone in it.
    nest = if members.size > 1 { nests[members[0]] } else { none }
    end = @row_count + members.size
    @groups.push(Group { start: @row_count, end, nest, has_chosen: members.has(chosen) })
    @row_count = end
  }

  @menus.push(Menu { start: first_group, end: @groups.size, factor })
  if factor != 1.0 { @has_factors = true }
}

pub fn Sample.without_factors(self) -> Sample {
  Sample { ..self, has_factors: false, menus: @menus.map(menu => Menu { ..menu, factor: 1.0 }) }
}

pub fn Sample.total_factor(self) -> F64 { math.sum_of(@menus, menu => menu.factor) }

// Whether all the menus that depend on a dissimilarity come to under a ten-millionth of another.
pub fn Sample.is_faint(self, k: Size) -> Bool {
  own = @menus.filter(menu => @groups[menu.start..menu.end].any(group => group.nest == k - @width))
  total = own.sum(menu => menu.factor)
  @menus.any(menu => total < 1e-7 * menu.factor)
}

// Calls `visit` with each row, and the factor of its menu.
pub fn Sample.visit_rows(self, visit: fn([F64], F64)) {
  for menu in @menus {
    for at in @groups[menu.start].start..@groups[menu.end - 1].end { visit(@row(at), menu.factor) }
  }
}

pub fn Sample.row(self, at: Size) -> [F64] { @values[at * @width..(at + 1) * @width] }

// Returns how much better a row's option is than the one that was chosen.
pub inline fn Sample.utility(self, at: Size, point: [F64]) -> F64 {
  weighted = math.dot(@row(at), point[..@width])
  if @offsets.is_empty() { weighted } else { weighted + @offsets[at] }
}

// Returns the index in a point of a nest's dissimilarity, unless that's known.
fn Sample.place_of(self, nest: Size) -> Size? {
  if nest < @nest_count { @width + nest } else { none }
}

fn Sample.dissimilarity(self, nest: Size, point: [F64]) -> F64 {
  if @place_of(nest) is some(k) { point[k] } else { @known_dissimilarities[nest - @nest_count] }
}

pub fn Sample.least_dissimilarity(self, point: [F64]) -> F64 {
  (point[@width..] + @known_dissimilarities).min() else 1.0
}

// Whether the number at this index of a point has any effect on any menu.
pub fn Sample.depends_on(self, k: Size) -> Bool {
  if k >= @width { return @groups.any(group => group.nest == k - @width) }

  for at in 0..@row_count {
    if @row(at)[k] != 0.0 { return true }
  }

  false
}

// Returns the sizes of a column's values, apart from its zeros.
fn Sample.magnitudes(self, column: Size) -> List<F64> {
  var found = List.filled_by(@row_count, at => @row(at)[column].abs())
  found.retain(value => value != 0.0)
  found
}

// Divides a column by its median magnitude, and returns that unit. So the search treats all columns
// alike, and takes the same path in any of the caller's units. A mean would be thrown off by one
// outlier.
pub fn Sample.rescale(edit self, column: Size) -> F64 {
  unit = @median_magnitude(column) else return 1.0
  for at in 0..@row_count { @values[at * @width + column] /= unit }
  unit
}

// A row counts by its factor, so that dividing a menu's among copies doesn't change the path.
fn Sample.median_magnitude(self, column: Size) -> F64? {
  if @has_factors {
    var counted = List<(F64, F64)>()
    @visit_rows((row, factor) => {
      if row[column] != 0.0 { counted.push((row[column].abs(), factor)) }
    })

    return if counted.is_empty() { none } else { median.weighted(counted) }
  }

  // With no factors, this finds the same median sooner.
  var sizes = @magnitudes(column)
  if sizes.is_empty() { return none }

  middle = (sizes.size - 1) / 2
  sorted.select_nth(edit sizes, middle, (a, b) => a < b)
  sizes[middle]
}

// Whether a column's squares can be added up over any sample, with room to spare.
pub fn Sample.is_in_range(self, column: Size) -> Bool {
  @magnitudes(column).all(size => size < 1e100)
}

pub fn Sample.is_finite(self, column: Size) -> Bool {
  @magnitudes(column).all(size => size.is_finite())
}

pub fn Sample.evaluate(self, point: [F64], kind: Information = :observed) -> Evaluation {
  require point.size == @width + @nest_count

  zeros = List.filled(point.size, 0.0)
  var total = Derivatives { gradient: zeros, information: MatrixSum.new(point.size) }
  var scratch = Scratch { mean: zeros, deviation: zeros }

  // The search compares likelihoods that differ in their last few digits.
  var log_likelihood = math.ExactSum.new(), gradient = zeros
  for menu in @menus {
    groups = @groups[menu.start..menu.end]
    log_likelihood.add(menu.factor * @find_probabilities(groups, point, edit scratch))
    add_between_groups(groups, menu.factor, edit scratch, edit total)
    @add_within_nests(groups, menu.factor, point, kind, edit scratch, edit total)
    carry(edit gradient, edit total.gradient)
  }

  information = total.information.total()
  Evaluation { log_likelihood: log_likelihood.value(), gradient, information }
}

// `person_of` has a number below `person_count` for each menu.
pub fn Sample.scores(self, point: [F64], person_of: [Size], person_count: Size) -> Scores {
  require point.size == @width + @nest_count, person_of.size == @menus.size

  zeros = List.filled(point.size, 0.0)
  var own = Derivatives { gradient: zeros, information: MatrixSum.new(point.size) }
  var scratch = Scratch { mean: zeros, deviation: zeros }
  var scores = Scores { by_person: List.filled(person_count * point.size, 0.0), gross: zeros }
  for at, menu in @menus {
    groups = @groups[menu.start..menu.end]
    own.gradient.fill(0.0)
    _ = @find_probabilities(groups, point, edit scratch)
    add_between_groups(groups, menu.factor, edit scratch, edit own)
    @add_within_nests(groups, menu.factor, point, :observed, edit scratch, edit own)

    start = person_of[at] * point.size
    add_scaled(edit scores.by_person[start..start + point.size], own.gradient, 1.0)
    for k, slope in own.gradient { scores.gross[k] += slope.abs() }
  }

  scores
}

// Fills in a menu's probabilities and slopes, and returns the log of its choice's probability. A
// log-sum's slope is the group's mean row for the weights, and its entropy for the dissimilarity.
fn Sample.find_probabilities(self, groups: [Group], point: [F64], edit scratch: Scratch) -> F64 {
  scratch.within.clear()
  scratch.between.clear()
  scratch.slopes.clear()
  scratch.slopes.grow_to(groups.size * point.size, 0.0)

  var chosen_term = 0.0
  for g, group in groups {
    edit slope = scratch.slopes[g * point.size..(g + 1) * point.size]
    nest = group.nest else {
      // An option that's by itself is its own log-sum.
      scratch.within.push(1.0)
      scratch.between.push(@utility(group.start, point))
      add_scaled(edit slope[..@width], @row(group.start), 1.0)
      continue
    }

    first = scratch.within.size
    for at in group.start..group.end { scratch.within.push(@utility(at, point)) }
    dissimilarity = @dissimilarity(nest, point)
    log_sum = logit.soften(edit scratch.within[first..], dissimilarity)
    scratch.between.push(log_sum)
    if group.has_chosen { chosen_term = log_sum - log_sum / dissimilarity }

    shares = scratch.within[first..]
    for at, share in shares {
      add_scaled(edit slope[..@width], @row(group.start + at), share)
    }

    own = @place_of(nest) else continue
    for share in shares {
      if share > 0.0 { slope[own] -= share * share.ln() }
    }
  }

  chosen_term - logit.soften(edit scratch.between, 1.0)
}

// Adds the derivatives of the choice of a group, as if each log-sum were linear in the point.
fn add_between_groups(
  groups: [Group],
  factor: F64,
  edit scratch: Scratch,
  edit total: Derivatives,
) {
  size = scratch.mean.size
  scratch.mean.fill(0.0)
  for g, share in scratch.between {
    add_scaled(edit scratch.mean, scratch.slopes[g * size..(g + 1) * size], share)
  }

  for g, group in groups {
    for k in 0..size {
      scratch.deviation[k] = scratch.slopes[g * size + k] - scratch.mean[k]
    }

    total.information.add_outer(scratch.deviation, factor * scratch.between[g])
    if group.has_chosen { add_scaled(edit total.gradient, scratch.deviation, factor) }
  }
}

// Adds the derivatives of the choice within a nest, and the curvature of the nests' log-sums.
//
// A member's deviation is its row less the nest's mean row, with (mean utility - its utility) / L
// in the place of the dissimilarity L. The log of its share of the nest has the gradient deviation
// / L, and the second derivatives of the log-sum are the deviations' covariance / L.
inline fn Sample.add_within_nests(
  self,
  groups: [Group],
  factor: F64,
  point: [F64],
  kind: Information,
  edit scratch: Scratch,
  edit total: Derivatives,
) {
  for g, group in groups {
    nest = group.nest else continue
    place = @place_of(nest)
    inverse = 1.0 / @dissimilarity(nest, point)
    slope = scratch.slopes[g * point.size..(g + 1) * point.size]
    shares = scratch.within[group.start - groups[0].start..group.end - groups[0].start]
    var mean_utility = math.dot(slope[..@width], point[..@width])
    if not @offsets.is_empty() {
      mean_utility += math.dot(shares, @offsets[group.start..group.end])
    }

    chance = if kind is :expected { scratch.between[g] } else { F64(Int(group.has_chosen)) }
    bend = factor * inverse * (scratch.between[g] + chance * (inverse - 1.0))

    scratch.deviation.fill(0.0)
    for at in group.start..group.end {
      for k, value in @row(at) { scratch.deviation[k] = value - slope[k] }
      if place is some(own) {
        scratch.deviation[own] = (mean_utility - @utility(at, point)) * inverse
      }

      total.information.add_outer(scratch.deviation, bend * shares[at - group.start])
    }

    if not group.has_chosen { continue }

    // The chosen row is all zeros.
    for k in 0..@width { scratch.deviation[k] = -slope[k] }
    if place is some(own) { scratch.deviation[own] = mean_utility * inverse }
    add_scaled(edit total.gradient, scratch.deviation, factor * inverse)
    if kind is :expected { continue }

    own = place else continue
    for k, value in scratch.deviation {
      amount = factor * value * inverse * inverse
      total.information.add(own, k, amount * if k == own { 2.0 } else { 1.0 })
    }
  }
}
