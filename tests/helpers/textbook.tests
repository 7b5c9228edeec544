// The nested logit formula as Train gives it (Discrete Choice Methods with Simulation, 4.2), with
// no care for speed or overflow. It reads a model's lists, and calls nothing of the package's.

import choices { Design, Model, ModelError, Option, Parameter, Record, Response }
import math

fn utility(model: Model, option: Option) -> F64 {
  var total = 0.0
  for at, value in option.attributes { total += model.weights[at].1 * value }
  for (name, constant) in model.constants {
    if name == option.name { total += constant }
  }

  total
}

pub fn shares(model: Model, menu: [Option]) -> List<F64> {
  terms = menu.map(option => {
    if not option.is_available { return 0.0 }
    (nest, lambda) = model.nests.first_where(pair => pair.0.members.has(option.name))
      else return utility(model, option).exp()

    rivals = menu.filter(other => other.is_available and nest.members.has(other.name))
    inside = rivals.sum(other => (utility(model, other) / lambda).exp())
    (utility(model, option) / lambda).exp() * inside.pow(lambda - 1.0)
  })

  terms.map(term => term / terms.sum())
}

pub fn log_likelihood(model: Model, records: [Record]) -> F64 {
  records.sum(record => shares(model, record.options)[record.chosen].ln())
}

pub fn counts(one: Response) -> Bool {
  one.factor > 0.0 and one.record.options.count(option => option.is_available) >= 2
}

// Each person's records that count. A record with no name, or the empty one, is a person by itself.
pub fn people_in(responses: [Response]) -> List<List<Response>> {
  counting = responses.filter(counts)
  counting.filter(is_named).group_by(one => one.respondent).values()
    + counting.filter(one => not is_named(one)).map(one => List.filled(1, one))
}

fn is_named(one: Response) -> Bool { one.respondent is some(name) and name != "" }

pub fn bears_on(record: Record, parameter: Parameter, design: Design) -> Bool {
  met = record.options.filter(option => option.is_available)
  match parameter {
    :weight(name) => {
      at = design.attributes.find(name) else panic("the design has this attribute")
      met.any(a => met.any(b => a.attributes[at] < b.attributes[at]))
    }
    :constant(name) => met.any(a => met.any(b => a.name == name and b.name != name))
    :dissimilarity(name) => design.nests.any(nest => {
      nest.name == name and met.count(option => nest.members.has(option.name)) >= 2
    })
  }
}

pub fn people_behind(parameter: Parameter, design: Design, responses: [Response]) -> Int {
  people_in(responses).count(own => own.any(one => bears_on(one.record, parameter, design)))
}

pub fn is_held(parameter: Parameter, design: Design) -> Bool {
  design.held.any(pair => pair.0 == parameter)
}

// The estimated weights and constants that the whole options bear on, but can't tell apart. It's
// exact, and needs attributes that are small whole numbers.
pub fn confounded_when_whole(design: Design, responses: [Response]) -> List<Parameter> {
  estimated =
    design.parameters().filter(one => one is not :dissimilarity(_) and not is_held(one, design))
  left = people_in(responses).flat_map(own => own).map(one => {
    options = one.record.options.filter(option => {
      option.is_available
        and estimated.all(parameter => not value_of(parameter, option, design).is_nan())
    })

    Record { ..one.record, options }
  })

  borne = estimated.filter(parameter => left.any(record => bears_on(record, parameter, design)))
  columns = borne.map(parameter => left.flat_map(record => record.options.map(option => {
    difference =
      value_of(parameter, option, design) - value_of(parameter, record.options[0], design)
    difference.to_int() else panic("it's a whole number")
  })))

  // A column is part of a combination that comes to zero just if the others can do without it.
  List
    .filled_by(borne.size, k => k)
    .filter(k => rank(columns[..k] + columns[k + 1..]) == rank(columns))
    .map(k => borne[k])
}

fn value_of(parameter: Parameter, option: Option, design: Design) -> F64 {
  :weight(name) = parameter else return F64(Int(parameter == :constant(option.name)))
  option.attributes[design.attributes.find(name) else panic("the design has this attribute")]
}

// Gaussian elimination, in whole numbers.
fn rank(take vectors: List<List<Int>>) -> Int {
  var count = 0
  while vectors.pop() is some(pivot) {
    at = pivot.find_where(value => value != 0) else continue
    count += 1
    for edit vector in vectors {
      rest = List.filled_by(pivot.size, k => vector[k] * pivot[at] - pivot[k] * vector[at])
      var divisor = 0
      for value in rest { divisor = divisor.gcd(value) }
      vector = if divisor == 0 { rest } else { rest.map(value => value / divisor) }
    }
  }

  count
}

// A survey's covariance by the README's formula, with derivatives by finite differences. Only the
// numbers at `moving` vary, and `model_at` makes a model of them all.
pub fn covariance(
  responses: [Response],
  point: [F64],
  moving: [Size],
  model_at: fn([F64]) -> Model fails ModelError,
) -> List<List<F64>> {
  people = people_in(responses)
  counting = people.flat_map(own => own)
  scores = people.map(own => moving.map(k => slope(own, point, k, model_at)))
  inverse = inverted(moving.map(i => moving.map(j => {
    below = slope(counting, nudged(point, i, -nudge), j, model_at)
    (below - slope(counting, nudged(point, i, nudge), j, model_at)) / (2.0 * nudge)
  })))

  count = F64(people.size)
  inverse.map(left => inverse.map(right => {
    count / (count - 1.0) * scores.sum(score => math.dot(left, score) * math.dot(score, right))
  }))
}

pub fn survey_sum(model: Model, responses: [Response]) -> F64 {
  responses.sum(one => one.factor * log_likelihood(model, [one.record]))
}

const nudge = 2e-5

fn nudged(point: [F64], k: Size, amount: F64) -> List<F64> {
  List.filled_by(point.size, at => point[at] + if at == k { amount } else { 0.0 })
}

pub fn slope(
  responses: [Response],
  point: [F64],
  k: Size,
  model_at: fn([F64]) -> Model fails ModelError,
) -> F64 {
  above = survey_sum(model_at(nudged(point, k, nudge)), responses)
  (above - survey_sum(model_at(nudged(point, k, -nudge)), responses)) / (2.0 * nudge)
}

// Gauss-Jordan elimination, for a positive definite matrix.
fn inverted(matrix: [List<F64>]) -> List<List<F64>> {
  size = matrix.size
  var rows = List.filled_by(size, i => matrix[i] + List.filled_by(size, j => F64(Int(i == j))))
  for i in 0..size {
    pivot = rows[i].map(value => value / rows[i][i])
    rows = List.filled_by(size, j => {
      if j == i {
        pivot
      } else {
        List.filled_by(2 * size, k => rows[j][k] - rows[j][i] * pivot[k])
      }
    })
  }

  rows.map(row => copy row[size..])
}
