// The nested logit formula as Train gives it (Discrete Choice Methods with Simulation, 4.2), with
// no care for speed or overflow. It reads a model's lists, and calls nothing of the package's.

import choices { Model, Option, Record }

fn utility(model: Model, option: Option) -> F64 {
  var total = 0.0
  for at, value in option.attributes { total += model.weights[at].1 * value }
  for (name, constant) in model.constants {
    if name == option.name { total += constant }
  }

  total
}

pub fn shares(model: Model, menu: [Option]) -> List<F64> {
  terms = menu.map(option => {
    if not option.is_available { return 0.0 }
    (nest, lambda) = model.nests.first_where(pair => pair.0.members.has(option.name))
      else return utility(model, option).exp()

    rivals = menu.filter(other => other.is_available and nest.members.has(other.name))
    inside = rivals.sum(other => (utility(model, other) / lambda).exp())
    (utility(model, option) / lambda).exp() * inside.pow(lambda - 1.0)
  })

  terms.map(term => term / terms.sum())
}

pub fn log_likelihood(model: Model, records: [Record]) -> F64 {
  records.sum(record => shares(model, record.options)[record.chosen].ln())
}
