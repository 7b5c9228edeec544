// What to estimate.

part of choices

pub data Design {
  // The attributes' names, in the order of each option's values. Each gets a weight.
  attributes: List<Text>,
  // The names of the options that get a constant. Leave at least one option out, as the baseline.
  constants: List<Text> = [],
  // Each nest gets a dissimilarity. With no nests, the model is a multinomial logit.
  nests: List<Nest> = [],
  // Parameters that keep a given value, and aren't estimated.
  held: List<(Parameter, F64)> = [],
}

// Lists the weights, then the constants, and then the dissimilarities.
pub fn Design.parameters(self) -> List<Parameter> {
  @attributes.map(name => Parameter.weight(name))
    + @constants.map(name => Parameter.constant(name))
    + @nests.map(nest => Parameter.dissimilarity(nest.name))
}

spec fn Design.holds(self, parameter: Parameter) -> Bool {
  any pair in @held { pair.0 == parameter }
}

spec fn Design.can_hold(self) -> Bool {
  @held.all_distinct(pair => pair.0) and every pair in @held { @parameters().has(pair.0) }
}

fn Design.check(self) fails ModelError {
  claim if succeeds { @can_hold() }

  check_values(@held)
  parameters = @parameters()
  known = Set.of(parameters)
  for (parameter, _) in @held {
    if not known.has(parameter) { fail :unknown(parameter) }
  }

  // Any other mistake in a design is one in its models too, whatever their numbers.
  _ = @model_at(parameters.map(parameter => parameter.neutral_value()))
}

// Returns the value at which a parameter makes no difference to any share.
fn Parameter.neutral_value(self) -> F64 {
  if self is :dissimilarity(_) { 1.0 } else { 0.0 }
}

// Takes a value for each parameter, in the order of `parameters`.
fn Design.model_at(self, values: [F64]) -> Model fails ModelError {
  first_nest = @attributes.size + @constants.size
  Model.new(
    List.filled_by(@attributes.size, at => (@attributes[at], values[at])),
    List.filled_by(@constants.size, at => (@constants[at], values[@attributes.size + at])),
    List.filled_by(@nests.size, at => (@nests[at], values[first_nest + at])),
  )
}
