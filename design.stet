// What to estimate.

part of choices

pub data Design {
  // The attributes' names, in the order of each option's values. Each gets a weight.
  attributes: List<Text>,
  // The names of the options that get a constant. Leave at least one option out, as the baseline.
  constants: List<Text> = [],
  // Each nest gets a dissimilarity. With no nests, the model is a multinomial logit.
  nests: List<Nest> = [],
  // Parameters that keep a given value, and aren't estimated.
  held: List<(Parameter, F64)> = [],
}

// Lists the weights, then the constants, and then the dissimilarities.
pub fn Design.parameters(self) -> List<Parameter> {
  @attributes.map(name => Parameter.weight(name))
    + @constants.map(name => Parameter.constant(name))
    + @nests.map(nest => Parameter.dissimilarity(nest.name))
}

fn Design.holds(self, parameter: Parameter) -> Bool { @held.any(pair => pair.0 == parameter) }

spec fn Design.can_hold(self) -> Bool {
  @held.all_distinct(pair => pair.0) and every pair in @held { @parameters().has(pair.0) }
}

fn Design.check(self) fails ModelError {
  claim if succeeds { @can_hold() }

  check_values(@held)
  _ = @model_at(@start())
}

// Returns the point at which all options are equally likely, but for the values that are held.
fn Design.start(self) -> List<F64> fails ModelError {
  parameters = @parameters()
  var point = parameters.map(parameter => if parameter is :dissimilarity(_) { 1.0 } else { 0.0 })
  index_of = Map.of_pairs(List.filled_by(parameters.size, at => (parameters[at], at)))
  for (parameter, value) in @held {
    at = index_of.get(parameter) else fail :unknown(parameter)
    point[at] = value
  }

  point
}

// Whether an attribute's weight is asked for, though no menu offers two values of it.
spec fn Design.is_hopeless(self, attribute: Size, records: [Record]) -> Bool {
  attribute < @attributes.size
    and (every pair in @held { pair.0 != :weight(@attributes[attribute]) })
    and every record in records { not record.contrasts(attribute) }
}

// Returns the attributes whose weights are asked for, though they never differ.
fn Design.never_differing(self, differs: pure fn(Size) -> Bool) -> List<Text> {
  claim every at in 0..@attributes.size {
    if not @holds(:weight(@attributes[at])) and not differs(at) { result.has(@attributes[at]) }
  }

  claim every name in result {
    any at in 0..@attributes.size {
      @attributes[at] == name and not @holds(:weight(name)) and not differs(at)
    }
  }

  var names = List<Text>()
  for at, name in @attributes {
    if not @holds(:weight(name)) and not differs(at) { names.push(name) }
  }

  names
}

// Whether an option is in a nest or has a held constant.
spec fn Design.relies_on(self, name: Text) -> Bool {
  (any nest in @nests { nest.members.has(name) })
    or (@constants.has(name) and any pair in @held { pair.0 == :constant(name) })
}

// Whether an option is in a nest or has a held constant, though no record lists it.
spec fn Design.is_stranger(self, name: Text, records: [Record]) -> Bool {
  @relies_on(name) and every record in records {
    every option in record.options { option.name != name }
  }
}

// Returns the members of nests, and then the other options with held constants, that no record
// lists, even as unavailable.
fn Design.never_listed(self, records: [read Record]) -> List<Text> {
  claim every name: Text {
    result.has(name) == (@relies_on(name) and every record in records { not record.lists(name) })
  }

  names = @relied_on()
  unseen = unlisted(Set.of(names), records)
  names.filter(name => unseen.has(name))
}

fn Design.relied_on(self) -> List<Text> {
  claim every name: Text { result.has(name) == @relies_on(name) }

  members = @nests.flat_map(nest => nest.members)
  (nested, held) = (Set.of(members), Map.of_pairs(@held))
  members + @constants.filter(name => held.has(:constant(name)) and not nested.has(name))
}

fn Design.width(self) -> Size { @attributes.size + @constants.size }

fn Design.model_at(self, point: [F64]) -> Model fails ModelError {
  Model.new(
    List.filled_by(@attributes.size, at => (@attributes[at], point[at])),
    List.filled_by(@constants.size, at => (@constants[at], point[@attributes.size + at])),
    List.filled_by(@nests.size, at => (@nests[at], point[@width() + at])),
  )
}
