// Fills the gaps in a survey's attributes with the means of the values that were given.

part of choices

import ./numeric/mean

// What to do with a gap, which is a NaN attribute of an available option. Only a survey's fit can
// fill them.
pub type Gaps = reject | fill

// One attribute of the options of one name, such as the bus's fare.
pub data Field { option: Text, attribute: Text }

pub Field is Shown {
  fn text(self) -> Text { "the {@attribute} of {@option}" }
}

// An available option of a record that counts, with that record's factor.
data CountedOption { name: Str, attributes: [F64], factor: F64 }

// Whether it was made from this option of this record.
spec fn CountedOption.is_from(self, response: Response, option: Option) -> Bool {
  option.is_available
    and @name == option.name
    and identical(@attributes, option.attributes)
    and identical(@factor, response.factor)
}

fn counted_options(responses: [read Response]) -> List<CountedOption> {
  claim every one in result {
    any response in responses {
      any option in response.record.options { one.is_from(response, option) }
    }
  }

  claim every response in responses {
    every option in response.record.options {
      not option.is_available or any one in result { one.is_from(response, option) }
    }
  }

  var options = List<CountedOption>()
  for response in responses {
    for option in response.record.options {
      if not option.is_available { continue }
      options.push(CountedOption {
        name: option.name,
        attributes: option.attributes,
        factor: response.factor,
      })
    }
  }

  options
}

// Whether an option of this name has a value of an attribute that passes a test.
spec fn has_value(options: [CountedOption], name: Str, at: Int, passes: fn(F64) -> Bool) -> Bool {
  any option in options {
    option.name == name and option.attributes.get(at) is some(x) and passes(x)
  }
}

spec fn has_gap(options: [CountedOption], name: Str, at: Int) -> Bool {
  has_value(options, name, at, x => x.is_nan())
}

spec fn is_unfillable(options: [CountedOption], name: Str, at: Int) -> Bool {
  has_gap(options, name, at) and not has_value(options, name, at, x => not x.is_nan())
}

// Whether a field has a gap, and a value lies between two that were given for it.
spec fn Field.can_take(self, value: F64, attributes: [Text], options: [CountedOption]) -> Bool {
  any at in 0..attributes.size {
    attributes[at] == @attribute
      and has_gap(options, @option, at)
      and has_value(options, @option, at, x => x <= value)
      and has_value(options, @option, at, x => x >= value)
  }
}

spec fn Field.lacks_values(self, attributes: [Text], options: [CountedOption]) -> Bool {
  any at in 0..attributes.size {
    attributes[at] == @attribute and is_unfillable(options, @option, at)
  }
}

// Returns the value for each field that has a gap, in the order of the first gaps.
fn fillings(attributes: [Text], options: [CountedOption]) -> Map<Field, F64> fails FitError {
  claim if fails reason { reason is :unfillable(_) }
  claim every field: Field {
    if field.lacks_values(attributes, options) { fails }
  }

  claim if fails :unfillable(fields) {
    not fields.is_empty()
      and every field: Field { fields.has(field) == field.lacks_values(attributes, options) }
  }

  claim if succeeds {
    every field, value in result { field.can_take(value, attributes, options) }
  }

  spec are_whole = every option in options {
    every x in option.attributes { not x.is_nan() }
  }

  claim if are_whole { succeeds and identical(result, Map<Field, F64>()) }

  places = find_gaps(options)
  if places.is_empty() { return Map() }

  by_name = options.group_by(option => option.name)
  var filled = Map<Field, F64>(), unfillable = Set<Field>()
  for done, (name, at) in places {
    invariant every field, value in filled { field.can_take(value, attributes, options) }
    invariant every field in unfillable { field.lacks_values(attributes, options) }
    invariant every place in places[..done] {
      place.1 < attributes.size
        and if is_unfillable(options, place.0, place.1) {
          unfillable.has(Field { option: place.0, attribute: attributes[place.1] })
        }
    }

    field = Field { option: name, attribute: attributes[at] }
    given = given_values(by_name[name], at)
    prove given.is_empty() == is_unfillable(options, name, at)
    if given.is_empty() { unfillable.add(field) } else { filled[field] = mean.weighted(given) }
  }

  if not unfillable.is_empty() { fail :unfillable(unfillable.keys()) }
  filled
}

// Returns each option name and attribute index that has a gap.
fn find_gaps(options: [CountedOption]) -> List<(Text, Size)> {
  claim every place: (Text, Size) { result.has(place) == has_gap(options, place.0, place.1) }

  var places = Set<(Text, Size)>()
  for done, option in options {
    for at, value in option.attributes {
      invariant every place: (Text, Size) {
        places.has(place)
          == (has_gap(options[..done], place.0, place.1)
            or (place.0 == option.name and place.1 < at and option.attributes[place.1].is_nan()))
      }

      if value.is_nan() { places.add((option.name, at)) }
    }
  }

  places.keys()
}

// Returns each value that's given for an attribute, with its factor.
fn given_values(options: [CountedOption], at: Size) -> List<(F64, F64)> {
  options
    .filter(option => not option.attributes[at].is_nan())
    .map(option => (option.attributes[at], option.factor))
}

// Whether an option is the same as another, but for the other's gaps.
spec fn Option.keeps_all_given_in(self, before: Option) -> Bool {
  @name == before.name
    and @is_available == before.is_available
    and @attributes.size == before.attributes.size
    and every at, x in before.attributes {
      identical(@attributes[at], x) or (before.is_available and x.is_nan())
    }
}

fn Record.has_gap(self) -> Bool {
  @options.any(option => option.is_available and option.attributes.any(x => x.is_nan()))
}

fn Record.filled_with(self, filled: Map<Field, F64>, attributes: [Text]) -> Record {
  claim result.chosen == @chosen and result.options.size == @options.size
  claim every at, option in @options { result.options[at].keeps_all_given_in(option) }

  Record { ..self, options: @options.map(option => option.filled_with(filled, attributes)) }
}

fn Option.filled_with(self, filled: Map<Field, F64>, attributes: [Text]) -> Option {
  if not @is_available { return self }

  values = List.filled_by(@attributes.size, at => {
    if not @attributes[at].is_nan() { return @attributes[at] }
    filled[Field { option: @name, attribute: attributes[at] }]
  })

  Option { ..self, attributes: values }
}

// Returns the estimated weights and constants that the whole options bear on, but can't tell apart.
// An option is whole unless it has a gap in an attribute whose weight is estimated. Factors are
// left out, since they can't make parameters confounded, but could make them look so.
fn Layout.confounded_when_whole(self, counted: [read Response]) -> List<Parameter> {
  layout = @columns_only()
  weights = layout.free.filter(k => @parameters[k] is :weight(_))
  var packer = Packer.new(layout)
  for response in counted {
    packer.add_only(response.record, option => weights.all(k => option.gives(k)))
  }

  search.confounded_among(edit packer.sample, layout.free).map(k => @parameters[k])
}
