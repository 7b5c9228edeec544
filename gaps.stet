// Fills the gaps in a survey's attributes with the means of the values that were given.

part of choices

import ./numeric/mean

// One attribute of the options of one name, such as the bus's fare.
pub data Field { option: Text, attribute: Text }

pub Field is Shown {
  fn text(self) -> Text { "the {@attribute} of {@option}" }
}

// An available option's attributes, with the factor of its record.
data Offer { attributes: [F64], factor: F64 }

// Returns the value for each field that has a gap in these records, in the order of the first gaps.
fn fillings(attributes: [Text], counted: [read Response]) -> Map<Field, F64> fails FitError {
  var filled = Map<Field, F64>()
  places = find_gaps(counted)
  if places.is_empty() { return filled }

  offers = offers_by_name(counted)
  var unfillable = Set<Field>()
  for (name, at) in places {
    field = Field { option: name, attribute: attributes[at] }
    given = offers[name]
      .filter(offer => not offer.attributes[at].is_nan())
      .map(offer => (offer.attributes[at], offer.factor))
    if given.is_empty() { unfillable.add(field) } else { filled[field] = mean.weighted(given) }
  }

  if not unfillable.is_empty() { fail :unfillable(unfillable.keys()) }
  filled
}

// Returns the option's name and the attribute's index for each gap.
fn find_gaps(responses: [read Response]) -> Set<(Text, Size)> {
  var places = Set<(Text, Size)>()
  for response in responses {
    for option in response.record.options {
      if not option.is_available { continue }
      for at, value in option.attributes {
        if value.is_nan() { places.add((option.name, at)) }
      }
    }
  }

  places
}

fn offers_by_name(responses: [read Response]) -> Map<Text, List<Offer>> {
  var offers = Map<Text, List<Offer>>()
  for response in responses {
    for option in response.record.options {
      if not option.is_available { continue }
      offer = Offer { attributes: option.attributes, factor: response.factor }
      offers.get_or_insert(option.name, []).push(offer)
    }
  }

  offers
}

fn Record.filled_with(self, filled: Map<Field, F64>, attributes: [Text]) -> Record {
  Record { ..self, options: @options.map(option => option.filled_with(filled, attributes)) }
}

fn Option.filled_with(self, filled: Map<Field, F64>, attributes: [Text]) -> Option {
  if not @is_available { return self }

  values = List.filled_by(@attributes.size, at => {
    if not @attributes[at].is_nan() { return @attributes[at] }
    filled[Field { option: @name, attribute: attributes[at] }]
  })

  Option { ..self, attributes: values }
}
