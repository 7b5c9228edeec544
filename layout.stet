// How a design's names map to the columns and points that the numeric code uses.

part of choices

import ./numeric/likelihood { Sample }

// Each number in a point costs time in every record. A design may hold thousands of constants and
// dissimilarities, of which a record has only a few, so those are left out and looked up by name.
//
// So a point can be shorter than `Design.parameters`. An index `k` is always into a point, and only
// a layout says which parameter that is. Everywhere else, a parameter goes by its `Parameter`.
type Layout {
  // A point has every weight, and then the constants and the dissimilarities that aren't held.
  parameters: List<Parameter>,
  // The indexes of those that are estimated.
  free: List<Size>,
  // The point at which the search starts, in the caller's units.
  start: List<F64>,
  // A constant that's estimated has a column, and one that's held is an offset.
  width: Size,
  column_of: Map<Text, Size>,
  offset_of: Map<Text, F64>,
  // The nests that are held are numbered after the others.
  nest_of: Map<Text, Size>,
  held_nests: List<(Nest, F64)>,
}

fn Plan.layout(self) -> Layout fails ModelError {
  var parameters = @design.attributes.map(name => Parameter.weight(name))
  var column_of = Map<Text, Size>(), offset_of = Map<Text, F64>()
  for name in @design.constants {
    if @held.get(:constant(name)) is some(value) {
      offset_of[name] = value
    } else {
      column_of[name] = parameters.size
      parameters.push(:constant(name))
    }
  }

  width = parameters.size
  var nests = List<Nest>(), held_nests = List<(Nest, F64)>()
  for nest in @design.nests {
    if @held.get(:dissimilarity(nest.name)) is some(value) {
      held_nests.push((nest, value))
    } else {
      nests.push(nest)
      parameters.push(:dissimilarity(nest.name))
    }
  }

  Layout {
    free: List.filled_by(parameters.size, k => Size(k)).filter(k => not @holds(parameters[k])),
    start: parameters.map(parameter => @held.get(parameter) else parameter.neutral_value()),
    parameters,
    width,
    column_of,
    offset_of,
    nest_of: index_members(nests + held_nests.map(pair => pair.0)),
    held_nests,
  }
}

// Packs the available options of sound records, with a factor for each if they're a survey's.
fn Layout.sample(self, records: [read Record], factors: [F64]?) -> Sample {
  known = @held_nests.map(pair => pair.1)
  var sample = Sample.new(@width, @parameters.size - @width, known)
  var values = List<F64>(), nests = List<Size?>(), offsets = List<F64>()
  for at, record in records {
    values.clear()
    nests.clear()
    offsets.clear()
    for option in record.options {
      if not option.is_available { continue }
      @write_row(option, edit values)
      nests.push(@nest_of.get(option.name))
      if not @offset_of.is_empty() { offsets.push(@offset_of.get(option.name) else 0.0) }
    }

    chosen = record.options[..record.chosen].count(option => option.is_available)
    sample.add(values, nests, chosen, factors.map(all => all[at]) else 1.0, offsets)
  }

  sample
}

// Adds an option's value in each column to a list.
fn Layout.write_row(self, option: Option, edit values: List<F64>) {
  first = values.size
  values.extend(option.attributes)
  values.grow_to(first + @width, 0.0)
  if @column_of.get(option.name) is some(column) { values[first + column] = 1.0 }
}
