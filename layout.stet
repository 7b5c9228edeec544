// How a design's names map to the columns and points that the numeric code uses.

part of choices

import ./numeric/likelihood { Sample }

// Each number in a point costs time in every record. A design may hold thousands of constants and
// dissimilarities, of which a record has only a few, so those are left out and looked up by name.
//
// So a point can be shorter than `Design.parameters`. An index `k` is always into a point, and only
// a layout says which parameter that is. Everywhere else, a parameter goes by its `Parameter`.
type Layout {
  // A point has every weight, and then the constants and the dissimilarities that aren't held.
  parameters: List<Parameter>,
  // The indexes of those that are estimated.
  free: List<Size>,
  // The point at which the search starts, in the caller's units.
  start: List<F64>,
  // A constant that's estimated has a column, and one that's held is an offset.
  width: Size,
  column_of: Map<Text, Size>,
  offset_of: Map<Text, F64>,
  // The nests that are held are numbered after the others.
  nest_of: Map<Text, Size>,
  held_nests: List<(Nest, F64)>,
}

fn Plan.layout(self) -> Layout fails ModelError {
  var parameters = @design.attributes.map(name => Parameter.weight(name))
  var column_of = Map<Text, Size>(), offset_of = Map<Text, F64>()
  for name in @design.constants {
    if @held.get(:constant(name)) is some(value) {
      offset_of[name] = value
    } else {
      column_of[name] = parameters.size
      parameters.push(:constant(name))
    }
  }

  width = parameters.size
  var nests = List<Nest>(), held_nests = List<(Nest, F64)>()
  for nest in @design.nests {
    if @held.get(:dissimilarity(nest.name)) is some(value) {
      held_nests.push((nest, value))
    } else {
      nests.push(nest)
      parameters.push(:dissimilarity(nest.name))
    }
  }

  Layout {
    free: List.filled_by(parameters.size, k => Size(k)).filter(k => not @holds(parameters[k])),
    start: parameters.map(parameter => @held.get(parameter) else parameter.neutral_value()),
    parameters,
    width,
    column_of,
    offset_of,
    nest_of: index_members(nests + held_nests.map(pair => pair.0)),
    held_nests,
  }
}

// Returns the same columns, with no offsets or nests.
fn Layout.columns_only(self) -> Layout {
  Layout {
    parameters: @parameters[..@width],
    free: @free.filter(k => k < @width),
    start: @start[..@width],
    width: @width,
    column_of: @column_of,
    offset_of: Map(),
    nest_of: Map(),
    held_nests: [],
  }
}

// Packs sound records into a sample, one at a time.
type Packer {
  layout: read Layout,
  sample: Sample,
  // These are working space that's reused from record to record.
  values: List<F64> = [],
  nests: List<Size?> = [],
  offsets: List<F64> = [],
}

fn Packer.new(layout: Layout) -> Packer {
  known = layout.held_nests.map(pair => pair.1)
  Packer { layout, sample: Sample.new(layout.width, layout.parameters.size - layout.width, known) }
}

fn Packer.add(edit self, record: Record, factor: F64 = 1.0) { @add_only(record, _ => true, factor) }

// Adds a menu of just those of a record's available options that pass a test, if any do.
fn Packer.add_only(edit self, record: Record, passes: pure fn(Option) -> Bool, factor: F64 = 1.0) {
  @values.clear()
  @nests.clear()
  @offsets.clear()

  // A sample measures options from the chosen one. If that's left out, the first stands in for it.
  var chosen: Size = 0
  for at, option in record.options {
    if not option.is_available or not passes(option) { continue }
    if at == record.chosen { chosen = @nests.size }
    @write_row(option)
  }

  if not @nests.is_empty() { @sample.add(@values, @nests, chosen, factor, @offsets) }
}

fn Packer.write_row(edit self, option: Option) {
  first = @values.size
  @values.extend(option.attributes)
  @values.grow_to(first + @layout.width, 0.0)
  if @layout.column_of.get(option.name) is some(column) { @values[first + column] = 1.0 }
  @nests.push(@layout.nest_of.get(option.name))
  if not @layout.offset_of.is_empty() { @offsets.push(@layout.offset_of.get(option.name) else 0.0) }
}
