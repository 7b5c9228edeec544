// A design as a fit uses it, and the checks that it passes against the records.

part of choices

// A design, with what it holds indexed by parameter. A fit makes one for all its steps.
type Plan { design: read Design, held: Map<Parameter, F64> }
  claim every parameter: Parameter { @held.has(parameter) == @design.holds(parameter) }
  claim if @design.held.all_distinct(pair => pair.0) {
    every (parameter, value) in @design.held { identical(@held.get(parameter), value) }
  }

fn Plan.of(design: Design) -> Plan { Plan { design, held: Map.of_pairs(design.held) } }

fn Plan.holds(self, parameter: Parameter) -> Bool {
  claim result == @design.holds(parameter)

  @held.has(parameter)
}

// The checks that both fits make of a design, given sound records. Only those that are `present`
// can make an attribute differ, but any can list an option.
fn Plan.check_against(self, records: [read Record], present: [read Record])
    fails FitError | ModelError {
  attributes = @never_differing(present)
  if not attributes.is_empty() { fail FitError.never_differs(attributes) }

  @design.check()
  options = @never_listed(records)
  if not options.is_empty() { fail FitError.never_listed(options) }
}

// Whether an attribute's weight is asked for, though no menu offers two values of it.
spec fn Design.never_differs(self, attribute: Size, records: [read Record]) -> Bool {
  attribute < @attributes.size
    and not @holds(:weight(@attributes[attribute]))
    and every record in records { not record.contrasts(attribute) }
}

// Returns the attributes whose weights are asked for, though they never differ.
fn Plan.never_differing(self, records: [read Record]) -> List<Text> {
  claim every at, name in @design.attributes {
    if @design.never_differs(at, records) { result.has(name) }
  }

  claim every name in result {
    any at in 0..@design.attributes.size {
      @design.attributes[at] == name and @design.never_differs(at, records)
    }
  }

  var names = List<Text>()
  for at, name in @design.attributes {
    if @holds(:weight(name)) { continue }
    if not records.any(record => record.differs_in(at)) { names.push(name) }
  }

  names
}

// Whether an option is in a nest or has a held constant.
spec fn Design.relies_on(self, name: Text) -> Bool {
  (any nest in @nests { nest.members.has(name) })
    or (@constants.has(name) and any pair in @held { pair.0 == :constant(name) })
}

// Whether an option is in a nest or has a held constant, though no record lists it.
spec fn Design.is_never_listed(self, name: Text, records: [read Record]) -> Bool {
  @relies_on(name) and every record in records { not record.lists(name) }
}

// Returns the members of nests, and then the other options with held constants, that no record
// lists, even as unavailable.
fn Plan.never_listed(self, records: [read Record]) -> List<Text> {
  claim every name: Text { result.has(name) == @design.is_never_listed(name, records) }

  names = @relied_on()
  unseen = unlisted(Set.of(names), records)
  names.filter(name => unseen.has(name))
}

fn Plan.relied_on(self) -> List<Text> {
  claim every name: Text { result.has(name) == @design.relies_on(name) }

  members = @design.nests.flat_map(nest => nest.members)
  nested = Set.of(members)
  members + @design.constants.filter(name => @holds(:constant(name)) and not nested.has(name))
}
