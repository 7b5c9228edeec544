// Who a survey's people are, and which of its parameters rest on more than one of them.

part of choices

// Returns the number of each response's person, and how many people there are.
fn number_people(responses: [read Response]) -> (List<Size>, Size) {
  var number_of = Map<Text, Size>(), person_of = List<Size>(), count: Size = 0
  for response in responses {
    person = if response.name() is some(name) {
      number_of.get_or_insert(name, count)
    } else {
      count
    }

    person_of.push(person)
    if person == count { count += 1 }
  }

  (person_of, count)
}

// Whether a record has anything to say about a parameter.
spec fn Record.bears_on(self, parameter: Parameter, design: Design) -> Bool {
  match parameter {
    :weight(name) => any at in 0..design.attributes.size {
      design.attributes[at] == name and @contrasts(at)
    }
    :constant(name) => (any own in @options { own.is_available and own.name == name })
      and any other in @options { other.is_available and other.name != name }
    :dissimilarity(name) => any nest in design.nests {
      nest.name == name
        and @options.count(option => option.is_available and nest.members.has(option.name)) >= 2
    }
  }
}

// Whether two responses are by the same person, given that they aren't the same response.
spec fn Response.has_person_of(self, other: Response) -> Bool {
  @respondent is some(name) and name != "" and other.respondent == name
}

// Whether two of the responses that bear on a parameter are different people's.
spec fn Parameter.rests_on_several(self, design: Design, counted: [read Response]) -> Bool {
  any j in 0..counted.size {
    any i in 0..j {
      counted[i].record.bears_on(self, design)
        and counted[j].record.bears_on(self, design)
        and not counted[i].has_person_of(counted[j])
    }
  }
}

// Whether each parameter that has a standard error rests on several people.
spec fn Fit.errors_rest_on_several(self, design: Design, counted: [read Response]) -> Bool {
  every parameter, found in @estimates {
    found.standard_error is none or parameter.rests_on_several(design, counted)
  }
}

// Returns the estimated parameters that only one person's responses bear on. That person's gradient
// is about zero at the peak, so the formula for a survey's errors would make them look certain.
fn Plan.lone_parameters(self, counted: [read Response]) -> Set<Parameter> {
  claim every parameter in @design.parameters() {
    @design.holds(parameter)
      or result.has(parameter)
      or parameter.rests_on_several(@design, counted)
  }

  var lone = Set<Parameter>()
  for parameter in @design.parameters() {
    if not @holds(parameter) and @design.is_lone(parameter, counted) { lone.add(parameter) }
  }

  lone
}

// Whether the responses that bear on one of a design's parameters are all one person's.
fn Design.is_lone(self, parameter: Parameter, counted: [read Response]) -> Bool {
  claim result or parameter.rests_on_several(self, counted)

  match parameter {
    :weight(name) => {
      attribute = @attributes.find(name) else panic("the design has this attribute")
      are_one_persons(counted, record => record.differs_in(attribute))
    }
    :constant(name) => are_one_persons(counted, record => record.offers_beside_another(name))
    :dissimilarity(name) => {
      nest = @nests.first_where(one => one.name == name) else panic("the design has this nest")
      members = Set.of(nest.members)
      are_one_persons(counted, record => record.offers_two_of(members))
    }
  }
}

// Whether the responses whose records pass a test are all by one person.
fn are_one_persons(responses: [read Response], passes: pure fn(Record) -> Bool) -> Bool {
  claim result or any j in 0..responses.size {
    any i in 0..j {
      passes(responses[i].record)
        and passes(responses[j].record)
        and not responses[i].has_person_of(responses[j])
    }
  }

  first = responses.find_where(response => passes(response.record)) else return true
  name = responses[first].name()
  responses[first + 1..].all(other => {
    (name is not none and other.name() == name) or not passes(other.record)
  })
}

// Whether an option of this name is available beside one of another.
fn Record.offers_beside_another(self, name: Str) -> Bool {
  @options.any(option => option.is_available and option.name == name)
    and @options.any(option => option.is_available and option.name != name)
}

fn Record.offers_two_of(self, names: Set<Text>) -> Bool {
  @options.count(option => option.is_available and names.has(option.name)) >= 2
}
