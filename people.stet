// Which of a survey's parameters rest on more than one person.

part of choices

// Whether a record has anything to say about a parameter.
spec fn Record.bears_on(self, parameter: Parameter, design: Design) -> Bool {
  match parameter {
    :weight(name) => any at in 0..design.attributes.size {
      design.attributes[at] == name and @contrasts(at)
    }
    :constant(name) => (any own in @options { own.is_available and own.name == name })
      and any other in @options { other.is_available and other.name != name }
    :dissimilarity(name) => any nest in design.nests {
      nest.name == name
        and @options.count(option => option.is_available and nest.members.has(option.name)) >= 2
    }
  }
}

// Whether two responses are by the same person, given that they aren't the same response.
spec fn Response.has_person_of(self, other: Response) -> Bool {
  @respondent is some(name) and name != "" and other.respondent == name
}

// Whether two of the responses that bear on a parameter are different people's.
spec fn Parameter.rests_on_several(self, design: Design, counted: [read Response]) -> Bool {
  any j in 0..counted.size {
    any i in 0..j {
      counted[i].record.bears_on(self, design)
        and counted[j].record.bears_on(self, design)
        and not counted[i].has_person_of(counted[j])
    }
  }
}
