// The choices that were observed, and the checks that they pass before they're fitted.

part of choices

// One observed choice. `chosen` is an index into `options`.
pub data Record { options: List<Option>, chosen: Int }

// A record that can't be fitted. Its index counts from 0.
pub data Rejection { index: Int, reason: Flaw }

// The number in `bad_attributes` is an option's index in the record. Only a survey's records have
// factors, and a bad one is negative or isn't finite.
pub type Flaw = chose_unavailable | chose_unlisted | bad_attributes(Int) | bad_factor

pub Rejection is Shown {
  fn text(self) -> Text {
    match @reason {
      :chose_unavailable => "record {@index} chose an unavailable option"
      :chose_unlisted => "record {@index} chose an option that it doesn't list"
      :bad_attributes(at) => "in record {@index}, {MenuError.bad_attributes(at)}"
      :bad_factor => "record {@index} needs a factor that's finite and not negative"
    }
  }
}

spec fn Record.chose_unavailable(self) -> Bool {
  0 <= @chosen < @options.size and not @options[@chosen].is_available
}

spec fn Record.is_sound(self, attribute_count: Int, gaps: Gaps) -> Bool {
  0 <= @chosen < @options.size
    and @options[@chosen].is_available
    and every option in @options { option.is_sound(attribute_count, gaps) }
}

spec fn Record.has_flaw(self, flaw: Flaw, attribute_count: Int, gaps: Gaps) -> Bool {
  match flaw {
    :chose_unavailable => @chose_unavailable()
    :chose_unlisted => @chosen < 0 or @chosen >= @options.size
    :bad_attributes(at) =>
      0 <= at < @options.size and not @options[at].is_sound(attribute_count, gaps)
    :bad_factor => false
  }
}

// Lists the records that can't be fitted, in order.
pub fn rejections(records: [Record], attribute_count: Size) -> List<Rejection> {
  claim every index in 0..records.size {
    records[index].is_sound(attribute_count, :reject)
      or any found in result { found.index == index }
  }

  claim every found in result {
    0 <= found.index < records.size
      and not records[found.index].is_sound(attribute_count, :reject)
      and records[found.index].has_flaw(found.reason, attribute_count, :reject)
      and (found.reason is :chose_unavailable) == records[found.index].chose_unavailable()
  }

  claim every at in 1..result.size { result[at - 1].index < result[at].index }

  var rejected = List<Rejection>()
  for index, record in records {
    if record.flaw(attribute_count) is some(reason) { rejected.push(Rejection { index, reason }) }
  }

  rejected
}

fn Record.flaw(self, attribute_count: Size, gaps: Gaps = :reject) -> Flaw? {
  claim (result is none) == @is_sound(attribute_count, gaps)
  claim (result is some(:chose_unavailable)) == @chose_unavailable()
  claim if result is some(flaw) { @has_flaw(flaw, attribute_count, gaps) }

  if @choice_flaw() is some(flaw) { return flaw }
  :bad_attributes(try @options.find_where(option => option.is_malformed(attribute_count, gaps)))
}

fn Record.choice_flaw(self) -> Flaw? {
  chosen = @options.get(@chosen) else return :chose_unlisted
  if chosen.is_available { none } else { :chose_unavailable }
}

// Whether two options that are available together are given different values of an attribute.
spec fn Record.contrasts(self, attribute: Size) -> Bool {
  any a in @options {
    any b in @options {
      a.is_available
        and b.is_available
        and a.attributes.get(attribute) is some(x)
        and b.attributes.get(attribute) is some(y)
        and x < y
    }
  }
}

// Whether an attribute differs among the available options of a sound record. A gap differs from
// nothing, since a difference that only filling made would give a weight that rests on no answer.
fn Record.differs_in(self, attribute: Size) -> Bool {
  claim result == @contrasts(attribute)

  first = @options.first_where(option => option.gives(attribute)) else return false
  value = first.attributes[attribute]
  @options.any(option => option.gives(attribute) and option.attributes[attribute] != value)
}

fn Option.gives(self, attribute: Size) -> Bool {
  @is_available and not @attributes[attribute].is_nan()
}

spec fn Record.lists(self, name: Str) -> Bool {
  any option in @options { option.name == name }
}

// Returns those of the names that no record lists. It reads the records once, however many names
// there are.
fn unlisted(take names: Set<Text>, records: [read Record]) -> Set<Text> {
  claim every name: Text {
    result.has(name)
      == ((old names).has(name) and every record in records { not record.lists(name) })
  }

  for record in records {
    if names.is_empty() { break }
    for option in record.options { names.swap_remove(option.name) }
  }

  names
}
