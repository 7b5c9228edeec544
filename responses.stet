// A survey's records, which may each stand for many choices, and may share a respondent.

part of choices

// One record of a survey.
pub data Response {
  record: Record,
  // The expansion factor, which is how many choices the record stands for.
  factor: F64 = 1.0,
  // Records that name the same respondent are one person's. One with no name, or with the empty
  // one, is a person by itself.
  respondent: Text? = none,
}

// A file's blank cell gives the empty name, so that's the same as none.
fn Response.name(self) -> Str? {
  if @respondent is some(name) and not name.is_empty() { name } else { none }
}

// Returns the records with a positive factor. The rest are as if absent.
fn present_records(responses: [Response]) -> List<read Record> {
  proved require every response in responses { is_sound_amount(response.factor) }
  claim identical(result, responses.filter(one => one.factor != 0.0).map(one => one.record))

  var present = List<read Record>()
  for response in responses {
    if response.factor > 0.0 { present.push(response.record) }
  }

  present
}

// Returns the responses that count.
fn counting(responses: [Response]) -> List<read Response> {
  claim identical(result, responses.filter(response => response.counts()))

  var counted = List<read Response>()
  for response in responses {
    if response.counts() { counted.push(response) }
  }

  counted
}

fn Response.counts(self) -> Bool {
  @factor > 0.0 and @record.options.count(option => option.is_available) >= 2
}

// An amount is a number of choices: a response's or a segment's factor, or a known total.
spec fn is_sound_amount(amount: F64) -> Bool { amount.is_finite() and not amount < 0.0 }

fn is_bad_amount(amount: F64) -> Bool { not 0.0 <= amount <= F64.max_value() }

spec fn Response.is_sound(self, attribute_count: Int, gaps: Gaps) -> Bool {
  @record.is_sound(attribute_count, gaps) and is_sound_amount(@factor)
}

// Lists the records of a survey that can't be fitted, in order.
pub fn survey_rejections(
  responses: [Response],
  attribute_count: Size,
  gaps: Gaps = :reject,
) -> List<Rejection> {
  claim every index in 0..responses.size {
    responses[index].is_sound(attribute_count, gaps) or any found in result { found.index == index }
  }

  claim every found in result {
    0 <= found.index < responses.size
      and not responses[found.index].is_sound(attribute_count, gaps)
      and responses[found.index].has_first_flaw(found.reason, attribute_count, gaps)
  }

  claim every at in 1..result.size { result[at - 1].index < result[at].index }
  claim result == range_list(0, responses.size).filter_map(index => {
    responses[index].flaw(attribute_count, gaps).map(reason => Rejection { index, reason })
  })

  var rejected = List<Rejection>()
  for index, response in responses {
    if response.flaw(attribute_count, gaps) is some(reason) {
      rejected.push(Rejection { index, reason })
    }
  }

  rejected
}

// Whether a response has this flaw, and none that comes before it.
spec fn Response.has_first_flaw(self, flaw: Flaw, attribute_count: Int, gaps: Gaps) -> Bool {
  (flaw is :chose_unavailable) == @record.chose_unavailable()
    and if flaw is :bad_factor {
      @record.is_sound(attribute_count, gaps) and not is_sound_amount(@factor)
    } else {
      @record.has_flaw(flaw, attribute_count, gaps)
    }
}

fn Response.flaw(self, attribute_count: Size, gaps: Gaps) -> Flaw? {
  claim (result is none) == @is_sound(attribute_count, gaps)
  claim if result is some(flaw) { @has_first_flaw(flaw, attribute_count, gaps) }

  if @record.flaw(attribute_count, gaps) is some(flaw) { return flaw }
  if is_bad_amount(@factor) { :bad_factor } else { none }
}
