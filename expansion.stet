// Scales a survey's factors to totals that are known, such as counted boardings.

part of choices

import ./numeric/factors

// The first of these that applies is given, with every record or name that's at fault.
pub type ExpansionError =
  // These records have a bad factor, or chose an unavailable or unlisted option.
  | rejected(List<Rejection>)
  // These names have a total that's negative, isn't finite or is given twice.
  | bad_totals(List<Text>)
  // These names were chosen with a positive factor, but have no total.
  | no_total(List<Text>)
  // These names have a positive total, but nobody chose them with a positive factor.
  | never_chosen(List<Text>)

pub ExpansionError is Shown {
  fn text(self) -> Text {
    match self {
      :rejected(all) => "{FitError.rejected(all)}"
      :bad_totals(names) =>
        "these options each need one total that's finite and not negative: {names.join(", ")}"
      :no_total(names) => "these options were chosen, but have no total: {names.join(", ")}"
      :never_chosen(names) =>
        "these options have a total, but nobody chose them: {names.join(", ")}"
    }
  }
}

// Multiplies the factors of all the records that chose a name by one number, so that they add up to
// that name's total.
pub fn expand(responses: [Response], totals: [(Text, F64)]) -> List<Response> fails ExpansionError {
  claim (fails :rejected(_)) == any response in responses { not response.can_expand() }
  claim if fails :rejected(all) {
    every index, response in responses {
      response.can_expand() == not any found in all { found.index == index }
    }
  }

  claim if fails :rejected(all) {
    every found in all { 0 <= found.index < responses.size }
  }

  claim if fails :bad_totals(names) {
    not names.is_empty() and every name: Text { names.has(name) == has_bad_total(name, totals) }
  }

  claim if fails :no_total(names) {
    not names.is_empty()
      and every name: Text { names.has(name) == lacks_total(name, responses, totals) }
  }

  claim if fails :never_chosen(names) {
    not names.is_empty()
      and every name: Text { names.has(name) == lacks_choice(name, responses, totals) }
  }

  // Only a failure that comes earlier can take the place of one that applies.
  claim every name: Text {
    if has_bad_total(name, totals) {
      fails :rejected(_) | :bad_totals(_)
    } else if lacks_total(name, responses, totals) {
      fails :rejected(_) | :bad_totals(_) | :no_total(_)
    } else if lacks_choice(name, responses, totals) {
      fails
    } else {
      true
    }
  }

  claim if succeeds {
    result.size == responses.size and every at, before in responses {
      identical(result[at], Response { ..before, factor: result[at].factor })
        and if before.factor == 0.0 { result[at].factor == 0.0 }
    }
  }

  rejected = expansion_rejections(responses)
  if not rejected.is_empty() { fail :rejected(rejected) }

  bad = bad_totals(totals)
  if not bad.is_empty() { fail :bad_totals(bad) }

  total_of = Map.of_pairs(totals)
  sum_of = sums_by_choice(responses)
  missing = sum_of.keys().filter(name => not total_of.has(name))
  if not missing.is_empty() { fail :no_total(missing) }

  unmet = total_of.keys().filter(name => total_of[name] > 0.0 and not sum_of.has(name))
  if not unmet.is_empty() { fail :never_chosen(unmet) }

  responses.map(response => {
    if response.factor == 0.0 { return response }

    name = response.chosen_name()
    Response { ..response, factor: sum_of[name].portion(response.factor, total_of[name]) }
  })
}

spec fn Response.can_expand(self) -> Bool {
  0 <= @record.chosen < @record.options.size
    and @record.options[@record.chosen].is_available
    and is_sound_amount(@factor)
}

spec fn has_bad_total(name: Text, totals: [(Text, F64)]) -> Bool {
  any j in 0..totals.size {
    totals[j].0 == name
      and (not is_sound_amount(totals[j].1) or any i in 0..j { totals[i].0 == name })
  }
}

spec fn was_chosen(name: Text, responses: [Response]) -> Bool {
  any response in responses {
    response.factor > 0.0
      and response.can_expand()
      and response.record.options[response.record.chosen].name == name
  }
}

spec fn lacks_total(name: Text, responses: [Response], totals: [(Text, F64)]) -> Bool {
  was_chosen(name, responses) and every pair in totals { pair.0 != name }
}

spec fn lacks_choice(name: Text, responses: [Response], totals: [(Text, F64)]) -> Bool {
  not was_chosen(name, responses) and any pair in totals { pair.0 == name and pair.1 > 0.0 }
}

// Attributes play no part in an expansion, so their flaws are left for a fit to find.
fn expansion_rejections(responses: [Response]) -> List<Rejection> {
  var rejected = List<Rejection>()
  for index, response in responses {
    if response.record.choice_flaw() is some(reason) {
      rejected.push(Rejection { index, reason })
    } else if is_bad_amount(response.factor) {
      rejected.push(Rejection { index, reason: :bad_factor })
    }
  }

  rejected
}

fn bad_totals(totals: [(Text, F64)]) -> List<Text> {
  claim every name: Text { result.has(name) == has_bad_total(name, totals) }

  var is_bad = Map<Text, Bool>()
  for at, (name, total) in totals {
    invariant every other: Text {
      is_bad.has(other) == any i in 0..at { totals[i].0 == other }
    }

    invariant every other, bad in is_bad { bad == has_bad_total(other, totals[..at]) }

    is_bad[name] = is_bad.has(name) or is_bad_amount(total)
  }

  is_bad.keys().filter(name => is_bad[name])
}

// Adds up the positive factors of each name that was chosen with one.
fn sums_by_choice(responses: [Response]) -> Map<Text, factors.ScaledSum> {
  proved require every response in responses { response.can_expand() }
  claim every name: Text { result.has(name) == was_chosen(name, responses) }

  var chosen = Map<Text, List<F64>>()
  for at, response in responses {
    invariant every name: Text { chosen.has(name) == was_chosen(name, responses[..at]) }

    if response.factor > 0.0 {
      chosen.get_or_insert(response.chosen_name(), []).push(response.factor)
    }
  }

  var sums = Map<Text, factors.ScaledSum>()
  for name, own in chosen { sums[name] = factors.ScaledSum.of(own) }
  sums
}

fn Response.chosen_name(self) -> Str { @record.options[@record.chosen].name }
