// Scales a survey's factors to totals that are known, such as counted boardings.

part of choices

import ./numeric/factors

// The first of these that applies is given, with every record or name that's at fault.
pub type ExpansionError =
  // These records have a bad factor, or chose an unavailable or unlisted option.
  | rejected(List<Rejection>)
  // These names have a total that's negative, isn't finite or is given twice.
  | bad_totals(List<Text>)
  // These names were chosen with a positive factor, but have no total.
  | no_total(List<Text>)
  // These names have a positive total, but nobody chose them with a positive factor.
  | never_chosen(List<Text>)

pub ExpansionError is Shown {
  fn text(self) -> Text {
    match self {
      :rejected(all) => "{FitError.rejected(all)}"
      :bad_totals(names) =>
        "these options each need one total that's finite and not negative: {names.join(", ")}"
      :no_total(names) => "these options were chosen, but have no total: {names.join(", ")}"
      :never_chosen(names) =>
        "these options have a total, but nobody chose them: {names.join(", ")}"
    }
  }
}

// Multiplies the factors of all the records that chose a name by one number, so that they add up to
// that name's total.
pub fn expand(responses: [Response], totals: [(Text, F64)]) -> List<Response> fails ExpansionError {
  claim (fails :rejected(_)) == any response in responses { not response.can_expand() }
  claim if fails :rejected(all) {
    every index, response in responses {
      response.can_expand() == not any found in all { found.index == index }
    }
  }

  claim if succeeds {
    result.size == responses.size and every at, before in responses {
      identical(result[at], Response { ..before, factor: result[at].factor })
        and if before.factor == 0.0 { result[at].factor == 0.0 }
    }
  }

  rejected = expansion_rejections(responses)
  if not rejected.is_empty() { fail :rejected(rejected) }

  bad = bad_totals(totals)
  if not bad.is_empty() { fail :bad_totals(bad) }

  total_of = Map.of_pairs(totals)
  sum_of = sums_by_choice(responses)
  missing = sum_of.keys().filter(name => not total_of.has(name))
  if not missing.is_empty() { fail :no_total(missing) }

  unmet = total_of.keys().filter(name => total_of[name] > 0.0 and not sum_of.has(name))
  if not unmet.is_empty() { fail :never_chosen(unmet) }

  responses.map(response => {
    if response.factor == 0.0 { return response }

    name = response.chosen_name()
    Response { ..response, factor: sum_of[name].portion(response.factor, total_of[name]) }
  })
}

spec fn Response.can_expand(self) -> Bool {
  0 <= @record.chosen < @record.options.size
    and @record.options[@record.chosen].is_available
    and is_sound_factor(@factor)
}

// Attributes play no part in an expansion, so their flaws are left for a fit to find.
fn expansion_rejections(responses: [Response]) -> List<Rejection> {
  var rejected = List<Rejection>()
  for index, response in responses {
    if response.record.choice_flaw() is some(reason) {
      rejected.push(Rejection { index, reason })
    } else if is_bad_factor(response.factor) {
      rejected.push(Rejection { index, reason: :bad_factor })
    }
  }

  rejected
}

fn bad_totals(totals: [(Text, F64)]) -> List<Text> {
  var is_bad = Map<Text, Bool>()
  for (name, total) in totals { is_bad[name] = is_bad.has(name) or is_bad_factor(total) }
  is_bad.keys().filter(name => is_bad[name])
}

// Adds up the positive factors of each name that was chosen with one.
fn sums_by_choice(responses: [Response]) -> Map<Text, factors.Sum> {
  var chosen = Map<Text, List<F64>>()
  for response in responses {
    if response.factor > 0.0 {
      chosen.get_or_insert(response.chosen_name(), []).push(response.factor)
    }
  }

  Map.of_pairs(chosen.map((name, own) => (name, factors.Sum.of(own))))
}

fn Response.chosen_name(self) -> Str { @record.options[@record.chosen].name }
