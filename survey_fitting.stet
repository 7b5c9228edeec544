// Fits a design to a survey, whose records have expansion factors and respondents.

part of choices

import ./numeric/factors

// Maximizes the sum of each factor times the log of its choice's probability. The standard errors
// take people as independent, and not records. There are none unless the people outnumber the
// parameters that are estimated, and none for a parameter that rests on one person. They take any
// gaps that are filled as known.
pub fn fit_survey(design: Design, responses: [Response], gaps: Gaps = :reject) -> Fit
    fails FitError | ModelError {
  spec records = responses.map(response => response.record)
  spec present = responses.filter(one => one.factor != 0.0).map(one => one.record)
  spec are_sound = every response in responses { response.is_sound(design.attributes.size, gaps) }
  spec are_absent = every response in responses { response.factor == 0.0 }
  claim (fails FitError.rejected(_)) == not are_sound
  claim if fails FitError.rejected(all) {
    all == survey_rejections(responses, design.attributes.size, gaps)
  }

  claim (fails FitError.no_records) == (are_sound and are_absent)
  claim every at in 0..design.attributes.size {
    if are_sound and not are_absent and design.never_differs(at, present) {
      (fails FitError.never_differs(names) and names.has(design.attributes[at]))
        or (gaps is :fill and fails FitError.unfillable(_))
    }
  }

  claim if fails FitError.never_differs(names) {
    not names.is_empty() and every name in names {
      any at in 0..design.attributes.size {
        design.attributes[at] == name and design.never_differs(at, present)
      }
    }
  }

  claim if fails FitError.never_listed(names) {
    not names.is_empty()
      and every name: Text { names.has(name) == design.is_never_listed(name, records) }
  }

  // Only a failure that comes earlier can take the place of `never_listed`.
  claim every name: Text {
    if design.is_never_listed(name, records) {
      (fails FitError.never_listed(_))
        or (fails FitError.no_records)
        or (fails FitError.rejected(_))
        or (gaps is :fill and fails FitError.unfillable(_))
        or (fails FitError.never_differs(_))
        or (fails ModelError(_))
    }
  }

  claim if succeeds { result.keeps(design.held) }
  claim if succeeds { result.model.follows(design) }

  // One person's answers can't show how much people differ.
  claim if succeeds { result.errors_rest_on_several(design, counting(responses)) }

  spec options = counted_options(counting(responses))
  claim if succeeds and gaps is :reject { result.filled.is_empty() }
  claim if succeeds and gaps is :fill {
    identical(result.filled, fillings(design.attributes, options))
  }

  claim if succeeds {
    every field, value in result.filled { field.can_take(value, design.attributes, options) }
  }

  claim every field: Field {
    if gaps is :fill
        and are_sound
        and not are_absent
        and field.lacks_values(design.attributes, options) {
      fails FitError.unfillable(_)
    }
  }

  claim if fails FitError.unfillable(fields) {
    gaps is :fill and not fields.is_empty() and every field: Field {
      fields.has(field) == field.lacks_values(design.attributes, options)
    }
  }

  // A record that doesn't count has no effect on a fit, since that follows from the others alone.
  claim if succeeds {
    identical(result, estimate_survey(Plan.of(design), counting(responses), result.filled))
  }

  rejected = survey_rejections(responses, design.attributes.size, gaps)
  if not rejected.is_empty() { fail FitError.rejected(rejected) }
  if responses.all(response => response.factor == 0.0) { fail FitError.no_records }

  counted = counting(responses)
  filled = if gaps is :fill { fillings(design.attributes, counted_options(counted)) } else { Map() }
  plan = Plan.of(design)
  plan.check_against(responses.map(one => one.record), present: present_records(responses))
  estimate_survey(plan, counted, filled)
}

fn estimate_survey(plan: Plan, counted: [read Response], take filled: Map<Field, F64>) -> Fit
    fails FitError | ModelError {
  claim if fails FitError(reason) { reason.is_numeric() }
  claim if succeeds and plan.design.can_hold() { result.keeps(plan.design.held) }
  claim if succeeds { result.model.follows(plan.design) }
  claim if succeeds { identical(result.filled, filled) }
  claim if succeeds { result.errors_rest_on_several(plan.design, counted) }

  layout = plan.layout()
  confounded = if filled.is_empty() { [] } else { layout.confounded_when_whole(counted) }

  (person_of, person_count) = number_people(counted)
  scaled = scaled_factors(counted, person_count)
  var sample = layout.survey_sample(counted, scaled, filled, plan.design.attributes)
  (peak, units) = find_survey_peak(layout, edit sample, confounded)

  reported = peak.for_survey(sample, person_of, person_count) else fail FitError.not_converged
  Fit { ..Fit.from_peak(reported, units, layout, plan, plan.lone_parameters(counted)), filled }
}

// The search's path depends a little on the factors' total. Splitting a record changes the number
// of records, so they're made to total the number of people.
fn scaled_factors(counted: [read Response], person_count: Size) -> List<F64> {
  mean = F64(person_count) / F64(counted.size)
  factors.averaging_one(counted.map(response => response.factor)).map(one => one * mean)
}

// Packs each record with its scaled factor, and with its gaps filled.
fn Layout.survey_sample(
  self,
  counted: [read Response],
  scaled: [F64],
  filled: Map<Field, F64>,
  attributes: [Text],
) -> Sample {
  var packer = Packer.new(self)
  for at, Response { record, .. } in counted {
    complete = if record.has_gap() { record.filled_with(filled, attributes) } else { record }
    packer.add(complete, scaled[at])
  }

  packer.sample
}

type SearchOutcome = found(search.Peak, List<F64>) | failed(FitError)

// Returns what `find_peak` does, unless the whole options can't tell some parameters apart.
fn find_survey_peak(
  layout: Layout,
  edit sample: Sample,
  confounded_when_whole: [Parameter],
) -> (search.Peak, List<F64>) fails FitError {
  claim if fails reason { reason.is_numeric() }

  outcome = {
    (peak, units) = find_peak(layout, edit sample, search.maximize_survey)
    SearchOutcome.found(peak, units)
  } catch reason {
    :failed(reason)
  }

  match take outcome {
    // These are wrong even with every gap filled, so they have to be mended first.
    :failed(reason) if reason is :no_effect(_) | :confounded(_) => fail reason
    // Any peak or other failure would rest on the filled values alone, and so would mislead.
    _ if not confounded_when_whole.is_empty() => fail :confounded(confounded_when_whole)
    :failed(reason) => fail reason
    :found(peak, units) => (peak, units)
  }
}

// Wherever it's put, a record with a factor of 0 changes nothing in a fit that succeeds.
pub proof fn factor_of_zero_changes_no_fit(
  design: Design,
  responses: [Response],
  longer: [Response],
  at: Size,
  gaps: Gaps,
) {
  require at < longer.size, longer[at].factor == 0.0
  require identical(responses, longer[..at] + longer[at + 1..])

  claim if fit_survey(design, responses, gaps) returns before
      and fit_survey(design, longer, gaps) returns after {
    identical(before, after)
  }

  prove identical(counting(responses), counting(longer))
}

// With no gaps, the two calls give the same fit or the same failure.
pub proof fn filling_no_gaps_changes_no_fit(design: Design, responses: [Response]) {
  require every response in responses {
    every option in response.record.options {
      not option.is_available or every x in option.attributes { not x.is_nan() }
    }
  }

  claim if fit_survey(design, responses, :reject) returns before
      and fit_survey(design, responses, :fill) returns after {
    identical(before, after)
  }

  claim if fit_survey(design, responses, :reject) fails before
      and fit_survey(design, responses, :fill) fails after {
    identical(before, after)
  }

  claim every one: Gaps {
    every other: Gaps {
      not (fit_survey(design, responses, one) returns _
        and fit_survey(design, responses, other) fails _)
    }
  }

  prove every response in responses {
    response.flaw(design.attributes.size, :fill) == response.flaw(design.attributes.size, :reject)
  }

  prove survey_rejections(responses, design.attributes.size, :fill)
    == survey_rejections(responses, design.attributes.size, :reject)
  prove every option in counted_options(counting(responses)) {
    every x in option.attributes { not x.is_nan() }
  }
}
