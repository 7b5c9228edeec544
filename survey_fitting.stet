// Fits a design to a survey, whose records have expansion factors and respondents.

part of choices

import ./numeric/factors

// Maximizes the sum of each factor times the log of its choice's probability. The standard errors
// take people as independent, and not records. There are none unless the people outnumber the
// parameters that are estimated.
pub fn fit_survey(design: Design, responses: [Response]) -> Fit fails FitError | ModelError {
  rejected = survey_rejections(responses, design.attributes.size)
  if not rejected.is_empty() { fail FitError.rejected(rejected) }
  if responses.all(response => response.factor == 0.0) { fail FitError.no_records }

  hopeless = design.never_differing(at => {
    responses.any(response => response.factor > 0.0 and response.record.differs_in(at))
  })

  if not hopeless.is_empty() { fail FitError.never_differs(hopeless) }

  design.check()
  strangers = design.never_listed(name => responses.any(response => response.record.lists(name)))
  if not strangers.is_empty() { fail FitError.never_listed(strangers) }

  estimate_survey(design, responses)
}

fn estimate_survey(design: Design, responses: [Response]) -> Fit fails FitError | ModelError {
  claim if succeeds and design.can_hold() { result.keeps(design.held) }
  claim if succeeds { result.model.follows(design) }

  var counted = List<read Response>()
  for response in responses {
    if response.counts() { counted.push(response) }
  }

  (person_of, person_count) = number_people(counted)

  // The search's path depends a little on the factors' total. Splitting a record changes the number
  // of records, so they're made to total the number of people.
  mean = F64(person_count) / F64(counted.size)
  scaled = factors.averaging_one(counted.map(response => response.factor)).map(one => one * mean)
  var sample = design.sample(counted.map(response => response.record), scaled)
  (peak, units) = find_peak(design, edit sample)
  reported = peak.for_survey(sample, person_of, person_count) else fail FitError.not_converged
  Fit.at(reported, units, design)
}

fn Response.counts(self) -> Bool {
  @factor > 0.0 and @record.options.count(option => option.is_available) >= 2
}

// Returns the number of each response's person, and how many people there are.
fn number_people(responses: [read Response]) -> (List<Size>, Size) {
  var number_of = Map<Text, Size>(), person_of = List<Size>(), count: Size = 0
  for response in responses {
    person = if response.respondent is some(name) {
      number_of.get_or_insert(name, count)
    } else {
      count
    }

    person_of.push(person)
    if person == count { count += 1 }
  }

  (person_of, count)
}
