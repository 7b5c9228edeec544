// Fits a design to records by maximum likelihood.

part of choices

import ./numeric/search

pub type FitError =
  | no_records
  // These are all the records that can't be fitted.
  | rejected(List<Rejection>)
  // These have gaps to fill, but no record that counts gives them a value.
  | unfillable(List<Field>)
  // These attributes never differ among the available options of any menu, leaving gaps aside.
  | never_differs(List<Text>)
  // No record lists these members of nests, or these options whose constants are held. If one is
  // misspelled, the real option would go without its nest or its constant unnoticed.
  | never_listed(List<Text>)
  // These are constants of options that never meet one of another name, and dissimilarities of
  // nests that never have two members available at once.
  | no_effect(List<Parameter>)
  // These can change together without changing any share, as when every option has a constant.
  // With filling, they may be ones that only the filled values tell apart.
  | confounded(List<Parameter>)
  // These predict some choices perfectly and contradict none, so larger values always fit better.
  | unbounded(List<Parameter>)
  // These dissimilarities fall toward zero, where their nests' members would be perfect
  // substitutes.
  | collapsed(List<Parameter>)
  // Floats can't hold these, in the units and over the range that their attributes have.
  | too_extreme(List<Parameter>)
  // The search found no peak, and no reason why there would be none.
  | not_converged

pub FitError is Shown {
  fn text(self) -> Text {
    match self {
      :no_records => "there are no records"
      :rejected(all) => {
        shown = all.first_items(3).map(rejection => "{rejection}").join("; ")
        if all.size > 3 { "{shown}; and {all.size - 3} more" } else { shown }
      }
      :unfillable(fields) =>
        "no value is given to fill the gaps in {fields.map(field => "{field}").join(", ")}"
      :never_differs(names) =>
        "impossible to estimate what never differs within any menu: {names.join(", ")}"
      :never_listed(names) => "these options are in no record: {names.join(", ")}"
      :no_effect(parameters) => "no menu's shares depend on {in_words(parameters)}"
      :confounded(parameters) => "the records can't tell apart {in_words(parameters)}"
      :unbounded(parameters) =>
        "some choices are predicted perfectly, so nothing bounds {in_words(parameters)}"
      :collapsed(parameters) => "the records push {in_words(parameters)} toward zero"
      :too_extreme(parameters) =>
        "the numbers are too large or too small to compute {in_words(parameters)}"
      :not_converged => "the search didn't reach a peak of the likelihood"
    }
  }
}

// Finds the weights, constants and dissimilarities under which the records are likeliest.
pub fn fit(design: Design, records: [Record]) -> Fit fails FitError | ModelError {
  claim every index in 0..records.size {
    if records[index].chose_unavailable() {
      fails FitError.rejected(all) and all.has(Rejection { index, reason: :chose_unavailable })
    }
  }

  spec are_sound = every record in records { record.is_sound(design.attributes.size, :reject) }
  claim (fails FitError.rejected(_)) == not are_sound
  claim if fails FitError.rejected(all) { all == rejections(records, design.attributes.size) }
  claim every at in 0..design.attributes.size {
    if are_sound and not records.is_empty() and design.never_differs(at, records) {
      fails FitError.never_differs(names) and names.has(design.attributes[at])
    }
  }

  claim if fails FitError.never_differs(names) {
    not names.is_empty() and every name in names {
      any at in 0..design.attributes.size {
        design.attributes[at] == name and design.never_differs(at, records)
      }
    }
  }

  claim if fails FitError.never_listed(names) {
    not names.is_empty()
      and every name: Text { names.has(name) == design.is_never_listed(name, records) }
  }

  // Only a failure that comes earlier can take the place of `never_listed`.
  claim every name: Text {
    if design.is_never_listed(name, records) {
      (fails FitError.never_listed(_))
        or (fails FitError.no_records)
        or (fails FitError.rejected(_))
        or (fails FitError.never_differs(_))
        or (fails ModelError(_))
    }
  }

  claim (fails FitError.no_records) == records.is_empty()
  claim if succeeds { result.keeps(design.held) }
  claim if succeeds { result.model.follows(design) }

  rejected = rejections(records, design.attributes.size)
  if not rejected.is_empty() { fail FitError.rejected(rejected) }
  if records.is_empty() { fail FitError.no_records }

  plan = Plan.of(design)
  borrowed: List<read Record> = records.map(record => record)
  plan.check_against(borrowed, present: borrowed)
  estimate(plan, borrowed)
}

// Whether a failure is one that's only found once the records and the design have been checked.
spec fn FitError.is_numeric(self) -> Bool {
  self is not :no_records | :rejected(_) | :unfillable(_) | :never_differs(_) | :never_listed(_)
}

fn estimate(plan: Plan, records: [read Record]) -> Fit fails FitError | ModelError {
  claim if fails FitError(reason) { reason.is_numeric() }
  claim if succeeds and plan.design.can_hold() { result.keeps(plan.design.held) }
  claim if succeeds { result.model.follows(plan.design) }

  layout = plan.layout()
  var packer = Packer.new(layout)
  for record in records { packer.add(record) }

  (peak, units) = find_peak(layout, edit packer.sample, search.maximize)
  Fit.from_peak(peak, units, layout, plan)
}

// Rescales a sample's columns, and returns its peak with the unit of each of the point's numbers.
fn find_peak(
  layout: Layout,
  edit sample: Sample,
  maximize: pure fn(Sample, [F64], [Size]) -> search.Peak fails search.Obstacle,
) -> (search.Peak, List<F64>) fails FitError {
  claim if fails reason { reason.is_numeric() }

  units = List.filled_by(sample.width, column => sample.rescale(column))
    + List.filled(sample.nest_count, 1.0)
  given = layout.start
  start = List.filled_by(units.size, k => given[k] * units[k])
  extreme = out_of_range(layout.parameters[..sample.width], k => {
    sample.is_in_range(k) and (start[k] / units[k]).is_near(given[k], 1e-15 * given[k].abs())
  })

  tiny = layout.held_nests
    .filter(pair => pair.1 < F64.smallest_normal())
    .map(pair => Parameter.dissimilarity(pair.0.name))
  check_range(extreme + tiny)
  peak = maximize(sample, start, layout.free) catch obstacle {
    fail explain(obstacle, layout.parameters)
  }

  check_range(out_of_range(layout.parameters, k => (peak.point[k] / units[k]).is_finite()))
  (peak, units)
}

fn out_of_range(parameters: [Parameter], is_in_range: fn(Size) -> Bool) -> List<Parameter> {
  var extreme = List<Parameter>()
  for k, parameter in parameters {
    if not is_in_range(k) { extreme.push(parameter) }
  }

  extreme
}

fn check_range(take extreme: List<Parameter>) fails FitError {
  if not extreme.is_empty() { fail :too_extreme(extreme) }
}

fn explain(obstacle: search.Obstacle, parameters: [Parameter]) -> FitError {
  match obstacle {
    :no_effect(indexes) => :no_effect(indexes.map(k => parameters[k]))
    :confounded(indexes) => :confounded(indexes.map(k => parameters[k]))
    :unbounded(indexes) => :unbounded(indexes.map(k => parameters[k]))
    :collapsed(indexes) => :collapsed(indexes.map(k => parameters[k]))
    :stuck => :not_converged
  }
}

fn in_words(parameters: [Parameter]) -> Text {
  parameters.map(parameter => "{parameter}").join(", ")
}
