// Tiny surveys, which are full of ties and of reasons to have no answer.

import choices { Design, FitError, Nest, Option, Record, Response }

type Place = Int where 0 <= it < 3
data Drawn<T> { values: [(T, T); 3], chosen: Place, closed: Place }

const pair = Nest { name: "pair", members: ["0", "1"] }

fn to_record<T: Plain>(drawn: Drawn<T>, number: fn(T) -> F64) -> Record {
  options = List.filled_by(3, at => {
    attributes: List<F64> = [number(drawn.values[at].0), number(drawn.values[at].1)]
    Option { name: "{at}", attributes, is_available: at == drawn.chosen or at != drawn.closed }
  })

  Record { options, chosen: drawn.chosen }
}

// With differences of at most 2, each edge of a cone of separating weights lies on this grid.
fn can_be_separated(records: [Record]) -> Bool {
  grid = [-2.0, -1.0, 0.0, 1.0, 2.0]
  grid.any(a => grid.any(b => {
    leads = records.flat_map(record => {
      best = record.options[record.chosen].attributes
      record.options.filter(option => option.is_available).map(option => {
        a * (best[0] - option.attributes[0]) + b * (best[1] - option.attributes[1])
      })
    })

    (a != 0.0 or b != 0.0) and leads.all(lead => lead >= 0.0)
  }))
}

test "a multinomial fit fails just when there's no single peak" (drawn: List<Drawn<Place>>) {
  records = drawn.map(one => to_record(one, value => F64(value)))
  _ = choices.fit(Design { attributes: ["x", "y"] }, records) catch FitError(reason) {
    expect reason is :no_records | :never_differs(_) | :confounded(_) | :unbounded(_)
    expect can_be_separated(records)
    return
  }

  expect not can_be_separated(records)
}

test "any floats give a failure or a sound fit" (drawn: List<Drawn<F64>>, is_nested: Bool) {
  records = drawn.map(one => to_record(one, value => value))
  design = Design { attributes: ["x", "y"], nests: if is_nested { [pair] } else { [] } }
  fit = choices.fit(design, records) catch FitError(_) { return }

  by_chance = -records.sum(record => F64(record.options.count(option => option.is_available)).ln())
  expect by_chance - 1e-9 <= fit.log_likelihood <= 0.0
  for _, found in fit.estimates {
    if found.standard_error is some(error) { expect error > 0.0 }
  }
}

fn predicted(design: Design, records: [Record], menu: [Option]) -> List<F64>? {
  fit = choices.fit(design, records) catch FitError(_) { return none }
  fit.model.shares(menu)
}

test "units and order don't change what a tiny survey predicts" (
  drawn: List<Drawn<Place>>,
  first: Drawn<Place>,
) {
  design = Design { attributes: ["x", "y"], nests: [pair] }
  records = ([first] + drawn).map(one => to_record(one, value => F64(value)))
  converted = ([first] + drawn).map(one => {
    record = to_record(one, value => 32.0 - 3.0 * F64(value))
    Record { options: record.options.reversed(), chosen: 2 - record.chosen }
  })

  expected = predicted(design, records, records[0].options) else []
  found = predicted(design, converted.reversed(), converted[0].options) else []
  expect found.size == expected.size
  for at, share in found.reversed() { expect share.is_near(expected[at], 1e-8) }
}

// Attributes run from 0 to 255 cubed, so many a probability rounds to zero.
test "an option that nobody chose is unbounded at any prices" (
  drawn: List<Drawn<u8>>,
  first: Drawn<u8>,
  is_held: Bool,
) {
  shunned = Option { name: "shunned", attributes: [1e4, 0.0] }
  records = ([first] + drawn).map(one => {
    record = to_record(one, value => F64(value).powi(3))
    Record { ..record, options: record.options + [shunned] }
  })

  var design = Design { attributes: ["x", "y"], constants: ["shunned"] }
  if is_held { design.held = [(:weight("x"), -1.0)] }
  _ = choices.fit(design, records) catch FitError(reason) {
    expect reason is :never_differs(_) | :confounded(_) | :unbounded(_)
    return
  }

  panic("a constant that has no bound was fitted")
}

test "any floats and factors give a failure or a sound survey fit" (
  drawn: List<(Drawn<F64>, F64, Place?)>,
  tame: List<(Drawn<Place>, F64, Place?)>,
  is_nested: Bool,
) {
  wild = drawn.map(((one, factor, person)) => (to_record(one, value => value), factor, person))
  plain = tame.map(((one, factor, person)) => (to_record(one, value => F64(value)), factor, person))
  responses = each(wild, plain).map(((record, factor, person)) => {
    Response { record, factor: factor.abs(), respondent: person.map(number => "{number}") }
  })

  design = Design { attributes: ["x", "y"], nests: if is_nested { [pair] } else { [] } }
  fit = choices.fit_survey(design, responses) catch FitError(_) { return }
  expect -F64(responses.size) * 3.0.ln() - 1e-9 <= fit.log_likelihood <= 0.0
  for _, found in fit.estimates {
    if found.standard_error is some(error) { expect error >= 0.0 }
  }
}

test "any floats, gaps and factors give a failure or a sound filled fit" (
  drawn: List<(Drawn<F64?>, F64)>,
) {
  wild = drawn
    .map(((one, factor)) => {
      record = to_record(one, value => value else F64.nan())
      Response { record, factor: factor.abs() }
    })
    .filter(one => choices.survey_rejections([one], 2, gaps: :fill).is_empty())

  // Few of those have enough whole options for a fit, so they're also tried beside some that do.
  whole = List.filled_by(3, chosen => {
    one = Drawn<F64> { values: [(0.0, 0.0), (1.0, 0.0), (0.0, 1.0)], chosen, closed: chosen }
    Response { record: to_record(one, value => value) }
  })

  responses = wild + whole[..each(0, 3)]
  fit = choices.fit_survey(
    Design { attributes: ["x", "y"] },
    responses,
    gaps: :fill,
  ) catch FitError(reason) {
    expect reason is not :rejected(_)
    return
  }

  expect -F64(responses.size) * 3.0.ln() - 1e-9 <= fit.log_likelihood <= 0.0
  expect fit.filled.values().all(value => value.is_finite())
}
