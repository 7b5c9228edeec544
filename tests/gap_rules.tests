// The rules that must hold of filling, and a plain version of it that's worked from its definition.

import choices { Design, Estimate, Field, Option, Record, Response }
import math
import random
import ./helpers/results { Outcome, expect_alike, outcome }
import ./helpers/textbook
import ./helpers/tiny { nested }

// Menus have one to four options, whose names may repeat. Some records have a factor of 0.
fn draw(seed: Int, blank_chance: F64) -> List<Response> {
  var rng = random.new(seed)
  List.filled_by(rng.between(0, 30), at => {
    var options = List.filled_by(rng.between(1, 4), _ => {
      attributes = List.filled_by(2, _ => if rng.chance(blank_chance) {
        F64.nan()
      } else {
        F64(rng.below(10))
      })

      Option { name: "{rng.below(4)}", attributes, is_available: rng.chance(0.8) }
    })

    chosen = rng.below(options.size)
    options[chosen].is_available = true
    record = Record { options, chosen }
    Response { record, factor: F64(rng.below(4)), respondent: "{at % 12}" }
  })
}

fn on_offer(one: Response) -> List<Option> {
  one.record.options.filter(option => option.is_available)
}

// It's NaN if there are no values. The sums are of small whole numbers, so they're exact.
fn plain_mean(responses: [Response], name: Str, at: Int) -> F64 {
  var sum = 0.0, total = 0.0
  for one in responses.filter(textbook.counts) {
    for option in on_offer(one) {
      if option.name != name or option.attributes[at].is_nan() { continue }
      sum += one.factor * option.attributes[at]
      total += one.factor
    }
  }

  sum / total
}

// Types the means in, and a 0 in each gap that needs no filling.
fn type_in(responses: [Response], attributes: [Text]) -> (List<Response>, List<(Field, F64)>) {
  var typed = copy responses, means = List<(Field, F64)>()
  for index, edit one in typed {
    for edit option in one.record.options {
      for at, attribute in attributes {
        if not option.is_available or not option.attributes[at].is_nan() { continue }
        option.attributes[at] = 0.0
        if not textbook.counts(responses[index]) { continue }

        option.attributes[at] = plain_mean(responses, option.name, at)
        field = Field { option: option.name, attribute }
        if not means.any(pair => pair.0 == field) { means.push((field, option.attributes[at])) }
      }
    }
  }

  (typed, means)
}

fn never_differs(responses: [Response], at: Int) -> Bool {
  responses.filter(textbook.counts).all(one => {
    given = on_offer(one).map(option => option.attributes[at]).filter(value => not value.is_nan())
    given.min() == given.max()
  })
}

fn filled(found: Outcome) -> List<(Field, F64)> {
  if found is :fitted(fit) { fit.filled.map((field, value) => (field, value)) } else { [] }
}

fn expect_as_if_typed(design: Design, responses: [Response]) {
  (typed, means) = type_in(responses, design.attributes)
  found = outcome(design, responses, :fill)
  unfillable = means.filter(pair => pair.1.is_nan()).map(pair => pair.0)
  never_differing = List
    .filled_by(design.attributes.size, at => at)
    .filter(
      at => not textbook.is_held(:weight(design.attributes[at]), design)
        and never_differs(responses, at)
    )
    .map(at => design.attributes[at])
  if responses.all(one => one.factor == 0.0) {
    expect found.failure() == :no_records
  } else if not unfillable.is_empty() {
    expect found.failure() == :unfillable(unfillable)
  } else if not never_differing.is_empty() {
    expect found.failure() == :never_differs(never_differing)
  } else {
    var expected = outcome(design, typed)
    confounded = textbook.confounded_when_whole(design, responses)
    is_lower = expected.failure() is none
      | some(:unbounded(_) | :collapsed(_) | :too_extreme(_) | :not_converged)
    if is_lower and not means.is_empty() and not confounded.is_empty() {
      expected = :refused(:confounded(confounded))
    }

    expect found.failure() == expected.failure()
    if (found, expected) is (:fitted(a), :fitted(b)) {
      expect a.log_likelihood == b.log_likelihood and filled(found) == means
      for parameter, estimate in b.estimates {
        // A typed mean can differ from another value, but a gap can't.
        is_shared = textbook.people_behind(parameter, design, responses) >= 2
        standard_error = if is_shared { estimate.standard_error } else { none }
        expect a.estimates[parameter] == Estimate { ..estimate, standard_error }
      }
    }
  }
}

test "a fit goes on as if the means had been typed in" (seed: u16, is_sparse: Bool) {
  expect_as_if_typed(nested, draw(seed, if is_sparse { 0.5 } else { 0.1 }))
}

// The third attribute is made of the other two, a constant's column and perhaps some noise.
test "filling tells apart nothing that the whole options can't, and refuses nothing else" {
  seed = each(0..600)
  var rng = random.new(seed), responses = draw(seed, 0.0)
  amounts = List.filled_by(4, _ => F64(rng.below(3)))
  blank_chance = [0.02, 0.1, 0.4][seed % 3]
  for edit one in responses {
    for edit option in one.record.options {
      parts = option.attributes + [F64(Int(option.name == "0")), F64(Int(rng.chance(0.03)))]
      option.attributes.push(math.dot(amounts, parts))
      for edit value in option.attributes {
        if rng.chance(blank_chance) { value = F64.nan() }
      }
    }
  }

  var design = Design {
    attributes: ["x", "y", "z"],
    constants: ["0", "1", "2", "3"].map(name => Text(name)).filter(_ => rng.chance(0.4)),
    nests: if rng.chance(0.3) { nested.nests } else { [] },
  }

  design.held = design.parameters().filter(_ => rng.chance(0.15)).map(parameter => (parameter, 0.5))
  expect_as_if_typed(design, responses)
}

test "with no gaps, asking for filling changes nothing" (seed: u16, last: F64) {
  var responses = draw(seed, 0.0)
  if not responses.is_empty() and not last.is_nan() and seed % 2 == 0 {
    responses[0].record.options[0].attributes[1] = last
  }

  for edit one in responses {
    for edit option in one.record.options {
      if not option.is_available { option.attributes = [F64.nan()] }
    }
  }

  found = outcome(nested, responses, :fill)
  expect_alike(found, outcome(nested, responses), 0.0)
  expect filled(found).is_empty()
}

test "a record with a factor of 0 changes no filling, nor the order of the fields" (seed: u16) {
  responses = draw(seed, 0.2)
  absent = draw(seed + 1_000_000, 0.5).map(one => Response { ..one, factor: 0.0 })
  design = Design { attributes: nested.attributes }
  (found, expected) =
    (outcome(design, absent + responses, :fill), outcome(design, responses, :fill))
  expect_alike(found, expected, 0.0)
  expect filled(found) == filled(expected)
}

// The seeds are fixed, since rounding can decide a survey that's all but flat.
test "the factors' scale, and splitting records, change no filled fit" {
  responses = draw(each(0..300), 0.2)
  design = Design { attributes: nested.attributes }
  expected = outcome(design, responses, :fill)
  for unit in [0.37, 1e-300, 5e307] {
    scaled = responses.map(one => Response { ..one, factor: one.factor * unit })
    expect_alike(outcome(design, scaled, :fill), expected, 1e-8)
  }

  split = responses.flat_map(one => {
    parts: List<F64> = if one.record.chosen == 0 { [0.3, 0.7] } else { [1.0] }
    parts.map(part => Response { ..one, factor: one.factor * part })
  })

  expect_alike(outcome(design, split, :fill), expected, 1e-8)
}

test "the order of records and options, and the units, don't change what a filled fit predicts" {
  responses = draw(each(0..300), 0.2)
  convert = each(1e-100, 1e100)
  backward = responses.reversed().map(one => {
    options = one.record.options.reversed().map(option => {
      Option { ..option, attributes: option.attributes.map(value => convert * (value + 32.0)) }
    })

    Response { ..one, record: Record { options, chosen: options.size - 1 - one.record.chosen } }
  })

  design = Design { attributes: nested.attributes }
  (found, expected) = (outcome(design, backward, :fill), outcome(design, responses, :fill))
  expect found.values().size == expected.values().size
  for k, weight in expected.values() { expect weight.is_near(found.values()[k] * convert, 1e-8) }
}
