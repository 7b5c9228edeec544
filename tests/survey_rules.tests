// The rules that must hold of every survey. Tiny ones test them hardest, since they're full of
// ties, rival peaks and reasons to have no answer.

import choices { Design, Nest, Option, Record, Response }
import random
import ./helpers/build { tally, to_record }
import ./helpers/results { expect_alike, expect_near, ordinary_outcome, outcome }
import ./helpers/tiny { nested, tiny_records }

// A few people give two answers, which aren't side by side.
fn tiny_survey(seed: Int) -> List<Response> {
  var rng = random.new(seed + 1)
  records = tiny_records(seed)
  List.filled_by(records.size, at => {
    Response { record: records[at], factor: 0.2 + rng.float(), respondent: "{at % 6}" }
  })
}

test "sound records with a factor of 0 change nothing at all" (seed: u16, place: u8) {
  responses = tiny_survey(seed)
  absent = [
    Response { record: to_record([(1 << 60, 0), (0, 1), (3, 3)], 0), factor: 0.0 },
    Response { record: responses[0].record, factor: -0.0, respondent: "nobody else" },
    Response { ..responses[3], factor: 0.0 },
  ]

  at = Int(place) % responses.size
  found = outcome(nested, responses[..at] + absent + responses[at..])
  expect_alike(found, outcome(nested, responses), 0.0)
}

// The seeds are fixed here and below, since rounding can decide a survey that's all but flat.
test "multiplying every factor by one number changes no fit" {
  responses = tiny_survey(each(0..300))
  expected = outcome(nested, responses)
  for unit in [0.37, 1e-300, 1e308] {
    found = outcome(nested, responses.map(one => Response { ..one, factor: one.factor * unit }))
    expect_alike(found, expected, 1e-8)
    if (found, expected) is (:fitted(a), :fitted(b)) {
      expect a.log_likelihood.is_near(b.log_likelihood, 1e-10)
    }
  }
}

test "splitting respondents' records changes no estimate or error" {
  seed = each(0..300)
  var rng = random.new(seed)
  responses = tiny_survey(seed)
  var copies = responses.flat_map(one => {
    parts = List.filled_by(rng.between(1, 9), _ => 1e-9.pow(rng.float()))
    parts.map(part => Response { ..one, factor: one.factor * part / parts.sum() })
  })

  rng.shuffle(edit copies)
  expect_alike(outcome(nested, copies), outcome(nested, responses), 1e-8)
}

// If the factors were scaled to total the number of records, some splits would lead to a collapse.
test "splitting a record doesn't change which peak is found" {
  responses = [
    (2.0, to_record([(0, 8), (4, 8), (7, 4)], 0)),
    (1.0, to_record([(3, 8), (8, 0), (6, 8)], 0)),
    (4.0, to_record([(2, 5), (1, 1), (3, 2)], 2)),
    (4.0, to_record([(8, 2), (2, 9), (4, 1)], 1)),
    (1.0, to_record([(6, 1), (8, 8), (3, 6)], 1)),
    (3.0, to_record([(8, 6), (6, 4), (2, 3)], 1)),
    (2.0, to_record([(6, 1), (8, 3), (4, 4)], 1)),
    (2.0, to_record([(1, 6), (5, 7), (5, 3)], 2)),
  ].map(((factor, record)) => Response { record, factor, respondent: "{record.options}" })

  count = each(2..30)
  copies = List.filled(count, Response { ..responses[0], factor: 2.0 / F64(count) })
  expect_alike(outcome(nested, copies + responses[1..]), outcome(nested, responses), 1e-8)
}

test "the order of records and options, and the units, don't change a survey's fit" {
  responses = tiny_survey(each(0..300))
  backward = responses.reversed().map(one => {
    options = one.record.options.reversed().map(option => {
      Option { ..option, attributes: option.attributes.map(value => 1e100 * value) }
    })

    Response { ..one, record: Record { options, chosen: 2 - one.record.chosen } }
  })

  (found, expected) = (outcome(nested, backward), outcome(nested, responses))
  expect found.failure() == expected.failure()
  if (found, expected) is (:fitted(a), :fitted(b)) {
    shares = a.model.shares(backward[backward.size - 1].record.options).reversed()
    expect_near(shares, b.model.shares(responses[0].record.options), 1e-8)
  }
}

test "whole factors give the estimates or the failure that copies give an ordinary fit" {
  seed = each(0..300)
  var rng = random.new(seed), responses = List<Response>(), copies = List<Record>()
  for record in tiny_records(seed) {
    count = rng.below(4)
    responses.push(Response { record, factor: F64(count) })
    copies.grow_by(count, record)
  }

  (found, expected) = (outcome(nested, responses), ordinary_outcome(nested, copies))
  expect found.failure() == expected.failure()
  expect_near(found.values(), expected.values(), 1e-8)
}

// Three equal shares put the peak at exactly 1, where rounding gives the slope either sign.
test "a dissimilarity that stops at 1 is taken as known, however the factors round" {
  nest = Nest { name: "ab", members: ["a", "b"] }
  records = tally(["a", "b", "c"].map(name => Option { name }), [1, 1, 1])
  part = 0.01 * F64(each(1..100))
  responses =
    records.flat_map(record => [part, 1.0 - part].map(factor => Response { record, factor }).list())
  fit = choices.fit_survey(Design { attributes: [], nests: [nest] }, responses)
  expect fit.estimates.values() == [choices.Estimate { value: 1.0, standard_error: none }]
}
