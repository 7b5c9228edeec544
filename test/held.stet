// Fits one weight beside a thousand held nests, and beside two thousand held constants. Each takes
// about as long as a small design that says the same, and gives the same answer.

import choices { Design, Fit, Model, Nest, Option, Parameter, Record }
import random
import ./timing

fn main() {
  check_alike("held nests", brands(3), brands(1000))
  (as_attribute, as_constants) = zones()
  check_alike("held constants", as_attribute, as_constants)
}

data Study { design: Design, records: List<Record> }

// Each record lists three brands in both sizes. The prices and choices are the same for any count.
fn brands(count: Size) -> Study {
  nests = List.filled_by(count, b => Nest { name: "{b}", members: ["{b} small", "{b} large"] })
  truth = Model.new([("dollars", -1.0)], nests: nests.map(nest => (nest, 0.6)))
  var rng = random.new(1)
  records = List.filled_by(100_000, at => {
    first = at % (count - 2)
    names = nests[first..first + 3].flat_map(nest => nest.members)
    choose(truth, names.map(name => Option { name, attributes: [rng.normal()] }), edit rng)
  })

  held = nests.map(nest => (Parameter.dissimilarity(nest.name), 0.6))
  Study { design: Design { attributes: ["dollars"], nests, held }, records }
}

// Gives the zones' appeal as an attribute whose weight is held at 1, and then as held constants.
fn zones() -> (Study, Study) {
  var rng = random.new(1)
  appeals = List.filled_by(2000, at => ("zone {at}", rng.normal()))
  truth = Model.new([("minutes", -1.0), ("appeal", 1.0)])
  var records = List.filled_by(20_000, _ => {
    options = List.filled_by(5, _ => {
      (name, appeal) = appeals[rng.below(appeals.size)]
      Option { name, attributes: [rng.normal(), appeal] }
    })

    choose(truth, options, edit rng)
  })

  small = Design { attributes: ["minutes", "appeal"], held: [(:weight("appeal"), 1.0)] }
  as_attribute = Study { design: small, records }
  for edit record in records {
    for edit option in record.options { option.attributes.truncate(1) }
  }

  held = appeals.map(((name, appeal)) => (Parameter.constant(name), appeal))
  large = Design { attributes: ["minutes"], constants: appeals.map(pair => pair.0), held }
  (as_attribute, Study { design: large, records })
}

fn choose(truth: Model, take options: List<Option>, edit rng: random.Rng) -> Record {
  Record { chosen: rng.weighted(truth.shares(options)) else panic("shares sum to one"), options }
}

fn check_alike(what: Str, small: Study, large: Study) {
  var expected = List<F64>(), found = List<F64>()
  timing.check_as_fast(
    "a fit with {what}",
    () => { expected = answer(choices.fit(small.design, small.records)) },
    () => { found = answer(choices.fit(large.design, large.records)) },
  )

  for at, value in found {
    if not value.is_near(expected[at], 1e-12 * value.abs()) { panic("the answers differ") }
  }
}

fn answer(fit: Fit) -> List<F64> {
  weight = fit.estimates.values()[0]
  [weight.value, weight.standard_error else panic("it was estimated"), fit.log_likelihood]
}
