// A design may name a large catalog of options that few menus have. Wherever the records list
// those, or if they never do, a fit takes about as long as it does without them.

import choices { Design, FitError, Model, Nest, Option, Record, Response }
import random
import ./timing

// What the design says of the catalog's options.
type Role = members | held_nests | held_constants

// Where the records list them.
type Place = first | last | scattered | nowhere

// The survey has a gap to fill, so that it takes every step.
type Kind = ordinary | survey

const pair = Nest { name: "pair", members: ["a", "b"] }
const plain = Design { attributes: ["x"], constants: ["a"], nests: [pair] }

fn main() {
  // A small one comes first, since a fit that paid for all of a large one could run out of memory.
  check(1000, :first)
  for place in Place.all { check(20_000, place) }
}

fn check(size: Size, place: Place) {
  catalog = List.filled_by(size, at => "product {at}")
  records = draw(catalog, place)
  var responses = records.map(record => Response { record })
  responses[0].record.options[0].attributes[0] = F64.nan()
  for role in Role.all {
    design = with_catalog(catalog, role)
    for kind in Kind.all {
      timing.check_as_fast(
        "a catalog of {size} ({role}, {place}, {kind})",
        () => fit(plain, records, responses, kind),
        () => {
          fit(design, records, responses, kind) catch FitError(reason) {
            if place is :nowhere and reason == :never_listed(catalog) { return }
            fail reason
          }

          if place is :nowhere { panic("options that no record lists were accepted") }
        },
      )
    }
  }
}

fn with_catalog(catalog: [Text], role: Role) -> Design {
  var design = plain
  match role {
    :members => design.nests[0].members.extend(catalog)
    :held_nests => for name in catalog {
      design.nests.push(Nest { name, members: [name] })
      design.held.push((:dissimilarity(name), 0.6))
    }
    :held_constants => for name in catalog {
      design.constants.push(name)
      design.held.push((:constant(name), 0.1))
    }
  }

  design
}

// Each of the catalog's options is in one record, and half of them are unavailable there.
fn draw(catalog: [Text], place: Place) -> List<Record> {
  truth = Model.new([("x", -1.0)], [("a", 0.3)], [(pair, 0.6)])
  var rng = random.new(1)
  var records = List.filled_by(20_000, at => {
    var options = ["a", "b", "c"].map(name => Option { name, attributes: [rng.normal()] })
    if place is not :nowhere and catalog.get(at) is some(name) {
      options.push(Option { name, attributes: [rng.normal()], is_available: rng.chance(0.5) })
    }

    Record { options, chosen: rng.weighted(truth.shares(options)) else panic("shares sum to one") }
  })

  if place is :last { records.reverse() }
  if place is :scattered { rng.shuffle(edit records) }
  records
}

fn fit(design: Design, records: [Record], responses: [Response], kind: Kind) {
  _ = match kind {
    :ordinary => choices.fit(design, records)
    :survey => choices.fit_survey(design, responses, gaps: :fill)
  }
}
