// No prediction takes longer for nests, members or constants that aren't on its menus.

import choices { Model, Nest, Option, Segment }
import ./timing

type Call = shares | market_shares | expanded_shares

fn main() {
  menu = brand(0).members.map(name => Option { name }) + [Option { name: "1 small" }]
  menus = List.filled(100_000, menu)
  segments = menus.map(options => Segment { menu: options })
  (small, large) = (catalog(3), catalog(50_000))
  for call in Call.all {
    var expected = List<F64>(), found = List<F64>()
    timing.check_as_fast(
      "{call} with a large catalog",
      () => { expected = predict(small, menus, segments, call) },
      () => { found = predict(large, menus, segments, call) },
    )

    if found != expected { panic("the rest of the catalog changed a share") }
  }
}

fn brand(at: Int) -> Nest { Nest { name: "{at}", members: ["{at} small", "{at} large"] } }

// Each brand has a nest and a constant, and the first one's nest also has as many more members.
fn catalog(count: Size) -> Model {
  var nests = List.filled_by(count, at => (brand(at), 0.6))
  nests[0].0.members += List.filled_by(count, at => "extra {at}")
  Model.new([], List.filled_by(count, at => ("{at} small", 0.5)), nests)
}

fn predict(model: Model, menus: [List<Option>], segments: [Segment], call: Call) -> List<F64> {
  match call {
    :shares => menus.flat_map(menu => model.shares(menu))
    :market_shares => model.market_shares(menus).values()
    :expanded_shares => model.expanded_shares(segments).values()
  }
}
