// Everyone counts in a market of a million people, its shares still sum to one, and a newcomer
// raises none of them.

import choices { Model, Nest, Option, Segment }

fn main() {
  closed = Option { name: "ferry", is_available: false }
  var menus = List.filled(900_000, ["car", "bus", "walk"].map(name => Option { name }))
  menus.grow_by(100_000, [Option { name: "tram" }, closed])

  shares = Model.new([]).market_shares(menus).values()
  if not shares.sum().is_near(1.0, 1e-15) { panic("the shares don't sum to one") }
  for at, expected in [0.3, 0.3, 0.3, 0.1, 0.0] {
    if not shares[at].is_near(expected, 1e-10 * expected) { panic("a share isn't the mean") }
  }

  model = Model.new([], nests: [(Nest { name: "transit", members: ["bus", "train"] }, 1e-15)])
  before = model.market_shares(menus)
  for edit menu in menus[..900_000] { menu.push(Option { name: "train" }) }
  after = model.market_shares(menus)
  for name, share in before {
    if after[name] - share > 1e-15 { panic("a newcomer raised a share") }
  }

  check_factors(model, menus)
}

// One menu outweighs the other million together, and they still add up to the last digit or so.
fn check_factors(model: Model, menus: [List<Option>]) {
  var segments = menus.map(menu => Segment { menu, factor: 2e-10 })
  segments.push(Segment { menu: [Option { name: "bike" }] })
  before = model.expanded_shares(segments)
  if not before["tram"].is_near(2e-5 / 1.0002, 1e-19) { panic("a share isn't the weighted mean") }

  for edit segment in segments[..900_000] { segment.menu.push(Option { name: "train" }) }
  after = model.expanded_shares(segments)
  for name, share in before {
    if name != "train" and after[name] - share > 1e-15 {
      panic("a newcomer raised an expanded share")
    }
  }
}
