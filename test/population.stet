// Everyone counts in a market of a million people, and its shares still sum to one.

import choices { Model, Option }

fn main() {
  closed = Option { name: "ferry", is_available: false }
  var menus = List.filled(900_000, ["car", "bus", "walk"].map(name => Option { name }))
  menus.grow_by(100_000, [Option { name: "tram" }, closed])

  shares = Model.new([]).market_shares(menus).values()
  if not shares.sum().is_near(1.0, 1e-15) { panic("the shares don't sum to one") }
  for at, expected in [0.3, 0.3, 0.3, 0.1, 0.0] {
    if not shares[at].is_near(expected, 1e-10 * expected) { panic("a share isn't the mean") }
  }
}
