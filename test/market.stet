// A market's shares take no longer for nests that aren't on its menus.

import choices { Model, Nest, Option }
import ./timing

fn main() {
  nests =
    List.filled_by(50_000, b => (Nest { name: "{b}", members: ["{b} small", "{b} large"] }, 0.6))
  (small, large) = (Model.new([], nests: nests[..3]), Model.new([], nests: nests))
  menu = nests[..3].flat_map(pair => pair.0.members).map(name => Option { name })
  menus = List.filled(100_000, menu)

  var expected = Map<Text, F64>(), found = Map<Text, F64>()
  timing.check_as_fast(
    "a market with many nests",
    () => { expected = small.market_shares(menus) },
    () => { found = large.market_shares(menus) },
  )

  if found != expected { panic("the other nests changed a share") }
}
