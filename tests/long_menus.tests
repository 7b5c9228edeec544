// Menus of up to 10,000 options. Their crowds of like options make roundings pile up, where unlike
// ones would cancel, and their newcomers draw too little to hide that.

import choices { Model, Nest, Option, Segment }
import random

// The first two are each a nest by themselves.
const names: List<Text> = ["bus", "car", "walk", "bike"]
const dissimilarities: List<F64> = [1.0, 0.99, 0.6, 0.01, 1e-15, 1e-300]

data Trial { model: Model, menu: List<Option>, newcomer: Option, place: Int }

fn draw(seed: u32) -> Trial {
  var rng = random.new(seed)
  lambdas = List.filled_by(2, _ => dissimilarities[rng.below(dissimilarities.size)])
  nests: List<(Nest, F64)> = [
    (Nest { name: "transit", members: ["bus", "train"] }, lambdas[0]),
    (Nest { name: "road", members: ["car", "taxi"] }, lambdas[1]),
  ]

  var menu = List<Option>()
  crowd_count = rng.between(2, 4)
  for left in reverse 0..crowd_count {
    room = 9999 - left - menu.size
    size = [1, rng.between(1, min(room, 50)), rng.between(1, room), room][rng.below(4)]
    kind = rng.below(names.size)

    // Whatever its size, a crowd draws about as many people as another.
    utility = [0.0, rng.normal()][rng.below(2)] - (lambdas.get(kind) else 1.0) * F64(size).ln()
    spread = [0.0, 0.0, 1e-15, 1.0][rng.below(4)]
    for _ in 0..size {
      menu.push(Option { name: names[kind], attributes: [utility + spread * rng.float()] })
    }
  }

  if rng.chance(0.5) { rng.shuffle(edit menu) }

  // The newcomer is barely ahead of the best or of another, or so far behind as to barely count.
  utilities = menu.map(option => option.attributes[0])
  rival = if rng.chance(0.5) { utilities.max() } else { rng.choice(utilities) }
  lead = [0.0, 2e-15 * rng.float(), -20.0 - 20.0 * rng.float()][rng.below(3)]
  newcomer = Option {
    name: ["train", "taxi", "ferry"][rng.below(3)],
    attributes: [(rival else panic("a menu has options")) + lead],
  }

  place = [0, rng.below(menu.size), menu.size][rng.below(3)]
  Trial { model: Model.new([("x", 1.0)], [], nests), menu, newcomer, place }
}

test "a newcomer raises no share of a long menu, or of its market, by over 1e-15" (seed: u32) {
  Trial { model, menu, newcomer, place } = draw(seed)
  longer = menu[..place] + [newcomer] + menu[place..]

  var after = model.shares(longer)
  _ = after.remove(place)
  for at, before in model.shares(menu) { expect after[at] - before <= 1e-15 }

  market = model.market_shares([longer])
  for name, before in model.market_shares([menu]) { expect market[name] - before <= 1e-15 }
}

test "a newcomer to every menu raises no share of a large market by over 1e-15" (seed: u32) {
  Trial { model, menu, newcomer, .. } = draw(seed)
  few = [menu[0], menu[menu.size / 2], menu[menu.size - 1]]
  market = model.market_shares(List.filled(1000, [newcomer] + few))
  for name, before in model.market_shares(List.filled(1000, few)) {
    expect market[name] - before <= 1e-15
  }
}

test "with factors too, a newcomer raises no share of a market by over 1e-15" (seed: u32) {
  Trial { model, menu, newcomer, .. } = draw(seed)
  few = [menu[0], menu[menu.size / 2], menu[menu.size - 1]]
  var rng = random.new(seed)
  var segments = [Segment { menu, factor: 1e12.pow(rng.float()) }]
    + List.filled(1000, Segment { menu: few, factor: 1e12.pow(rng.float()) })
  before = model.expanded_shares(segments)

  for edit segment in segments { segment.menu.insert(0, newcomer) }
  after = model.expanded_shares(segments)
  for name, share in before { expect after[name] - share <= 1e-15 }
}
