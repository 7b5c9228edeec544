import choices { Model, Nest, Option }
import ./helpers/textbook

type Mode = car | taxi | bus | train | walk | bike
data Drawn { mode: Mode, minutes: u8, dollars: u8, is_available: Bool }
type Tenths = Int where 1 <= it <= 10

fn to_option(drawn: Drawn) -> Option {
  attributes: List<F64> = [F64(drawn.minutes), F64(drawn.dollars)]
  Option { name: drawn.mode.name, attributes, is_available: drawn.is_available }
}

// The first option is always available, so that the menu has shares.
fn to_menu(first: Drawn, rest: [Drawn]) -> List<Option> {
  [to_option(Drawn { ..first, is_available: true })] + rest.map(to_option)
}

fn travel(road: F64, transit: F64) -> Model {
  Model.new(
    [("minutes", -0.02), ("dollars", -0.05)],
    [("car", 0.7), ("bus", -0.3)],
    [
      (Nest { name: "road", members: ["car", "taxi"] }, road),
      (Nest { name: "transit", members: ["bus", "train"] }, transit),
    ],
  )
}

test "shares match the textbook" (first: Drawn, rest: List<Drawn>, road: Tenths, transit: Tenths) {
  model = travel(F64(road) / 10.0, F64(transit) / 10.0)
  menu = to_menu(first, rest)
  expected = textbook.shares(model, menu)
  for at, share in model.shares(menu) { expect share.is_near(expected[at], 1e-12) }
}

test "adding an option raises no other share" (first: Drawn, rest: List<Drawn>, added: Drawn) {
  model = travel(0.1, 0.8)
  menu = to_menu(first, rest)
  after = model.shares(menu + [to_option(added)])
  for at, before in model.shares(menu) {
    expect if added.is_available { after[at] - before <= 1e-15 } else { after[at] == before }
  }
}

// The menu's utilities are so close that they'd round together if measured from the newcomer's.
test "wherever it's added, an option raises no share of a close race" (
  first: Drawn,
  rest: List<Drawn>,
  added: Mode,
  utility: i8,
  place: u8,
) {
  model = Model.new([("minutes", 1e-17), ("dollars", 0.0)], nests: travel(1e-300, 1e-15).nests)
  var menu = to_menu(first, rest)
  before = model.shares(menu)

  at = Int(place) % (menu.size + 1)
  menu.insert(at, Option { name: added.name, attributes: [F64(utility) * 1e16, 0.0] })
  after = model.shares(menu)
  for k, share in after[..at] + after[at + 1..] { expect share - before[k] <= 1e-15 }
}

test "one more of many like options raises a rival's share only by rounding" {
  model = Model.new([], nests: travel(1e-300, 1e-15).nests)
  menu = [Option { name: "walk" }] + List.filled(each(1..1000), Option { name: "bus" })
  before = model.shares(menu)[0]
  expect model.shares([Option { name: "train" }] + menu)[1] - before <= 1e-15
}

test "a train doesn't raise the share of a walk, among any number of buses" {
  model = Model.new([], nests: [(Nest { name: "transit", members: ["bus", "train"] }, 1e-15)])
  menu = [Option { name: "walk" }] + List.filled(each(31, 977, 9998), Option { name: "bus" })
  after = [Option { name: "train" }] + menu
  expect model.shares(after)[1] - model.shares(menu)[0] <= 1e-15
}

test "a walk's share among many buses is right to its last digit or so" {
  model = Model.new([], nests: [(Nest { name: "transit", members: ["bus", "train"] }, 1e-15)])
  menu = [Option { name: "walk" }] + List.filled(977, Option { name: "bus" })
  expect model.shares(menu)[0].is_near(0.4999999999999983, 2e-16)
  expect model.shares([Option { name: "train" }] + menu)[1].is_near(0.4999999999999983, 2e-16)
}

test "a menu of more than 10,000 options has shares too" {
  shares = Model.new([]).shares(List.filled(50_000, Option { name: "bus" }))
  expect shares == List.filled(50_000, 1.0 / 50_000.0)
}

test "a train doesn't raise a walk's share of a market" {
  model = Model.new([], nests: [(Nest { name: "transit", members: ["bus", "train"] }, 1e-15)])
  menu = [Option { name: "walk" }] + List.filled(each(31, 977, 9998), Option { name: "bus" })
  after = [Option { name: "train" }] + menu
  expect model.market_shares([after])["walk"] - model.market_shares([menu])["walk"] <= 1e-15
}

test "a better option doesn't round a nest's members into a tie" {
  model = Model.new([("x", 1.0)], nests: [(Nest { name: "pair", members: ["a", "b"] }, 1e-300)])
  menu =
    [("a", 0.3), ("b", 0.1 + 0.2), ("c", 2.0)].map(((name, x)) => Option { name, attributes: [x] })
  expect model.shares(menu[..2])[0] == 0.0
  expect model.shares(menu)[0] == 0.0
}

test "a blue bus takes its riders from the red one, as far as they're alike" {
  (dissimilarity, car) = each((1.0, 1.0 / 3.0), (0.5, 2.0.sqrt() - 1.0), (1e-300, 0.5))
  model = Model.new([], nests: [(Nest { name: "bus", members: ["red", "blue"] }, dissimilarity)])
  shares = model.shares([Option { name: "red" }, Option { name: "car" }, Option { name: "blue" }])
  expect shares[1].is_near(car, 1e-15) and shares[0] == shares[2]
}

test "shares sum to one at the ends of the floats" {
  extremes = [0.0, 5e-324, 800.0, -800.0, 1e17, F64.max_value(), -F64.max_value()]
  nest = Nest { name: "pair", members: ["a", "b"] }
  model = Model.new([("x", 1.0)], nests: [(nest, each(5e-324, 0.5, 1.0))])
  for a in extremes {
    for b in extremes {
      for c in extremes {
        menu = [("a", a), ("b", b), ("c", c)].map(((name, x)) => Option { name, attributes: [x] })
        expect model.shares(menu).sum().is_near(1.0, 1e-15)
      }
    }
  }
}

// The proof that shares sum to one stands on a check at run time, which must never fail.
test "any finite utilities have shares" (drawn: List<(Mode, F64)>, dissimilarity: F64) {
  model = Model.new(
    [("x", 1.0)],
    nests: travel(if 0.0 < dissimilarity <= 1.0 { dissimilarity } else { 1.0 }, 5e-324).nests,
  )
  menu = drawn.map(((mode, x)) => Option {
    name: mode.name,
    attributes: [x],
    is_available: x.is_finite(),
  })

  if menu.any(option => option.is_available) { expect model.shares(menu) succeeds }
}

test "an unavailable option's attributes aren't read" {
  closed = Option { name: "bus", attributes: [F64.nan()], is_available: false }
  awful = Option { name: "train", attributes: [1e300, 1e300] }
  expect travel(0.5, 0.5).shares([closed, awful]) == [0.0, 1.0]
}

test "a menu that has no shares is refused" {
  model = Model.new([("x", 10.0)])
  good = Option { name: "a", attributes: [1.0] }
  expect model.shares([]) fails :nothing_available
  expect model.shares([Option { ..good, is_available: false }]) fails :nothing_available
  expect model.shares([good, Option { name: "b" }]) fails :bad_attributes(1)
  expect model.shares([good, Option { ..good, attributes: [1.0, 2.0] }]) fails :bad_attributes(1)
  expect model.shares([Option { ..good, attributes: [F64.nan()] }]) fails :bad_attributes(0)
  expect model.shares([good, Option { ..good, attributes: [1e308] }]) fails :utility_overflows(1)
}

test "a model that makes no sense is refused" {
  expect Model.new([("x", 1.0), ("x", 2.0)]) fails :repeated(:weight("x"))
  expect Model.new([], [("a", F64.infinity())]) fails :out_of_range(:constant("a"))
  expect travel(each(0.0, -0.5, 1.01, F64.nan()), 1.0) fails :out_of_range(:dissimilarity("road"))

  nests = ["one", "two"].map(name => (Nest { name, members: ["a"] }, 0.5))
  expect Model.new([], [], nests) fails :nested_twice("a")
}
