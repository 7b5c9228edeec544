import choices { Model, Nest, Option }
import ./helpers/trips

fn menu(names: [Str]) -> List<Option> { names.map(name => Option { name }) }

// Buses and trains are perfect substitutes, and together as attractive as cars.
fn town() -> Model {
  Model.new([], nests: [(Nest { name: "transit", members: ["bus", "train"] }, 1e-300)])
}

test "a new option stands alone until it's put in a nest" {
  options = menu(["car", "bus", "tram"])
  expect town().shares(options) == [1.0 / 3.0; 3]
  expect town().with_option("tram", 0.0, "transit").shares(options) == [0.5, 0.25, 0.25]
}

test "an option's constant and nest can be replaced" {
  model = town().with_option("bus", 5.0, "transit").with_option("bus", 2.0.ln(), none)
  expect model.constant("bus") == 2.0.ln()
  expect model.shares(menu(["car", "bus", "train"])) == [0.25, 0.5, 0.25]
}

test "an option moves to the nest that's named, and the rest of the model stays" {
  model = trips.lopsided().with_option("taxi", 0.25, "transit")
  expect model.weights == [("minutes", -0.02), ("dollars", -0.1)]
  expect model.constants == [("car", 0.5), ("walk", -1.0), ("bus", 0.5), ("taxi", 0.25)]
  expect model.nests == [
    (Nest { name: "road", members: ["car"] }, 0.1),
    (Nest { name: "transit", members: ["bus", "train", "taxi"] }, 0.9),
  ]
}

test "a misspelled nest and a constant that isn't a number are refused" {
  expect town().with_option("tram", 0.0, "trnasit") fails :unknown(:dissimilarity("trnasit"))
  expect town().with_option("tram", F64.nan(), none) fails :out_of_range(:constant("tram"))
}

test "market shares average over everyone, and add up options of one name" {
  closed = Option { name: "ferry", is_available: false }
  shares = town().market_shares([menu(["car", "bus", "bus"]), menu(["bus"]) + [closed]])
  expect shares.keys() == ["car", "bus", "ferry"]
  expect shares.values() == [0.25, 0.75, 0.0]
}

test "a market needs menus, and each needs an option" {
  expect town().market_shares([]) fails :no_menus
  expect town().market_shares([menu(["car"]), []]) fails :bad_menu(1, :nothing_available)
}
