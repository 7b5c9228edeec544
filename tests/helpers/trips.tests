// Ordinary records of made-up trips by five modes, drawn from a known model.

import choices { Design, Model, Nest, Option, Record }
import random
import ./textbook

pub const nests: List<Nest> = [
  Nest { name: "road", members: ["car", "taxi"] },
  Nest { name: "transit", members: ["bus", "train"] },
]

pub const design = Design { attributes: ["minutes", "dollars"], constants: ["car"], nests }
pub const truth: List<F64> = [-0.05, -0.2, 0.5, 0.7, 0.4]

pub fn model(point: [F64]) -> Model {
  weights: List<(Text, F64)> = [("minutes", point[0]), ("dollars", point[1])]
  Model.new(weights, [("car", point[2])], [(nests[0], point[3]), (nests[1], point[4])])
}

// People with tastes that the design has no constants for.
pub fn lopsided() -> Model {
  weights: List<(Text, F64)> = [("minutes", -0.02), ("dollars", -0.1)]
  constants: List<(Text, F64)> = [("car", 0.5), ("walk", -1.0), ("bus", 0.5)]
  Model.new(weights, constants, [(nests[0], 0.1), (nests[1], 0.9)])
}

pub fn draw(seed: u16, count: Size) -> List<Record> { draw_from(model(truth), seed, count) }

// Draws choices by the textbook's formula, from menus that lack a mode a quarter of the time.
pub fn draw_from(source: Model, seed: u16, count: Size) -> List<Record> {
  var rng = random.new(seed)
  List.filled_by(count, _ => {
    var options = ["car", "bus", "taxi", "walk", "train"].map(name => {
      attributes: List<F64> = [F64(rng.between(10, 60)), F64(rng.between(0, 10))]
      Option { name, attributes, is_available: rng.chance(0.75) }
    })

    options[rng.below(5)].is_available = true
    chosen = rng.weighted(textbook.shares(source, options)) else panic("an option is available")
    Record { options, chosen }
  })
}
