// Designs that name options which no record lists.

import choices { Design, FitError, Nest, Option, Record }
import ./survey

fn roads(toll: F64) -> List<Option> {
  [
    Option { name: "free road", attributes: [40.0, 0.0] },
    Option { name: "toll road", attributes: [30.0, toll] },
  ]
}

// These are the six records of the README's first example.
fn drivers() -> List<Record> {
  survey.tally(roads(2.0), [1, 1]) + survey.tally(roads(4.0), [3, 1])
}

fn holding(option: Str, value: F64) -> Design {
  Design {
    attributes: ["minutes", "dollars"],
    constants: [option],
    held: [(:constant(option), value)],
  }
}

test "a misspelled held constant is refused, whatever its value" {
  design = holding("Toll road", each(-0.5, 0.0))
  expect choices.fit(design, drivers()) fails FitError.never_listed(["Toll road"])
}

test "a held constant that's spelled right is used" {
  model = choices.fit(holding("toll road", -0.5), drivers()).model
  expect model.weights.map(pair => pair.1.to_fixed(6)) == ["-0.159861", "-0.549306"]
  expect model.trade_off("minutes", "dollars").to_fixed(6) == "0.291024"
}

test "unlisted members come first, and then held constants in the design's order" {
  design = Design {
    attributes: ["minutes", "dollars"],
    constants: ["tram", "ferry", "hov lane"],
    nests: [Nest { name: "fast", members: ["toll road", "hov lane"] }],
    held: [(:constant("hov lane"), 1.0), (:constant("ferry"), 0.0), (:constant("tram"), 0.3)],
  }

  expect choices.fit(design, drivers()) fails FitError.never_listed(["hov lane", "tram", "ferry"])
}

test "an option that's only ever unavailable can have a held constant" {
  var records = drivers()
  records[5].options.push(Option { name: "tram", is_available: false })
  model = choices.fit(holding("tram", 0.3), records).model
  expect model.trade_off("minutes", "dollars").is_near(0.2, 1e-9)
  expect model.constant("tram") == 0.3
}

test "an unlisted option's constant has no effect if it isn't held" {
  design = Design { attributes: ["minutes", "dollars"], constants: ["tram"] }
  expect choices.fit(design, drivers()) fails FitError.no_effect([:constant("tram")])
}

test "a rejected record is reported before a misspelled held constant" {
  var flawed = Record { options: roads(2.0), chosen: 1 }
  flawed.options[1].is_available = false
  expect choices.fit(holding("Toll road", -0.5), drivers() + [flawed]) fails FitError.rejected([
    choices.Rejection { index: 6, reason: :chose_unavailable },
  ])
}
