// Designs that name options which no record lists.

import choices { Design, FitError, Nest, Option, Record }
import ./helpers/build { tally }
import ./helpers/drivers

fn holding(option: Str, value: F64) -> Design {
  Design { ..drivers.design, constants: [option], held: [(:constant(option), value)] }
}

test "a misspelled held constant is refused, whatever its value" {
  design = holding("Toll road", each(-0.5, 0.0))
  expect choices.fit(design, drivers.records()) fails FitError.never_listed(["Toll road"])
  expect "{FitError.never_listed(["Toll road"])}" == "these options are in no record: Toll road"
}

test "a held constant that's spelled right is used" {
  model = choices.fit(holding("toll road", -0.5), drivers.records()).model
  expect model.weights.map(pair => pair.1.to_fixed(6)) == ["-0.159861", "-0.549306"]
  expect model.trade_off("minutes", "dollars").to_fixed(6) == "0.291024"
}

test "unlisted members come first, and then held constants in the design's order" {
  design = Design {
    ..drivers.design,
    constants: ["tram", "ferry", "hov lane"],
    nests: [Nest { name: "fast", members: ["toll road", "hov lane"] }],
    held: [(:constant("hov lane"), 1.0), (:constant("ferry"), 0.0), (:constant("tram"), 0.3)],
  }

  expect choices.fit(design, drivers.records()) fails FitError.never_listed([
    "hov lane", "tram", "ferry",
  ])
}

test "an option that's only ever unavailable can have a held constant" {
  var records = drivers.records()
  records[5].options.push(Option { name: "tram", is_available: false })
  model = choices.fit(holding("tram", 0.3), records).model
  expect model.trade_off("minutes", "dollars").is_near(0.2, 1e-9)
  expect model.constant("tram") == 0.3
}

test "an unlisted option's constant has no effect if it isn't held" {
  design = Design { ..drivers.design, constants: ["tram"] }
  expect choices.fit(design, drivers.records()) fails FitError.no_effect([:constant("tram")])
}

test "a rejected record is reported before a misspelled held constant" {
  var flawed = Record { options: drivers.roads(2.0), chosen: 1 }
  flawed.options[1].is_available = false
  expect choices.fit(
    holding("Toll road", -0.5),
    drivers.records() + [flawed],
  ) fails FitError.rejected([choices.Rejection { index: 6, reason: :chose_unavailable }])
}

// The records list the tram only as unavailable, and the last three not at all.
type Mode = car | bus | walk | tram | ferry | boat | bike
type Constant = absent | free | held(i8)
data Role { constant: Constant, is_nested: Bool }

fn commuters() -> List<Record> {
  menu = [Mode.car, Mode.bus, Mode.walk].map(mode => Option { name: mode.name })
  closed = Option { name: "tram", is_available: false }
  tally(menu, [3, 2, 1]) + tally(menu + [closed], [1, 1, 1])
}

fn with_roles(roles: [Role]) -> Design {
  var design = Design { attributes: [] }, nest = Nest { name: "alike", members: [] }
  for at, role in roles {
    name = Mode.all[at].name
    if role.is_nested { nest.members.push(name) }
    if role.constant is not :absent { design.constants.insert(0, name) }
    if role.constant is :held(value) { design.held.push((:constant(name), F64(value) / 64.0)) }
  }

  design.nests.push(nest)
  design.held.push((:dissimilarity("alike"), 0.5))
  design
}

test "a design is fitted only if the records list each of its options" (roles: [Role; 7]) {
  design = with_roles(roles[..each(4..=7)])
  unlisted: List<Text> = ["ferry", "boat", "bike"]
  members = design.nests[0].members.filter(name => unlisted.has(name))
  others = design.constants.filter(name => unlisted.has(name) and not members.has(name))
  held = others.filter(name => design.held.any(pair => pair.0 == :constant(name)))

  _ = choices.fit(design, commuters()) catch FitError(reason) {
    if (members + held).is_empty() {
      expect reason is not :never_listed(_)
      expect others.all(name => reason is :no_effect(idle) and idle.has(:constant(name)))
    } else {
      expect reason == :never_listed(members + held)
    }

    return
  }

  expect members + others == []
}
