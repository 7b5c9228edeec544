import choices { Model, Option, Segment }
import random
import ./helpers/drivers
import ./helpers/trips
import ./helpers/textbook

test "a market's shares are the mean of the textbook's" (seed: u16, extra: u8) {
  model = trips.lopsided()
  menus = trips.draw(seed, 1 + Int(extra) % 20).map(record => record.options)
  market = model.market_shares(menus)
  expect market.keys() == menus[0].map(option => option.name)
  for at, share in market.values() {
    mean = menus.sum(menu => textbook.shares(model, menu)[at]) / F64(menus.size)
    expect share.is_near(mean, 1e-12)
  }
}

// Nine ninths add up to a little more than 1.
test "a name that has the whole market has a share of exactly one" {
  buses = List.filled(each(1..30), Option { name: "bus" })
  expect Model.new([]).market_shares([buses]).values() == [1.0]
}

fn segments(factors: [F64; 3]) -> List<Segment> {
  tram: List<Option> = [Option { name: "tram", attributes: [5.0, 0.0] }]
  menus = [drivers.roads(2.0), drivers.roads(4.0), tram]
  List.filled_by(3, at => Segment { menu: menus[at], factor: factors[at] })
}

fn drivers_model() -> Model {
  choices.fit_survey(drivers.design, drivers.responses()).model
}

test "menus count by their factors, of any size, and one of 0 still lists its names" {
  unit = each(1.0, 5e-324, 5e307)
  market = drivers_model().expanded_shares(segments([unit, 3.0 * unit, 0.0]))
  expect market.keys() == ["free road", "toll road", "tram"]
  expect market["free road"].is_near(0.6875, 1e-12) and market["toll road"].is_near(0.3125, 1e-12)
  expect market["tram"] == 0.0
}

test "a bad factor is refused by its index, and factors of 0 leave no menus" {
  model = drivers_model()
  bad = each(-3.0, F64.nan(), F64.infinity())
  expect model.expanded_shares(segments([1.0, bad, 0.0])) fails :bad_factor(1)
  expect model.expanded_shares(segments([0.0, -0.0, 0.0])) fails :no_menus
  expect model.expanded_shares([]) fails :no_menus
}

test "the first menu at fault is named, whatever the factors" {
  model = drivers_model()
  empty = Segment { menu: [], factor: each(0.0, 1.0, -1.0) }
  expect model.expanded_shares([empty]) fails :bad_menu(0, :nothing_available)
  expect model.expanded_shares(segments([1.0, 1.0, -1.0]) + [empty]) fails :bad_factor(2)
}

test "a market with factors has the weighted mean of the textbook's shares" (seed: u16, extra: u8) {
  var rng = random.new(seed)
  model = trips.lopsided()
  parts = trips.draw(seed, 1 + Int(extra) % 20)
    .map(record => Segment { menu: record.options, factor: 1e9.pow(rng.float()) })
  market = model.expanded_shares(parts).values()
  for at, share in market {
    total = parts.sum(one => one.factor * textbook.shares(model, one.menu)[at])
    expect share.is_near(total / parts.sum(one => one.factor), 1e-12)
  }

  rescaled =
    model.expanded_shares(parts.map(one => Segment { ..one, factor: one.factor * 0.37e290 }))
  for at, share in rescaled.values() { expect share.is_near(market[at], 1e-15) }

  parts_and_none = parts.flat_map(one => [Segment { ..parts[0], factor: 0.0 }, one].list())
  expect model.expanded_shares(parts_and_none).values() == market
}

test "equal factors give the shares that no factors do" (seed: u16) {
  model = trips.lopsided()
  menus = trips.draw(seed, 7).map(record => record.options)
  expect model.expanded_shares(menus.map(menu => Segment { menu, factor: 0.1 }))
    == model.market_shares(menus)
}

// The proof that shares sum to one stands on a check at run time, which must never fail.
test "any floats as factors give shares or a refusal" (factors: [F64; 3]) {
  is_sound = factors.all(factor => factor.is_finite() and factor >= 0.0)
    and factors.any(factor => factor > 0.0)
  market = drivers_model().expanded_shares(segments(factors)) catch choices.MarketError(_) {
    expect not is_sound
    return
  }

  expect is_sound and market.values().sum().is_near(1.0, 1e-15)
}
