import choices { Model, Option }
import ./survey
import ./textbook

test "a market's shares are the mean of the textbook's" (seed: u16, extra: u8) {
  model = survey.lopsided()
  menus = survey.draw(seed, 1 + Int(extra) % 20).map(record => record.options)
  market = model.market_shares(menus)
  expect market.keys() == menus[0].map(option => option.name)
  for at, share in market.values() {
    mean = menus.sum(menu => textbook.shares(model, menu)[at]) / F64(menus.size)
    expect share.is_near(mean, 1e-12)
  }
}

// Nine ninths add up to a little more than 1.
test "a name that has the whole market has a share of exactly one" {
  buses = List.filled(each(1..30), Option { name: "bus" })
  expect Model.new([]).market_shares([buses]).values() == [1.0]
}
