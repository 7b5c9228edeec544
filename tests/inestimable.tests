// Records that don't settle the parameters that they're asked for.

import choices { Design, FitError, Option, Record }
import ./survey

// Income differs between menus, and wifi only between available and unavailable options.
fn with_income_and_wifi() -> (Design, List<Record>) {
  design = Design { ..survey.design, attributes: ["minutes", "dollars", "income", "wifi"] }
  records = survey.revised(survey.draw(1, 150), (option, index) => {
    option.attributes + [F64(index), if option.is_available { 0.1 } else { 1.0 }]
  })

  (design, records)
}

test "each attribute that never differs within a menu is named" {
  (design, records) = with_income_and_wifi()
  expect choices.fit(design, records) fails FitError.never_differs(["income", "wifi"])
}

test "nothing differs in menus of one option" {
  records =
    [1.0, 2.0].map(x => Record { options: [Option { name: "a", attributes: [x] }], chosen: 0 })
  expect choices.fit(Design { attributes: ["x"] }, records) fails FitError.never_differs(["x"])
}

test "holding those weights lets the rest be fitted" {
  (design, records) = with_income_and_wifi()
  holding = Design { ..design, held: [(:weight("income"), 0.0), (:weight("wifi"), 0.3)] }
  expected = survey.point_of(choices.fit(survey.design, survey.draw(1, 150)).model)
  point = survey.point_of(choices.fit(holding, records).model)
  expect point[2..4] == [0.0, 0.3]
  for k, value in point[..2] + point[4..] { expect value.is_near(expected[k], 1e-10) }
}
