import choices { Option, Record, Rejection, Response }
import ./helpers/drivers

test "every flawed record is rejected by its index" {
  open = Option { name: "car", attributes: [1.0] }
  closed = Option { name: "bus", is_available: false }
  endless = Option { name: "walk", attributes: [F64.infinity()] }
  records = [
    Record { options: [open, closed], chosen: 0 },
    Record { options: [open, closed], chosen: 1 },
    Record { options: [open], chosen: 0 },
    Record { options: [open], chosen: each(-1, 1, Int.max_value()) },
    Record { options: [], chosen: 0 },
    Record { options: [open, endless], chosen: 0 },
    Record { options: [Option { name: "bike" }, open], chosen: 1 },
    Record { options: [endless, closed], chosen: 1 },
  ]

  expect choices.rejections(records, 1) == [
    Rejection { index: 1, reason: :chose_unavailable },
    Rejection { index: 3, reason: :chose_unlisted },
    Rejection { index: 4, reason: :chose_unlisted },
    Rejection { index: 5, reason: :bad_attributes(1) },
    Rejection { index: 6, reason: :bad_attributes(0) },
    Rejection { index: 7, reason: :chose_unavailable },
  ]
}

test "a survey's bad factors are rejected by index with its other flaws" {
  expect choices.survey_rejections(drivers.flawed(), 2) == [
    Rejection { index: 1, reason: :bad_factor },
    Rejection { index: 3, reason: :bad_factor },
    Rejection { index: 6, reason: :chose_unavailable },
    Rejection { index: 7, reason: :chose_unavailable },
  ]
}

test "a factor is bad just if it's negative or isn't finite, and other flaws come first" {
  (factor, is_bad) = each(
    (0.0, false),
    (-0.0, false),
    (5e-324, false),
    (F64.max_value(), false),
    (-5e-324, true),
    (F64.infinity(), true),
    (-F64.infinity(), true),
  )
  response = Response { record: drivers.records()[0], factor }
  expect choices.survey_rejections([response], 2).size == Int(is_bad)
  expect choices.survey_rejections([response], 3)
    == [Rejection { index: 0, reason: :bad_attributes(0) }]
}

test "with filling, a gap is no flaw, and hides none" {
  expect choices.survey_rejections(drivers.flawed_with_gaps(), 2, gaps: :fill) == [
    Rejection { index: 1, reason: :bad_attributes(1) },
    Rejection { index: 2, reason: :chose_unavailable },
    Rejection { index: 3, reason: :bad_factor },
    Rejection { index: 4, reason: :bad_attributes(1) },
  ]

  expect choices.survey_rejections(drivers.flawed_with_gaps(), 2).size == 6
}

test "a gap excuses no other flaw of its own option" {
  attributes: List<F64> = each([F64.nan(), -F64.infinity()], [F64.nan()], [F64.nan(), 1.0, 1.0])
  record = Record { options: [Option { name: "car", attributes }], chosen: 0 }
  expect choices.survey_rejections([Response { record, factor: each(0.0, 1.0) }], 2, gaps: :fill)
    == [Rejection { index: 0, reason: :bad_attributes(0) }]
}
