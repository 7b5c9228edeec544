import choices { Option, Record, Rejection }

test "every flawed record is rejected by its index" {
  open = Option { name: "car", attributes: [1.0] }
  closed = Option { name: "bus", is_available: false }
  endless = Option { name: "walk", attributes: [F64.infinity()] }
  records = [
    Record { options: [open, closed], chosen: 0 },
    Record { options: [open, closed], chosen: 1 },
    Record { options: [open], chosen: 0 },
    Record { options: [open], chosen: each(-1, 1, Int.max_value()) },
    Record { options: [], chosen: 0 },
    Record { options: [open, endless], chosen: 0 },
    Record { options: [Option { name: "bike" }, open], chosen: 1 },
    Record { options: [endless, closed], chosen: 1 },
  ]

  expect choices.rejections(records, 1) == [
    Rejection { index: 1, reason: :chose_unavailable },
    Rejection { index: 3, reason: :chose_unlisted },
    Rejection { index: 4, reason: :chose_unlisted },
    Rejection { index: 5, reason: :bad_attributes(1) },
    Rejection { index: 6, reason: :bad_attributes(0) },
    Rejection { index: 7, reason: :chose_unavailable },
  ]
}
