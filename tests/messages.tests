import choices { FitError, MarketError, ModelError, Rejection }

test "a failure names what's at fault" {
  expect "{FitError.never_differs(["income", "age"])}"
    == "impossible to estimate what never differs within any menu: income, age"
  expect "{FitError.confounded([:weight("seats"), :constant("bus")])}"
    == "the records can't tell apart the weight of seats, the constant of bus"
  expect "{ModelError.out_of_range(:dissimilarity("transit"))}"
    == "the dissimilarity of transit must be above 0 and at most 1"
  expect "{MarketError.bad_menu(4, :nothing_available)}" == "menu 4: no option is available"
}

test "a long list of rejected records is cut short, and counted" {
  all = List.filled_by(1000, at => Rejection { index: 7 + at, reason: :chose_unavailable })
  message = "{FitError.rejected(all)}"
  expect message.starts_with("record 7 chose an unavailable option; record 8")
  expect message.ends_with("; and 997 more")
}
