import choices { FitError, MarketError, MenuError, ModelError, Rejection, TradeOffError }

test "a failure names what's at fault" {
  expect "{FitError.never_differs(["income", "age"])}"
    == "impossible to estimate what never differs within any menu: income, age"
  expect "{FitError.confounded([:weight("seats"), :constant("bus")])}"
    == "the records can't tell apart the weight of seats, the constant of bus"
  expect "{ModelError.out_of_range(:dissimilarity("transit"))}"
    == "the dissimilarity of transit must be above 0 and at most 1"
  expect "{MarketError.bad_menu(4, :nothing_available)}" == "menu 4: no option is available"
}

test "a long list of rejected records is cut short, and counted" {
  all = List.filled_by(1000, at => Rejection { index: 7 + at, reason: :chose_unavailable })
  message = "{FitError.rejected(all)}"
  expect message.starts_with("record 7 chose an unavailable option; record 8")
  expect message.ends_with("; and 997 more")
}

test "each other reason for no fit has its own words" {
  expect "{FitError.no_records}" == "there are no records"
  fields = ["minutes", "dollars"].map(attribute => choices.Field { option: "ferry", attribute })
  expect "{FitError.unfillable(fields)}"
    == "no value is given to fill the gaps in the minutes of ferry, the dollars of ferry"
  expect "{FitError.never_listed(["txai", "buss"])}" == "these options are in no record: txai, buss"
  expect "{FitError.no_effect([:constant("Car")])}"
    == "no menu's shares depend on the constant of Car"
  expect "{FitError.unbounded([:weight("coupon")])}"
    == "some choices are predicted perfectly, so nothing bounds the weight of coupon"
  expect "{FitError.collapsed([:dissimilarity("road")])}"
    == "the records push the dissimilarity of road toward zero"
  expect "{FitError.too_extreme([:weight("price")])}"
    == "the numbers are too large or too small to compute the weight of price"
  expect "{FitError.not_converged}" == "the search didn't reach a peak of the likelihood"
}

test "three rejected records are shown in full" {
  all: List<Rejection> = [
    Rejection { index: 2, reason: :chose_unlisted },
    Rejection { index: 5, reason: :bad_attributes(1) },
    Rejection { index: 6, reason: :chose_unavailable },
  ]

  expect "{FitError.rejected(all)}".split_text("; ").list() == [
    "record 2 chose an option that it doesn't list",
    "in record 5, option 1 needs one finite number for each attribute",
    "record 6 chose an unavailable option",
  ]
}

test "a bad model, menu or trade-off says what's wrong with it" {
  expect "{ModelError.repeated(:weight("x"))}" == "the weight of x is listed twice"
  expect "{ModelError.out_of_range(:constant("bus"))}" == "the constant of bus must be finite"
  expect "{ModelError.nested_twice("bus")}" == "bus is in two nests"
  expect "{ModelError.unknown(:weight("euros"))}" == "the weight of euros isn't part of the model"
  expect "{MenuError.utility_overflows(3)}" == "the utility of option 3 is too large for a float"
  expect "{MarketError.no_menus}" == "there are no menus"
  expect "{TradeOffError.unknown_attribute("euros")}" == "the model has no attribute named euros"
  expect "{TradeOffError.weightless("color")}"
    == "color has no weight, so nothing can be valued in it"
}

test "a bad factor is named by its index" {
  expect "{Rejection { index: 3, reason: :bad_factor }}"
    == "record 3 needs a factor that's finite and not negative"
  expect "{MarketError.bad_factor(1)}" == "menu 1 needs a factor that's finite and not negative"
}
