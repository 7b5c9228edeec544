import choices { Design, ExpansionError, Nest, Option, Record, Rejection, Response, Segment }
import ./helpers/drivers

const menu: List<Option> = ["car", "bus", "train"].map(name => Option { name })
const counted: List<(Text, F64)> = [("car", 400.0), ("bus", 300.0), ("train", 300.0)]

fn travelers(factors: [F64; 4] = [1.0, 3.0, 1.0, 1.0]) -> List<Response> {
  List.filled_by(4, at => {
    Response { record: Record { options: menu, chosen: max(0, at - 1) }, factor: factors[at] }
  })
}

fn expanded(responses: [Response], totals: [(Text, F64)]) -> List<F64> {
  choices.expand(responses, totals).map(response => response.factor)
}

test "an expanded survey predicts its known totals" {
  responses = choices.expand(travelers(), counted)
  expect responses == travelers([100.0, 300.0, 300.0, 300.0])

  transit = Nest { name: "transit", members: ["bus", "train"] }
  fit = choices.fit_survey(Design { attributes: [], nests: [transit] }, responses)
  found = fit.estimates[:dissimilarity("transit")]
  expect found.value.to_fixed(6) == "0.584963"
  expect (try found.standard_error).to_fixed(5) == "1.76693"
  expect fit.log_likelihood.to_fixed(6) == "-4.355600"
  expect fit.model.shares(menu).map(share => share.to_fixed(9))
    == ["0.400000000", "0.300000000", "0.300000000"]
}

test "every chosen name needs a total, and every positive total a name that was chosen" {
  expect expanded(travelers(), [("car", 400.0), ("tram", 50.0)]) fails :no_total(["bus", "train"])
  expect expanded(travelers(), counted + [("tram", 50.0)]) fails :never_chosen(["tram"])
  expect expanded(travelers(), counted + [("tram", 0.0)]) == [100.0, 300.0, 300.0, 300.0]
}

test "totals can be shares, and can be 0" {
  found = expanded(travelers(), [("car", 0.8), ("bus", 0.2), ("train", 0.0)])
  for at, expected in [0.2, 0.6, 0.2, 0.0] { expect found[at].is_near(expected, 1e-15 * expected) }
}

test "a factor of 0 stays 0, and chooses nothing" {
  responses = travelers([0.0, 3.0, 0.0, 0.0])
  expect expanded(responses, [("car", 400.0), ("bus", 0.0)]) == [0.0, 400.0, 0.0, 0.0]
  expect expanded(responses, counted) fails :never_chosen(["bus", "train"])
  expect expanded([], []) == []
}

test "flawed records are refused first" {
  expect expanded(drivers.flawed(), [("tram", -1.0)]) fails :rejected(all)
    and all == choices.survey_rejections(drivers.flawed(), 2)
}

test "attributes aren't looked at, and don't hide a bad factor" {
  var responses = travelers()
  responses[0].record.options[0].attributes = [F64.nan()]
  expect expanded(responses, counted) == [100.0, 300.0, 300.0, 300.0]

  responses[0].factor = F64.infinity()
  responses[2].record.chosen = 3
  expect expanded(responses, counted) fails :rejected([
    Rejection { index: 0, reason: :bad_factor },
    Rejection { index: 2, reason: :chose_unlisted },
  ])
}

test "bad totals are refused next, and each is named once" {
  totals: List<(Text, F64)> = [
    ("tram", 1.0),
    ("ferry", each(-1.0, F64.nan(), F64.infinity())),
    ("car", 1.0),
    ("tram", 1.0),
    ("tram", 1.0),
  ]
  expect expanded(travelers(), totals) fails :bad_totals(["tram", "ferry"])
}

test "factors and totals at the ends of the floats are expanded" {
  (huge, tiny) = (F64.max_value(), 5e-324)
  totals: List<(Text, F64)> = [("car", 1.0), ("bus", huge), ("train", tiny)]
  expect expanded(travelers([huge, huge, tiny, huge]), totals) == [0.5, 0.5, huge, tiny]

  totals_too: List<(Text, F64)> = [("car", huge)]
  expect expanded(travelers([huge, tiny, 0.0, 0.0]), totals_too) == [huge, tiny, 0.0, 0.0]
}

type Mode = car | bus | train

// A menu may have the chosen name alone, or twice.
test "the factors of each name are multiplied by one number, to reach its total" (
  drawn: List<(Mode, List<Mode>, u8, Text?)>,
  amounts: [u16; 3],
) {
  responses = drawn.map(((mode, others, factor, respondent)) => {
    options = (others + [mode]).map(one => Option { name: one.name })
    Response { record: Record { options, chosen: others.size }, factor: F64(factor), respondent }
  })

  sums = Mode.all.map(mode => drawn.filter(one => one.0 == mode).sum(one => F64(one.2)))
  totals = Mode.all
    .filter(mode => sums[Int(mode)] > 0.0)
    .map(mode => (Text(mode.name), F64(amounts[Int(mode)])))
  found = choices.expand(responses, totals)
  for at, (mode, _, factor, _) in drawn {
    expected = if factor == 0 {
      0.0
    } else {
      F64(factor) * F64(amounts[Int(mode)]) / sums[Int(mode)]
    }

    expect found[at].factor.is_near(expected, 1e-15 * expected)
    expect found[at] == Response { ..responses[at], factor: found[at].factor }
  }
}

test "a refused expansion says what's wrong" {
  expect "{ExpansionError.rejected([Rejection { index: 2, reason: :chose_unavailable }])}"
    == "record 2 chose an unavailable option"
  expect "{ExpansionError.bad_totals(["bus", "car"])}"
    == "these options each need one total that's finite and not negative: bus, car"
  expect "{ExpansionError.no_total(["bus"])}" == "these options were chosen, but have no total: bus"
  expect "{ExpansionError.never_chosen(["tram"])}"
    == "these options have a total, but nobody chose them: tram"
}

fn car_or_bus(fare: F64) -> List<Option> {
  [Option { name: "car", attributes: [5.0] }, Option { name: "bus", attributes: [fare] }]
}

test "the README's on-board survey predicts the town's shares, and not the survey's" {
  drives = [("Ann", 1.0, 0), ("Bo", 3.0, 0), ("Bo", 3.0, 0), ("Cy", 3.0, 0)]
  rides = [("Di", 1.0, 1), ("Di", 1.0, 1), ("Ed", 1.0, 1), ("Flo", 3.0, 1)]
  responses = (drives[..] + rides).map(((name, fare, chosen)) => {
    Response { record: Record { options: car_or_bus(fare), chosen }, respondent: Text(name) }
  })

  town = choices.expand(responses, [("car", 8000.0), ("bus", 2000.0)])
  model = choices.fit_survey(Design { attributes: ["dollars"], constants: ["bus"] }, town).model
  today = town.map(one => Segment { menu: one.record.options, factor: one.factor })
  cheap = today.map(segment => Segment { ..segment, menu: car_or_bus(1.0) })
  expect model.expanded_shares(today)["bus"].is_near(0.2, 1e-10)
  expect model.expanded_shares(cheap)["bus"].is_near(1500.0 / 3500.0, 1e-10)
}
