// The shares of a whole market, whose menus each stand for one person or for many.

part of choices

import ./numeric/factors
import ./numeric/proportions
import ./numeric/tally { Tally }

// Why a population has no shares. The number is a menu's index.
pub type MarketError = no_menus | bad_menu(Int, MenuError) | bad_factor(Int)

pub MarketError is Shown {
  fn text(self) -> Text {
    match self {
      :no_menus => "there are no menus"
      :bad_menu(index, reason) => "menu {index}: {reason}"
      :bad_factor(index) => "menu {index} needs a factor that's finite and not negative"
    }
  }
}

spec fn is_listed(name: Str, menus: [List<Option>]) -> Bool {
  any menu in menus {
    any option in menu { option.name == name }
  }
}

spec fn is_on_offer(name: Str, menus: [List<Option>]) -> Bool {
  any menu in menus {
    any option in menu { option.name == name and option.is_available }
  }
}

// Returns the share of a population that's expected to choose each name, given each person's menu.
// Names are in the order in which they first appear.
pub fn Model.market_shares(self, menus: [List<Option>]) -> Map<Text, F64> fails MarketError {
  claim never fails :bad_factor(_)
  claim (fails :no_menus) == menus.is_empty()
  claim (fails :bad_menu(_, _)) == any menu in menus { not @accepts(menu) }
  claim if fails :bad_menu(index, fault) {
    0 <= index < menus.size and not @accepts(menus[index]) and @finds_fault(menus[index], fault)
  }

  claim if succeeds { proportions.make_a_whole(result.values()) }
  claim if succeeds {
    every name: Text { result.has(name) == is_listed(name, menus) }
  }

  claim if succeeds {
    every name, share in result { share == 0.0 or is_on_offer(name, menus) }
  }

  if menus.is_empty() { fail :no_menus }

  // Dividing by the number of menus would leave the long sums' rounding in the shares.
  proportions.by_name(@head_counts(menus))
}

// Returns the number of people who are expected to choose each name.
fn Model.head_counts(self, menus: [List<Option>]) -> Map<Text, Tally> fails MarketError {
  claim never fails :no_menus
  claim never fails :bad_factor(_)
  claim (fails :bad_menu(_, _)) == any menu in menus { not @accepts(menu) }
  claim if fails :bad_menu(index, fault) {
    0 <= index < menus.size and not @accepts(menus[index]) and @finds_fault(menus[index], fault)
  }

  claim if succeeds {
    every name: Text { result.has(name) == is_listed(name, menus) }
  }

  claim if succeeds {
    every name, count in result { count == Tally {} or is_on_offer(name, menus) }
  }

  var totals = Map<Text, Tally>()
  for index, menu in menus {
    shares = @shares(menu) catch reason { fail :bad_menu(index, reason) }
    for at, option in menu {
      invariant every name, count in totals { count == Tally {} or is_on_offer(name, menus) }

      totals.get_or_insert(option.name, Tally {}).add(shares[at])
    }
  }

  totals
}

// A part of a market that faces one menu. Its factor is how many choices it stands for.
pub data Segment { menu: List<Option>, factor: F64 = 1.0 }

spec fn Segment.lists(self, name: Str) -> Bool {
  any option in @menu { option.name == name }
}

spec fn Segment.offers(self, name: Str) -> Bool {
  @factor > 0.0 and any option in @menu { option.name == name and option.is_available }
}

spec fn Model.accepts_segment(self, segment: Segment) -> Bool {
  @accepts(segment.menu) and is_sound_amount(segment.factor)
}

// Whether a segment has the fault that a failure names.
spec fn Model.blames(self, segments: [Segment], error: MarketError) -> Bool {
  match error {
    :no_menus => every segment in segments { @accepts_segment(segment) and segment.factor == 0.0 }
    :bad_menu(index, fault) => 0 <= index < segments.size
      and not @accepts(segments[index].menu)
      and @finds_fault(segments[index].menu, fault)
    :bad_factor(index) => 0 <= index < segments.size and not is_sound_amount(segments[index].factor)
  }
}

// Returns `market_shares`, with each menu counting by its factor.
pub fn Model.expanded_shares(self, segments: [Segment]) -> Map<Text, F64> fails MarketError {
  claim succeeds
    == ((every segment in segments { @accepts_segment(segment) })
      and any segment in segments { segment.factor > 0.0 })
  claim if fails error { @blames(segments, error) }
  claim if succeeds { proportions.make_a_whole(result.values()) }
  claim if succeeds {
    every name: Text {
      result.has(name) == any segment in segments { segment.lists(name) }
    }
  }

  claim if succeeds {
    every name, share in result {
      share == 0.0 or any segment in segments { segment.offers(name) }
    }
  }

  totals = @expanded_counts(segments)
  if segments.all(segment => segment.factor == 0.0) { fail :no_menus }
  proportions.by_name(totals)
}

// Returns `head_counts`, for factors that average 1. A tally is exact for totals of that size, and
// would round if a few large factors made the rest tiny.
fn Model.expanded_counts(self, segments: [Segment]) -> Map<Text, Tally> fails MarketError {
  claim never fails :no_menus
  claim succeeds == every segment in segments { @accepts_segment(segment) }
  claim if fails error { @blames(segments, error) }
  claim if succeeds {
    every name: Text {
      result.has(name) == any segment in segments { segment.lists(name) }
    }
  }

  claim if succeeds {
    every name, count in result {
      count == Tally {} or any segment in segments { segment.offers(name) }
    }
  }

  scaled = factors.averaging_one(segments.map(segment => segment.factor))
  var totals = Map<Text, Tally>()
  for index, segment in segments {
    shares = @shares(segment.menu) catch reason { fail :bad_menu(index, reason) }
    if is_bad_amount(segment.factor) { fail :bad_factor(index) }

    for at, option in segment.menu {
      edit total = totals.get_or_insert(option.name, Tally {})
      if option.is_available and segment.factor > 0.0 { total.add(scaled[index] * shares[at]) }
    }
  }

  totals
}
