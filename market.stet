// The shares of a whole market, whose menus each stand for one person or for many.

part of choices

import ./numeric/factors
import ./numeric/proportions
import ./numeric/tally { Tally }

// Why a population has no shares. The number is a menu's index.
pub type MarketError = no_menus | bad_menu(Int, MenuError) | bad_factor(Int)

pub MarketError is Shown {
  fn text(self) -> Text {
    match self {
      :no_menus => "there are no menus"
      :bad_menu(index, reason) => "menu {index}: {reason}"
      :bad_factor(index) => "menu {index} needs a factor that's finite and not negative"
    }
  }
}

spec fn is_listed(name: Str, menus: [List<Option>]) -> Bool {
  any menu in menus {
    any option in menu { option.name == name }
  }
}

spec fn is_on_offer(name: Str, menus: [List<Option>]) -> Bool {
  any menu in menus {
    any option in menu { option.name == name and option.is_available }
  }
}

// Returns the share of a population that's expected to choose each name, given each person's menu.
// Names are in the order in which they first appear.
pub fn Model.market_shares(self, menus: [List<Option>]) -> Map<Text, F64> fails MarketError {
  claim never fails :bad_factor(_)
  claim (fails :no_menus) == menus.is_empty()
  claim (fails :bad_menu(_, _)) == any menu in menus { not @accepts(menu) }
  claim if fails :bad_menu(index, fault) {
    0 <= index < menus.size and not @accepts(menus[index]) and @finds_fault(menus[index], fault)
  }

  claim if succeeds { proportions.make_a_whole(result.values()) }
  claim if succeeds {
    every name: Text { result.has(name) == is_listed(name, menus) }
  }

  claim if succeeds {
    every name, share in result { share == 0.0 or is_on_offer(name, menus) }
  }

  if menus.is_empty() { fail :no_menus }

  var counts = Map<Text, Tally>()
  for index, menu in menus {
    invariant every name: Text { counts.has(name) == is_listed(name, menus[..index]) }
    invariant every name, count in counts { count == Tally {} or is_on_offer(name, menus) }

    @count_choices(menu, 1.0, edit counts) catch reason { fail :bad_menu(index, reason) }
  }

  // Dividing by the number of menus would leave the long sums' rounding in the shares.
  proportions.by_name(counts)
}

// A part of a market that faces one menu. Its factor is how many choices it stands for.
pub data Segment { menu: List<Option>, factor: F64 = 1.0 }

spec fn Segment.lists(self, name: Str) -> Bool {
  any option in @menu { option.name == name }
}

spec fn Segment.offers(self, name: Str) -> Bool {
  @factor > 0.0 and any option in @menu { option.name == name and option.is_available }
}

spec fn Model.accepts_segment(self, segment: Segment) -> Bool {
  @accepts(segment.menu) and is_sound_amount(segment.factor)
}

// Whether a segment has the fault that a failure names.
spec fn Model.blames(self, segments: [Segment], error: MarketError) -> Bool {
  match error {
    :no_menus => every segment in segments { @accepts_segment(segment) and segment.factor == 0.0 }
    :bad_menu(index, fault) => 0 <= index < segments.size
      and not @accepts(segments[index].menu)
      and @finds_fault(segments[index].menu, fault)
    :bad_factor(index) => 0 <= index < segments.size and not is_sound_amount(segments[index].factor)
  }
}

// Returns `market_shares`, with each menu counting by its factor.
pub fn Model.expanded_shares(self, segments: [Segment]) -> Map<Text, F64> fails MarketError {
  claim succeeds
    == ((every segment in segments { @accepts_segment(segment) })
      and any segment in segments { segment.factor > 0.0 })
  claim if fails error { @blames(segments, error) }
  claim if succeeds { proportions.make_a_whole(result.values()) }
  claim if succeeds {
    every name: Text {
      result.has(name) == any segment in segments { segment.lists(name) }
    }
  }

  claim if succeeds {
    every name, share in result {
      share == 0.0 or any segment in segments { segment.offers(name) }
    }
  }

  // A tally is exact for factors that average 1, and would round if a few large ones made the rest
  // tiny.
  scaled = factors.averaging_one(segments.map(segment => segment.factor))
  var counts = Map<Text, Tally>()
  for index, segment in segments {
    invariant every name: Text {
      counts.has(name) == any done in segments[..index] { done.lists(name) }
    }

    invariant every name, count in counts {
      count == Tally {} or any one in segments { one.offers(name) }
    }

    people = if segment.factor > 0.0 { scaled[index] } else { 0.0 }
    @count_choices(segment.menu, people, edit counts) catch reason { fail :bad_menu(index, reason) }
    if is_bad_amount(segment.factor) { fail :bad_factor(index) }
  }

  if segments.all(segment => segment.factor == 0.0) { fail :no_menus }
  proportions.by_name(counts)
}

// Adds to each name's count the number of these people who are expected to choose it from a menu.
fn Model.count_choices(self, menu: [Option], people: F64, edit counts: Map<Text, Tally>)
    fails MenuError {
  claim succeeds == @accepts(menu)
  claim if fails fault { @finds_fault(menu, fault) }
  claim if succeeds {
    every name: Text {
      counts.has(name) == ((old counts).has(name) or any option in menu { option.name == name })
    }
  }

  claim every name, count in counts {
    count == Tally {}
      or identical((old counts).get(name), count)
      or (people > 0.0 and any option in menu { option.name == name and option.is_available })
  }

  shares = @shares(menu)
  for at, option in menu {
    edit count = counts.get_or_insert(option.name, Tally {})
    if option.is_available and people > 0.0 { count.add(people * shares[at]) }
  }
}
