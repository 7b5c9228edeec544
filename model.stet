// A model whose numbers are known, and what it predicts.

part of choices

import ./numeric/logit
import ./numeric/proportions

// Options that compete more closely with each other than with the rest. Members are options' names.
pub data Nest { name: Text, members: List<Text> }

spec fn Nest.overlaps(self, other: Nest) -> Bool {
  any member in @members { other.members.has(member) }
}

// One of a model's numbers:
// - The weight of an attribute is the utility of one more unit of it.
// - The constant of an option is the utility that it has beyond its attributes.
// - The dissimilarity of a nest is above 0 and at most 1. The lower it is, the more closely the
//   members compete, and at 1 the nest makes no difference.
pub type Parameter = weight(Text) | constant(Text) | dissimilarity(Text)

pub Parameter is Shown {
  fn text(self) -> Text {
    match self {
      :weight(attribute) => "the weight of {attribute}"
      :constant(option) => "the constant of {option}"
      :dissimilarity(nest) => "the dissimilarity of {nest}"
    }
  }
}

// A mistake in the description of a model.
pub type ModelError =
  | repeated(Parameter)
  | out_of_range(Parameter)
  | nested_twice(Text)
  | unknown(Parameter)

pub ModelError is Shown {
  fn text(self) -> Text {
    match self {
      :repeated(parameter) => "{parameter} is listed twice"
      :out_of_range(:dissimilarity(nest)) =>
        "the dissimilarity of {nest} must be above 0 and at most 1"
      :out_of_range(parameter) => "{parameter} must be finite"
      :nested_twice(option) => "{option} is in two nests"
      :unknown(parameter) => "{parameter} isn't part of the model"
    }
  }
}

// To save a model, keep its three lists, and give them to `Model.new` later.
pub type Model {
  pub readonly weights: List<(Text, F64)>,
  pub readonly constants: List<(Text, F64)>,
  pub readonly nests: List<(Nest, F64)>,
  constant_of: Map<Text, F64>,
  nest_of: Map<Text, Size>,
}
  claim are_sound_numbers(@weights) and are_sound_numbers(@constants) and are_sound_nests(@nests)
  // Predictions read the two maps, which say just what the lists do.
  claim every pair in @constants { @constant_of.get(pair.0) == pair.1 }
  claim every option, _ in @constant_of {
    any pair in @constants { pair.0 == option }
  }
  claim every at, entry in @nests {
    every member in entry.0.members { @nest_of.get(member) == at }
  }
  claim every option, at in @nest_of { at < @nests.size and @nests[at].0.members.has(option) }

spec fn are_sound_numbers(pairs: [(Text, F64)]) -> Bool {
  pairs.all_distinct(pair => pair.0) and every pair in pairs { pair.1.is_finite() }
}

spec fn are_sound_nests(nests: [(Nest, F64)]) -> Bool {
  nests.all_distinct(entry => entry.0.name)
    and (every entry in nests { 0.0 < entry.1 <= 1.0 })
    and every j in 0..nests.size {
      every i in 0..j { not nests[i].0.overlaps(nests[j].0) }
    }
}

// Makes a model from known numbers: each attribute with its weight, options with their constants,
// and nests with their dissimilarities.
pub fn Model.new(
  take weights: List<(Text, F64)>,
  take constants: List<(Text, F64)> = [],
  take nests: List<(Nest, F64)> = [],
) -> Model fails ModelError {
  claim if succeeds {
    identical((result.weights, result.constants, result.nests), (weights, constants, nests))
  }

  claim succeeds
    == (are_sound_numbers(weights) and are_sound_numbers(constants) and are_sound_nests(nests))

  check_values(weights.map(((name, value)) => (Parameter.weight(name), value)))
  check_values(constants.map(((name, value)) => (Parameter.constant(name), value)))
  check_values(nests.map(((nest, value)) => (Parameter.dissimilarity(nest.name), value)))
  nest_of = index_members(nests.map(((nest, _)) => nest))
  constant_of = Map.of_pairs(constants)
  Model { weights, constants, nests, constant_of, nest_of }
}

spec fn Model.accepts(self, menu: [Option]) -> Bool {
  (any option in menu { option.is_available }) and every option in menu {
    if option.is_available {
      option.is_sound(@weights.size, :reject) and @utility(option).is_finite()
    }
  }
}

spec fn Model.finds_fault(self, menu: [Option], fault: MenuError) -> Bool {
  match fault {
    :nothing_available => every option in menu { not option.is_available }
    :bad_attributes(at) => 0 <= at < menu.size and not menu[at].is_sound(@weights.size, :reject)
    :utility_overflows(at) =>
      0 <= at < menu.size and menu[at].is_available and not @utility(menu[at]).is_finite()
  }
}

// Returns the probability that each option is chosen, in the menu's order. An option whose name the
// model doesn't know is in no nest, and is judged by its attributes alone.
pub fn Model.shares(self, menu: [Option]) -> List<F64> fails MenuError {
  claim if succeeds { result.size == menu.size }
  claim if succeeds {
    every at in 0..menu.size { menu[at].is_available or result[at] == 0.0 }
  }

  claim (fails :nothing_available) == every option in menu { not option.is_available }
  claim succeeds == @accepts(menu)
  claim if fails fault { @finds_fault(menu, fault) }
  claim if succeeds { proportions.make_a_whole(result) }

  // An unavailable option has no effect, since the others' shares follow from those alone.
  spec available = menu.filter(option => option.is_available)
  claim if succeeds {
    is_dealt(result, menu, logit.probabilities(available.map(option => @offer(option))))
  }

  check_menu(menu, @weights.size)
  var offers = List<logit.Offer>()
  for at, option in menu {
    invariant identical(
      offers,
      menu[..at].filter(each => each.is_available).map(each => @offer(each)),
    )

    if not option.is_available { continue }
    offer = @offer(option)
    if not offer.utility.is_finite() { fail :utility_overflows(at) }
    offers.push(offer)
  }

  spread(logit.probabilities(offers), menu)
}

// Returns a model in which the options of this name have the given constant and nest, in place of
// any that they had. No record can say what a new option's are, so they're the caller's judgment.
pub fn Model.with_option(self, name: Str, constant: F64, nest: Str?) -> Model fails ModelError {
  claim succeeds
    == (constant.is_finite() and (nest is none or any entry in @nests { nest == entry.0.name }))
  claim if succeeds { identical(result.weights, @weights) }
  claim if succeeds {
    every option: Text {
      result.constant(option) == if option == name { constant } else { @constant(option) }
    }
  }

  claim if succeeds {
    result.nests.size == @nests.size and every at, (after, dissimilarity) in result.nests {
      after.name == @nests[at].0.name
        and dissimilarity == @nests[at].1
        and after.members.has(name) == (nest == after.name)
        and every other: Text {
          other == name or after.members.has(other) == @nests[at].0.members.has(other)
        }
    }
  }

  if nest is some(joined) and not @nests.any(entry => entry.0.name == joined) {
    fail :unknown(:dissimilarity(joined))
  }

  var constants = @constants.filter(((option, _)) => option != name)
  constants.push((name, constant))
  prove are_sound_numbers(constants) == constant.is_finite()
  nests = @nests.map(entry => (entry.0.with_membership(name, nest == entry.0.name), entry.1))
  Model.new(@weights, constants, nests)
}

fn Nest.with_membership(self, option: Str, is_member: Bool) -> Nest {
  claim result.name == @name
  claim every name: Text {
    result.members.has(name) == if name == option { is_member } else { @members.has(name) }
  }

  var members = @members.filter(member => member != option)
  if is_member { members.push(option) }
  Nest { name: @name, members }
}

// Returns an option's constant, which is 0 unless it was given one.
pub fn Model.constant(self, option: Str) -> F64 {
  claim every pair in @constants { pair.0 != option or result == pair.1 }
  claim result == 0.0 or any pair in @constants { pair.0 == option }

  @constant_of.get(option) else 0.0
}

fn Model.offer(self, option: Option) -> logit.Offer {
  nest = @nest_of.get(option.name)
  logit.Offer {
    utility: @utility(option),
    nest,
    dissimilarity: nest.map(at => @nests[at].1) else 1.0,
  }
}

fn Model.utility(self, option: Option) -> F64 {
  var total = @constant(option.name)
  for at, (_, weight) in @weights { total += weight * option.attributes[at] }
  total
}

// Whether the available options have these probabilities as their shares, in order.
spec fn is_dealt(shares: [F64], menu: [Option], probabilities: [F64]) -> Bool {
  every at, option in menu {
    if option.is_available {
      shares.get(at) == probabilities.get(menu[..at].count(each => each.is_available))
    }
  }
}

// Deals out the probabilities to the available options, and gives the others zero.
fn spread(probabilities: [F64], menu: [Option]) -> List<F64> {
  proved require probabilities.size == menu.count(option => option.is_available)
  proved require proportions.make_a_whole(probabilities)

  claim result.size == menu.size and proportions.make_a_whole(result)
  claim every at, share in result { menu[at].is_available or share == 0.0 }
  claim is_dealt(result, menu, probabilities)

  var shares = List<F64>(), next = 0
  for at, option in menu {
    invariant shares.size == at and next == menu[..at].count(each => each.is_available)
    invariant next <= probabilities.size and shares.sum() == probabilities[..next].sum()
    invariant shares.sum() >= 0.0

    if option.is_available {
      shares.push(probabilities[next])
      next += 1
    } else {
      shares.push(0.0)
    }
  }

  proof proportions.allowance_grows(probabilities.size, shares.size)
  shares
}

fn check_values(values: [(Parameter, F64)]) fails ModelError {
  claim succeeds
    == (values.all_distinct(pair => pair.0) and every pair in values {
      if pair.0 is :dissimilarity(_) { 0.0 < pair.1 <= 1.0 } else { pair.1.is_finite() }
    })

  check_no_repeats(values.map(((parameter, _)) => parameter))
  for (parameter, value) in values {
    is_allowed = if parameter is :dissimilarity(_) { 0.0 < value <= 1.0 } else { value.is_finite() }
    if not is_allowed { fail :out_of_range(parameter) }
  }
}

fn check_no_repeats(parameters: [Parameter]) fails ModelError {
  claim succeeds == parameters.all_distinct(parameter => parameter)

  var seen = Set<Parameter>()
  for at, parameter in parameters {
    invariant every earlier in seen { parameters[..at].has(earlier) }

    if seen.has(parameter) { fail :repeated(parameter) }
    seen.add(parameter)
  }
}

// Returns the index of each member's nest.
fn index_members(nests: [Nest]) -> Map<Text, Size> fails ModelError {
  claim succeeds == every j in 0..nests.size {
    every i in 0..j { not nests[i].overlaps(nests[j]) }
  }

  claim if succeeds {
    every at, nest in nests {
      every member in nest.members { result.get(member) == at }
    }
  }

  claim if succeeds {
    every option, at in result { at < nests.size and nests[at].members.has(option) }
  }

  var nest_of = Map<Text, Size>()
  for at, nest in nests {
    for member in nest.members {
      if nest_of.get_or_insert(member, at) != at { fail :nested_twice(member) }
    }
  }

  nest_of
}
