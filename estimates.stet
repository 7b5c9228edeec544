// What a fit found, how sure it is, and the trade-offs that follow.

part of choices

import ./numeric/search

// The standard error is none for a parameter that was held, and for a dissimilarity that stopped at
// its limit of 1. The others' errors take those as known. In a survey, it's also none for a
// parameter that rests on one person, and for a trade-off that uses one.
pub data Estimate { value: F64, standard_error: F64? }

// An attribute is `weightless` if its weight is zero, or so small that dividing by it overflows.
pub type TradeOffError = unknown_attribute(Text) | weightless(Text)

pub TradeOffError is Shown {
  fn text(self) -> Text {
    match self {
      :unknown_attribute(name) => "the model has no attribute named {name}"
      :weightless(name) => "{name} has no weight, so nothing can be valued in it"
    }
  }
}

pub type Fit {
  pub readonly model: Model,
  // These are in the order of `Design.parameters`.
  pub readonly estimates: Map<Parameter, Estimate>,
  pub readonly log_likelihood: F64,
  // The values that a survey's gaps were filled with, in the order of their first gaps.
  pub readonly filled: Map<Field, F64> = Map(),
  // Each of the peak's numbers is a parameter times its unit. Variances are kept that way, since
  // they could overflow in the caller's units.
  peak: search.Peak,
  units: List<F64>,
  // The parameters that rest on one person of a survey.
  lone: Set<Parameter>,
}
  // The model predicts with the numbers that are reported.
  claim every (name, value) in @model.weights { @estimates.get(:weight(name))?.value == value }
  claim every (name, value) in @model.constants { @estimates.get(:constant(name))?.value == value }
  claim every (nest, value) in @model.nests {
    @estimates.get(:dissimilarity(nest.name))?.value == value
  }

// Whether a model has just the design's attributes, constants and nests, in the design's order.
spec fn Model.follows(self, design: Design) -> Bool {
  @weights.map(pair => pair.0) == design.attributes
    and @constants.map(pair => pair.0) == design.constants
    and @nests.map(pair => pair.0) == design.nests
}

spec fn Fit.keeps(self, held: [(Parameter, F64)]) -> Bool {
  every (parameter, value) in held {
    @estimates.get(parameter) is some(found) and identical(found.value, value)
  }
}

// Returns how many units of `currency` matter as much as one unit of `attribute`. So
// `trade_off("minutes", "dollars")` is the dollars that people would pay to save a minute. It's
// negative if they want more of one and less of the other.
pub fn Model.trade_off(self, attribute: Str, currency: Str) -> F64 fails TradeOffError {
  claim if succeeds { result.is_finite() }
  claim if succeeds {
    any top in @weights {
      any bottom in @weights {
        top.0 == attribute and bottom.0 == currency and result == top.1 / bottom.1
      }
    }
  }

  spec names = @weights.map(pair => pair.0)
  claim (fails :unknown_attribute(_)) == not (names.has(attribute) and names.has(currency))
  claim every top in @weights {
    every bottom in @weights {
      if top.0 == attribute and bottom.0 == currency { succeeds == (top.1 / bottom.1).is_finite() }
    }
  }

  ratio = @weights[@column(attribute)].1 / @weights[@column(currency)].1
  if not ratio.is_finite() { fail :weightless(currency) }
  ratio
}

// Returns `Model.trade_off`, with its standard error by the delta method. That's only a fair guide
// if the currency's weight is several of its own standard errors away from zero.
pub fn Fit.trade_off(self, attribute: Str, currency: Str) -> Estimate fails TradeOffError {
  claim succeeds == (@model.trade_off(attribute, currency) returns _)
  claim if succeeds { result.value == @model.trade_off(attribute, currency) }

  value = @model.trade_off(attribute, currency)
  if @lone.has(:weight(attribute)) or @lone.has(:weight(currency)) {
    return Estimate { value, standard_error: none }
  }

  (top, bottom) = (@model.column(attribute), @model.column(currency))

  var slopes = List.filled(@units.size, 0.0)
  slopes[top] += 1.0
  slopes[bottom] -= @peak.point[top] / @peak.point[bottom]
  scale = @model.weights[bottom].1.abs() * @units[top]
  standard_error = @peak.standard_error(slopes).map(error => error / scale)
  Estimate { value, standard_error }
}

fn Model.column(self, attribute: Str) -> Size fails TradeOffError {
  @weights.find_where(pair => pair.0 == attribute) else fail :unknown_attribute(attribute)
}

// Puts a peak's numbers back in the caller's units, beside those that are held.
fn Fit.from_peak(
  take peak: search.Peak,
  take units: List<F64>,
  layout: Layout,
  plan: Plan,
  take lone: Set<Parameter> = Set(),
) -> Fit fails ModelError {
  claim if succeeds and plan.design.can_hold() { result.keeps(plan.design.held) }
  claim if succeeds { result.model.follows(plan.design) }
  claim if succeeds {
    every parameter, found in result.estimates {
      found.standard_error is none
        or (plan.design.parameters().has(parameter)
          and not plan.design.holds(parameter)
          and not (old lone).has(parameter))
    }
  }

  parameters = plan.design.parameters()
  searched = Set.of(layout.parameters)
  found = parameters.map(parameter => {
    // A held value would be rounded on its way to the search's units and back.
    if plan.held.get(parameter) is some(value) { return Estimate { value, standard_error: none } }

    k = searched.position(parameter) else panic("a parameter is held or searched for")
    value = peak.point[k] / units[k]
    if lone.has(parameter) { return Estimate { value, standard_error: none } }

    slopes = List.filled_by(units.size, other => if other == k { 1.0 } else { 0.0 })
    Estimate { value, standard_error: peak.standard_error(slopes).map(error => error / units[k]) }
  })

  model = plan.design.model_at(found.map(estimate => estimate.value))
  prove parameters.all_distinct(parameter => parameter)

  var estimates = Map<Parameter, Estimate>()
  for at, parameter in parameters {
    invariant every done in 0..at { identical(estimates.get(parameters[done]), found[done]) }

    estimates[parameter] = found[at]
  }

  Fit { model, estimates, log_likelihood: peak.log_likelihood, peak, units, lone }
}
