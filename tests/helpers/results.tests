// Reads and compares what fits return.

import choices { Design, Estimate, Fit, FitError, Gaps, Model, Record, Response }

pub fn point_of(fitted: Model) -> List<F64> {
  (fitted.weights + fitted.constants).map(pair => pair.1) + fitted.nests.map(pair => pair.1)
}

pub fn error_of(found: Estimate) -> F64 { found.standard_error else panic("it was estimated") }

pub fn weights(found: Fit) -> List<Text> { found.model.weights.map(pair => pair.1.to_fixed(6)) }

// The last is the error of a minute's worth.
pub fn errors(found: Fit) -> List<Text> {
  (found.estimates.values() + [found.trade_off("minutes", "dollars")]).map(
    estimate => estimate.standard_error.map(error => error.to_fixed(5)) else "none"
  )
}

pub type Outcome = fitted(Fit) | refused(FitError)

pub fn outcome(design: Design, responses: [Response], gaps: Gaps = :reject) -> Outcome {
  :fitted(choices.fit_survey(design, responses, gaps) catch FitError(reason) {
    return :refused(reason)
  })
}

pub fn ordinary_outcome(design: Design, records: [Record]) -> Outcome {
  :fitted(choices.fit(design, records) catch FitError(reason) { return :refused(reason) })
}

pub fn Outcome.failure(self) -> FitError? {
  if self is :refused(reason) { reason } else { none }
}

pub fn Outcome.values(self) -> List<F64> {
  if self is :fitted(fit) { fit.estimates.values().map(found => found.value) } else { [] }
}

fn Outcome.errors(self) -> List<F64> {
  :fitted(fit) = self else return []
  fit.estimates.values().map(found => found.standard_error else -1.0)
}

pub fn expect_near(found: [F64], expected: [F64], tolerance: F64) {
  expect found.size == expected.size
  for k, value in found {
    expect value.is_near(expected[k], tolerance * (1.0 + value.abs()))
  }
}

pub fn expect_alike(found: Outcome, expected: Outcome, tolerance: F64) {
  expect found.failure() == expected.failure()
  expect_near(found.values() + found.errors(), expected.values() + expected.errors(), tolerance)
}
