// Fills a survey of 200,000 records and 20,000 products, in which one price in twenty is blank.

import choices { Design, Field, Model, Option, Record, Response }
import random

const product_count = 20_000

// Each product has one price, so its mean is that price, and filling gives back the whole survey.
fn main() {
  truth = Model.new([("dollars", -1.0), ("minutes", -0.5)], [], [])
  var rng = random.new(1)
  prices = List.filled_by(product_count, _ => 3.0 * rng.float())
  var responses = List.filled_by(200_000, _ => {
    options = List.filled_by(3, _ => {
      product = rng.below(product_count)
      Option { name: "{product}", attributes: [prices[product], rng.normal()] }
    })

    chosen = rng.weighted(truth.shares(options)) else panic("shares sum to one")
    Response { record: Record { options, chosen }, factor: 0.1 + rng.float() }
  })

  design = Design { attributes: ["dollars", "minutes"] }
  whole = choices.fit_survey(design, responses)
  var blanked = Map<Field, F64>()
  for edit response in responses {
    for edit option in response.record.options {
      if not rng.chance(0.05) { continue }
      blanked[Field { option: option.name, attribute: "dollars" }] = option.attributes[0]
      option.attributes[0] = F64.nan()
    }
  }

  fit = choices.fit_survey(design, responses, gaps: :fill)
  if fit.filled.keys() != blanked.keys() { panic("the fields aren't in the order of their gaps") }
  if fit.filled != blanked { panic("a filled price isn't the product's") }
  if fit.estimates != whole.estimates { panic("the estimates aren't the whole survey's") }
}
