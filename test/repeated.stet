// When a million records share one menu, their rounding errors all lean the same way. That mustn't
// be mistaken for evidence.

import choices { Design, FitError, Nest, Option, Record }

const names: List<Text> = ["a", "b", "c"]

fn main() {
  nest = Nest { name: "ab", members: ["a", "b"] }
  nested = Design { attributes: [], constants: ["a", "b"], nests: [nest] }
  for counts in [[300_000, 400_000, 500_000], [700_000, 100_000, 300_000]] {
    var records = tally(counts)
    check_confounded(nested, records)

    for edit record in records {
      for at, price in [0.3, 1.7, 1.1] { record.options[at].attributes.push(price) }
    }

    check_confounded(Design { attributes: ["price"], constants: ["a", "b"] }, records)
  }

  check_rare_baseline()
}

// Both constants rest on the one record that chose the baseline.
fn check_rare_baseline() {
  design = Design { attributes: [], constants: ["a", "b"] }
  model = choices.fit(design, tally([700_000, 300_000, 1])).model
  if not model.constant("a").is_near(700_000.0.ln(), 1e-8) { panic("rounding moved the estimate") }
}

fn tally(counts: [Int]) -> List<Record> {
  var records = List<Record>()
  for chosen, count in counts {
    records.grow_by(count, Record { options: names.map(name => Option { name }), chosen })
  }

  records
}

fn check_confounded(design: Design, records: [Record]) {
  fit = choices.fit(design, records) catch FitError(reason) {
    if reason == :confounded(design.parameters()) { return }
    fail reason
  }

  Console.print("{fit.model.constants}")
  panic("a design with no single answer was fitted")
}
