// When a million records share one menu, their rounding errors all lean the same way. That mustn't
// be mistaken for evidence that tells the parameters apart.

import choices { Design, FitError, Nest, Option, Record }

const names: List<Text> = ["a", "b", "c"]

fn main() {
  nest = Nest { name: "ab", members: ["a", "b"] }
  for counts in [[300_000, 400_000, 500_000], [700_000, 100_000, 300_000]] {
    var records = List<Record>()
    for chosen, count in counts {
      records.grow_by(count, Record { options: names.map(name => Option { name }), chosen })
    }

    check_confounded(Design { attributes: [], constants: ["a", "b"], nests: [nest] }, records)

    for edit record in records {
      for at, price in [0.3, 1.7, 1.1] { record.options[at].attributes.push(price) }
    }

    check_confounded(Design { attributes: ["price"], constants: ["a", "b"] }, records)
  }
}

fn check_confounded(design: Design, records: [Record]) {
  fit = choices.fit(design, records) catch FitError(reason) {
    if reason == :confounded(design.parameters()) { return }
    fail reason
  }

  Console.print("{fit.model.constants}")
  panic("a design with no single answer was fitted")
}
