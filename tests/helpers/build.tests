// Builds menus and records from a few numbers.

import choices { Option, Record }

// Each option has one attribute, and is named by its index.
pub fn priced(prices: [F64]) -> List<Option> {
  List.filled_by(prices.size, at => Option { name: "{at}", attributes: [prices[at]] })
}

// Each option has two attributes, and is named by its index.
pub fn to_record(values: [(Int, Int)], chosen: Int) -> Record {
  options = List.filled_by(values.size, at => {
    Option { name: "{at}", attributes: [F64(values[at].0), F64(values[at].1)] }
  })

  Record { options, chosen }
}

// Repeats one menu, with each option chosen as often as its count says.
pub fn tally(options: [Option], counts: [Size]) -> List<Record> {
  var records = List<Record>()
  for chosen, count in counts { records.grow_by(count, Record { options, chosen }) }
  records
}

// Gives each option the attributes that `revise` returns for it and its record's index.
pub fn revised(records: [Record], revise: fn(Option, Int) -> List<F64>) -> List<Record> {
  List.filled_by(records.size, index => {
    options =
      records[index].options.map(option => Option { ..option, attributes: revise(option, index) })
    Record { options, chosen: records[index].chosen }
  })
}
