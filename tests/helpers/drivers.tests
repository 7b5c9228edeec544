// The six records of the README's first example, and surveys that are made from them.

import choices { Design, Option, Record, Response }
import ./build { tally }

pub const design = Design { attributes: ["minutes", "dollars"] }

pub fn roads(toll: F64) -> List<Option> {
  [
    Option { name: "free road", attributes: [40.0, 0.0] },
    Option { name: "toll road", attributes: [30.0, toll] },
  ]
}

pub fn records() -> List<Record> { tally(roads(2.0), [1, 1]) + tally(roads(4.0), [3, 1]) }

pub fn responses() -> List<Response> { records().map(record => Response { record }) }

pub fn repeated(times: Size) -> List<Response> {
  List.filled(times, responses()).flat_map(six => six)
}

pub fn with_factors(factors: [F64]) -> List<Response> {
  List.filled_by(6, at => Response { record: records()[at], factor: factors[at] })
}

// Two of these have bad factors, and two more chose an unavailable option.
pub fn flawed() -> List<Response> {
  var closed = Record { options: roads(2.0), chosen: 1 }
  closed.options[1].is_available = false
  with_factors([1.0, -1.0, 1.0, F64.nan(), 1.0, 1.0])
    + [0.0, -2.0].map(factor => Response { record: closed, factor })
}

// Every record has a gap, and records 1 to 4 each have a flaw as well.
pub fn flawed_with_gaps() -> List<Response> {
  var all = with_factors([1.0, 1.0, 1.0, -1.0, 1.0, 1.0])
  for edit response in all { response.record.options[0].attributes[0] = F64.nan() }
  all[1].record.options[1].attributes[1] = F64.infinity()
  all[2].record.options[0].is_available = false
  all[4].record.options[1].attributes.truncate(1)
  all
}
