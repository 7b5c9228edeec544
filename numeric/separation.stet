// Recognizes weights that could grow forever, and fit better all the way.

import ./likelihood { Sample }

// The part of a direction, or of a margin, that's put down to its not being found exactly.
const noise = 1e-8

// If moving the weights along this step widens some chosen option's lead and narrows none,
// returns the columns that it involves. Such a sample has no peak, and Newton's steps soon point
// this way.
pub fn along(sample: Sample, step: [F64]) -> List<Size>? {
  largest = try step.map(value => value.abs()).max()
  if largest == 0.0 { return none }

  direction = step.map(value => value / largest)
  columns = List.filled_by(direction.size, k => Size(k)).filter(k => direction[k].abs() > noise)

  var widens_a_lead = false
  for at in 0..sample.row_count {
    row = sample.row(at)
    gain = columns.sum(k => row[k] * direction[k])
    doubt = noise * columns.sum(k => (row[k] * direction[k]).abs())
    if gain > doubt { return none }
    if gain < -doubt { widens_a_lead = true }
  }

  if widens_a_lead { columns } else { none }
}

// Whether a column's weight could grow forever by itself, as can the constant of an option that
// nobody chose. This needs no step, so it works where probabilities have rounded to zero.
pub fn is_one_sided(sample: Sample, column: Size) -> Bool {
  [1.0, -1.0].any(sign => {
    along(sample, List.filled_by(sample.width, k => if k == column { sign } else { 0.0 }))
      is not none
  })
}
