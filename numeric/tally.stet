// Sums of shares and the like, whose rounding doesn't pile up as a plain sum's does.

// Each amount is split at its 32nd binary place. The coarse parts add up exactly, to a total of two
// million, and the fine ones are too small for their rounding to show. Kahan's summation does as
// well, but its correction can be negative, so a total couldn't be proved to cover its amounts.
pub data Tally { coarse: F64 = 0.0, fine: F64 = 0.0 }

const scale = 4_294_967_296.0

// Splits an amount, without losing any of it.
pub fn Tally.of(amount: F64) -> Tally {
  claim if 0.0 <= amount <= 1e30 { result.coarse >= 0.0 and result.fine >= 0.0 }
  claim if amount == 0.0 { result.coarse == 0.0 and result.fine == 0.0 }

  scaled = amount * scale
  whole = scaled.floor()
  prove if 0.0 <= amount <= 1e30 { 0.0 <= whole <= scaled <= 1e40 }
  Tally { coarse: whole / scale, fine: (scaled - whole) / scale }
}

pub fn Tally.add(edit self, amount: F64) {
  claim if old self == Tally {} and amount == 0.0 { self == Tally {} }

  part = Tally.of(amount)
  @coarse += part.coarse
  @fine += part.fine
}

pub fn Tally.value(self) -> F64 { @coarse + @fine }

pub fn sum(amounts: [F64]) -> Tally {
  claim identical(result.coarse, amounts.map(amount => Tally.of(amount).coarse).sum())
  claim identical(result.fine, amounts.map(amount => Tally.of(amount).fine).sum())

  var total = Tally {}
  for amount in amounts { total.add(amount) }
  total
}
