// Turns amounts into shares of their total, with a proof that rounding does little harm.

import ./tally { Tally }

// Whether shares are each from 0 to 1, and sum to one within 9e-16 for each share.
pub spec fn make_a_whole(shares: [F64]) -> Bool {
  (every share in shares { 0.0 <= share <= 1.0 })
    and shares.size <= 1 << 48
    and (shares.sum() - 1.0).abs() <= F64(shares.size) * rounding
}

const rounding = 4.0 * F64.epsilon()

// The prover can't follow `exp`, which the amounts come from, so they're checked on every call.
pub fn of(amounts: [F64]) -> List<F64> {
  require amounts.all(amount => 0.0 <= amount <= 1e30), 0.5 <= tally.sum(amounts).value() <= 1e30

  claim result.size == amounts.size and make_a_whole(result)
  claim every at, amount in amounts { amount > 0.0 or result[at] == 0.0 }

  spec coarse = amounts.map(amount => Tally.of(amount).coarse)
  spec fine = amounts.map(amount => Tally.of(amount).fine)
  prove (every x in coarse { x >= 0.0 }) and every x in fine { x >= 0.0 }

  total = tally.sum(amounts).value()
  prove total == coarse.sum() + fine.sum()
  var shares = List<F64>()
  for at, amount in amounts {
    invariant shares.size == at and shares.sum() >= 0.0
    invariant every k, share in shares {
      0.0 <= share <= 1.0 and (amounts[k] > 0.0 or share == 0.0)
    }

    invariant (shares.sum() - (coarse[..at].sum() + fine[..at].sum()) / total).abs()
      <= F64(at) * rounding

    // The parts add up to the amount, and it's they that are known to be within the total.
    part = Tally.of(amount)
    spec done = Tally { coarse: coarse[..at].sum(), fine: fine[..at].sum() }
    proof partial_sum_is_within(coarse, at)
    proof partial_sum_is_within(coarse, at + 1)
    proof partial_sum_is_within(fine, at)
    proof partial_sum_is_within(fine, at + 1)
    prove coarse[..at + 1].sum() == done.coarse + part.coarse
    prove fine[..at + 1].sum() == done.fine + part.fine
    proof part_is_within(done, part, tally.sum(amounts))
    proof error_grows_slowly(done, part, total, shares.sum(), at)
    shares.push(part.value() / total)
  }

  prove coarse[..amounts.size].sum() + fine[..amounts.size].sum() == total
  prove total / total == 1.0
  shares
}

pub fn by_name(amounts: Map<Text, Tally>) -> Map<Text, F64> {
  claim result.keys() == amounts.keys() and make_a_whole(result.values())
  claim every name: Text { result.has(name) == amounts.has(name) }
  claim every name, share in result { share == 0.0 or amounts[name].value() > 0.0 }

  shares = of(amounts.values().map(amount => amount.value()))
  var named = Map<Text, F64>()
  names = amounts.keys()
  for at, name in names {
    invariant named.keys() == names[..at] and identical(named.values(), shares[..at])

    named[name] = shares[at]
  }

  named
}

proof fn partial_sum_is_within(amounts: [F64], count: Int) {
  require 0 <= count <= amounts.size, every amount in amounts { amount >= 0.0 }
  claim 0.0 <= amounts[..count].sum() <= amounts.sum()
}

proof fn part_is_within(done: Tally, part: Tally, all: Tally) {
  require done.coarse >= 0.0, part.coarse >= 0.0, done.coarse + part.coarse <= all.coarse
  require done.fine >= 0.0, part.fine >= 0.0, done.fine + part.fine <= all.fine
  require 0.5 <= all.value() <= 1e30

  claim (done.coarse + part.coarse) + (done.fine + part.fine) <= all.value()
}

proof fn error_grows_slowly(done: Tally, part: Tally, total: F64, shared: F64, count: Int) {
  spec next = (done.coarse + part.coarse) + (done.fine + part.fine)
  spec before = shared - done.value() / total
  spec after = shared + part.value() / total - next / total

  require done.coarse >= 0.0, done.fine >= 0.0, part.coarse >= 0.0, part.fine >= 0.0
  require 0 <= count <= 1 << 48, shared >= 0.0, next <= total, 0.5 <= total <= 1e30
  require before.abs() <= F64(count) * rounding

  claim 0.0 <= part.value() / total <= 1.0
  claim after.abs() <= F64(count + 1) * rounding

  prove done.coarse + part.coarse <= total and done.fine + part.fine <= total
  prove done.coarse <= total and part.coarse <= total and done.fine <= total and part.fine <= total
  prove done.value() <= total and part.value() <= total

  // The allowance is nearly used up, and a difference's rounding is bounded best by its sign.
  prove after.abs() <= F64(count + 1) * rounding by {
    cases before >= 0.0
    cases after >= 0.0
  }
}

pub proof fn allowance_grows(fewer: Int, more: Int) {
  require 0 <= fewer <= more <= 1 << 48
  claim F64(fewer) * rounding <= F64(more) * rounding
}

// The claims above would still be proved if their allowance were widened, but this wouldn't.
pub proof fn allowance_is_tight() { claim rounding <= 9e-16 }
