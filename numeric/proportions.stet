// Turns amounts into shares of their total, with a proof that rounding does little harm.

// Whether shares are each from 0 to 1, and sum to one within 9e-16 for each share.
pub spec fn make_a_whole(shares: [F64]) -> Bool {
  (every share in shares { 0.0 <= share <= 1.0 })
    and shares.size <= 1 << 48
    and (shares.sum() - 1.0).abs() <= F64(shares.size) * rounding
}

const rounding = 4.0 * F64.epsilon()

// The prover can't follow `exp`, which the amounts come from, so they're checked on every call.
pub fn of(amounts: [F64]) -> List<F64> {
  require amounts.all(amount => amount >= 0.0), 0.5 <= amounts.sum() <= 1e30

  claim result.size == amounts.size and make_a_whole(result)
  claim every at, amount in amounts { amount > 0.0 or result[at] == 0.0 }

  total = amounts.sum()
  var shares = List<F64>()
  for at, amount in amounts {
    invariant shares.size == at
    invariant every k, share in shares {
      0.0 <= share <= 1.0 and (amounts[k] > 0.0 or share == 0.0)
    }

    invariant (shares.sum() - amounts[..at].sum() / total).abs() <= F64(at) * rounding

    proof partial_sum_is_within(amounts, at)
    proof partial_sum_is_within(amounts, at + 1)
    proof error_grows_slowly(amounts[..at].sum(), amount, total, shares.sum(), at)
    shares.push(amount / total)
  }

  shares
}

pub fn by_name(amounts: Map<Text, F64>) -> Map<Text, F64> {
  claim result.keys() == amounts.keys() and make_a_whole(result.values())
  claim every name: Text { result.has(name) == amounts.has(name) }
  claim every name, share in result { share == 0.0 or amounts[name] > 0.0 }

  shares = of(amounts.values())
  var named = Map<Text, F64>()
  names = amounts.keys()
  for at, name in names {
    invariant named.keys() == names[..at] and identical(named.values(), shares[..at])

    named[name] = shares[at]
  }

  named
}

proof fn partial_sum_is_within(amounts: [F64], count: Int) {
  require 0 <= count <= amounts.size, every amount in amounts { amount >= 0.0 }
  claim 0.0 <= amounts[..count].sum() <= amounts.sum()
}

proof fn error_grows_slowly(done: F64, amount: F64, total: F64, shared: F64, count: Int) {
  require 0 <= count <= 1 << 48,
    done >= 0.0,
    amount >= 0.0,
    done + amount <= total,
    0.5 <= total <= 1e30
  require (shared - done / total).abs() <= F64(count) * rounding

  claim 0.0 <= amount / total <= 1.0
  claim (shared + amount / total - (done + amount) / total).abs() <= F64(count + 1) * rounding

  prove done <= total and amount <= total
}

pub proof fn allowance_grows(fewer: Int, more: Int) {
  require 0 <= fewer <= more <= 1 << 48
  claim F64(fewer) * rounding <= F64(more) * rounding
}

// The claims above would still be proved if their allowance were widened, but this wouldn't.
pub proof fn allowance_is_tight() { claim rounding <= 9e-16 }
