// The formulas for the probability of a choice.

import ./proportions
import ./tally

// An available option, with the number of its nest and that nest's dissimilarity. One that's in no
// nest has a dissimilarity of 1.
pub data Offer { utility: F64, nest: Size?, dissimilarity: F64 }

// Replaces each utility u by its probability, which is in proportion to exp(u / dissimilarity).
// Returns the utility of the group as a whole, which is also called its log-sum.
pub fn soften(edit utilities: [F64], dissimilarity: F64) -> F64 {
  // Measuring from the best keeps every exponential at or below 1, and their total at or above it.
  var best = -F64.infinity(), total = 0.0
  for utility in utilities { best = max(best, utility) }
  for edit utility in utilities {
    utility = if utility == best { 1.0 } else { ((utility - best) / dissimilarity).exp() }
    total += utility
  }

  for edit utility in utilities { utility /= total }
  best + dissimilarity * total.ln()
}

// Returns the indexes of the offers in each nest, and then of each other offer by itself.
pub fn groups(nests: [Size?]) -> List<List<Size>> {
  var nested = Map<Size, List<Size>>(), alone = List<List<Size>>()
  for at, nest in nests {
    if nest is some(key) { nested.get_or_insert(key, []).push(at) } else { alone.push([at]) }
  }

  nested.values() + alone
}

// Returns each offer's probability: that of its group, times its own within the group.
pub fn probabilities(offers: [Offer]) -> List<F64> {
  claim result.size == offers.size and proportions.make_a_whole(result)

  // Measuring from the best keeps a large common utility from overflowing an exponential.
  best = offers.map(offer => offer.utility).max() else panic("a menu has an offer")
  var amounts = List.filled(offers.size, 0.0)
  for members in groups(offers.map(offer => offer.nest)) {
    dissimilarity = offers[members[0]].dissimilarity

    // Members are measured from their own best, or an outsider could round them into a tie.
    var within = members.map(at => offers[at].utility)
    own_best = within.max() else panic("a group has a member")
    for edit value in within { value = ((value - own_best) / dissimilarity).exp() }

    // `soften` is good enough for a likelihood. But in a large nest, its plain sum and its
    // logarithm round so much that a newcomer could raise another's share.
    total = tally.sum(within).value()
    appeal = (own_best - best).exp() * total.pow(dissimilarity)
    for place, at in members { amounts[at] = appeal * (within[place] / total) }
  }

  proportions.of(amounts)
}
