// Why the right candidates are chosen by building a framework from the accepted bars and then them.

import ../bars { Bar }
import ../counting { Nodes, accepted_of, chosen_from, fixes, held, is_sparse }

proof fn sparse_bars_are_accepted(bars: [Bar]) {
  require is_sparse(bars)
  claim accepted_of(bars) == bars
  decreases bars.size

  if bars.last() is some(last) {
    spec earlier = bars[..bars.size - 1]
    prove bars == earlier + [last]
    prove is_sparse(earlier) and not fixes(earlier, last)
    sparse_bars_are_accepted(earlier)
  }
}

pub proof fn candidates_follow_bars(bars: [Bar], candidates: [Bar]) {
  require is_sparse(bars)
  claim accepted_of(bars + candidates) == bars + chosen_from(bars, candidates)
  decreases candidates.size

  if candidates.is_empty() {
    sparse_bars_are_accepted(bars)
  } else {
    candidates_follow_bars(bars, candidates[..candidates.size - 1])
  }
}
