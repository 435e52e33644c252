// Why building a framework again with the candidates chooses the right ones, and why no other
// choice does better.

import ../bars { Bar }
import ../counting { accepted_of, chosen_from, fits, fixes, is_sparse, joins }
import ./accepted { sparse_bars_are_accepted }
import ./exchange { replacement_is_no_smaller }
import ./rigid_sets { ends_are_rigid, fixed_stays_fixed }

pub proof fn candidates_follow_bars(bars: [Bar], candidates: [Bar]) {
  require is_sparse(bars)
  claim accepted_of(bars + candidates) == bars + chosen_from(bars, candidates)
  decreases candidates.size

  if candidates.is_empty() {
    sparse_bars_are_accepted(bars)
  } else {
    candidates_follow_bars(bars, candidates[..candidates.size - 1])
  }
}

pub proof fn chosen_only_grows(bars: [Bar], candidates: [Bar], count: Int) {
  require 0 <= count <= candidates.size
  claim chosen_from(bars, candidates[..count]).is_prefix_of(chosen_from(bars, candidates))
  decreases candidates.size

  if count < candidates.size {
    chosen_only_grows(bars, candidates[..candidates.size - 1], count)
  }
}

proof fn chosen_fix_all(bars: [Bar], candidates: [Bar]) {
  require is_sparse(bars), every bar in bars + candidates { bar.a != bar.b }
  claim is_sparse(bars + chosen_from(bars, candidates))
  claim every bar in bars + candidates { fixes(bars + chosen_from(bars, candidates), bar) }
  decreases candidates.size

  if candidates.last() is some(last) {
    spec earlier = candidates[..candidates.size - 1]
    spec before = bars + chosen_from(bars, earlier)
    chosen_fix_all(bars, earlier)
    if not fixes(before, last) { fixed_stays_fixed(before, last) }
  } else {
    prove every bar in bars { fixes(bars, bar) } by { ends_are_rigid(bars, bar) }
  }
}

pub proof fn no_choice_is_larger(bars: [Bar], candidates: [Bar], rival: [Bar], node_count: Size) {
  require is_sparse(bars + rival), every bar in bars + candidates { fits(bar, node_count) }
  require every bar in rival { joins(candidates, bar.a, bar.b) }
  claim rival.size <= chosen_from(bars, candidates).size

  chosen_fix_all(bars, candidates)
  replacement_is_no_smaller(bars + chosen_from(bars, candidates), bars + rival, node_count)
}
