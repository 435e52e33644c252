// Facts about the bars that are accepted when a list is taken in order.

import ../bars { Bar }
import ../counting { accepted_of, fixes, is_basis, is_sparse }
import ./rigid_sets { fixed_stays_fixed }

pub proof fn sparse_bars_are_accepted(bars: [Bar]) {
  require is_sparse(bars)
  claim accepted_of(bars) == bars
  decreases bars.size

  if bars.last() is some(last) {
    spec earlier = bars[..bars.size - 1]
    sparse_bars_are_accepted(earlier)

    // If the earlier bars fixed the last one, it would be a bar too many for their rigid set.
    prove not fixes(earlier, last)
  }
}

pub proof fn accepted_bars_are_basis(bars: [Bar]) {
  require every bar in bars { bar.a != bar.b }
  claim is_basis(accepted_of(bars), bars)
  decreases bars.size

  if bars.last() is some(last) {
    spec earlier = bars[..bars.size - 1]
    accepted_bars_are_basis(earlier)
    if not fixes(accepted_of(earlier), last) { fixed_stays_fixed(accepted_of(earlier), last) }
  }
}

pub proof fn accepted_only_grows(given: [Bar], count: Int) {
  require 0 <= count <= given.size
  claim accepted_of(given[..count]).is_prefix_of(accepted_of(given))
  decreases given.size

  if count < given.size { accepted_only_grows(given[..given.size - 1], count) }
}
