// Facts about choosing a sparse list from some bars, and about losing one distance.

import ../bars { Bar, connects }
import ../counting {
  Nodes, fits, fixes, held, holds, is_basis, is_essential, is_rigid_set, is_sparse, joins,
  without_distance,
}
import ./exchange { replacement_is_no_smaller }
import ./rigid_sets { ends, ends_are_rigid }

// A sparse list has each distance once, so the sets that stay rigid are those that didn't hold it.
pub proof fn one_bar_is_lost(bars: [Bar], lost: Bar) {
  spec rest = without_distance(bars, lost)

  require is_sparse(bars), joins(bars, lost.a, lost.b), lost.a != lost.b

  claim is_sparse(rest), rest.size == bars.size - 1
  claim every set: Nodes { held(rest, set) == held(bars, set) - Int(holds(set, lost)) }
  claim every set: Nodes {
    is_rigid_set(rest, set) == (is_rigid_set(bars, set) and not holds(set, lost))
  }

  spec copies = bars.count(bar => connects(bar, lost.a, lost.b))
  prove ends(lost).size() == 2
  prove 1 <= copies <= held(bars, ends(lost))
  prove every set: Nodes { held(rest, set) == held(bars, set) - Int(holds(set, lost)) } by {
    copies_are_lost(bars, lost, set)
  }
}

proof fn copies_are_lost(bars: [Bar], lost: Bar, set: Nodes) {
  spec copies = bars.count(bar => connects(bar, lost.a, lost.b))

  claim if holds(set, lost) {
    held(without_distance(bars, lost), set) == held(bars, set) - copies
  }

  claim if not holds(set, lost) { held(without_distance(bars, lost), set) == held(bars, set) }
}

pub proof fn joined_is_fixed(bars: [Bar]) {
  require is_sparse(bars)
  claim every bar: Bar {
    if bar.a != bar.b and joins(bars, bar.a, bar.b) { fixes(bars, bar) }
  } by {
    if bars.first_where(each => connects(each, bar.a, bar.b)) is some(same) {
      ends_are_rigid(bars, same)
    }
  }
}

pub proof fn unfixed_bar_has_room(bars: [Bar], added: Bar) {
  require is_sparse(bars), not fixes(bars, added)
  claim is_sparse(bars + [added])
}

// Taking one bar away leaves fewer to be accepted just when it's an essential one.
pub proof fn essential_bar_is_missed(
  accepted: [Bar],
  spare: [Bar],
  lost: Bar,
  rest: [Bar],
  basis: [Bar],
  node_count: Size,
) {
  require every bar in accepted + spare { fits(bar, node_count) }
  require is_basis(accepted, accepted + spare), is_basis(basis, rest)
  require is_permutation(accepted + spare, rest + [lost])
  claim (basis.size < accepted.size) == (accepted.has(lost) and is_essential(accepted, spare, lost))

  spec others = without_distance(accepted, lost)
  prove every bar in accepted + spare { bar == lost or rest.has(bar) }
  if not accepted.has(lost) {
    replacement_is_no_smaller(basis, accepted, node_count)
  } else if spare.first_where(bar => not fixes(others, bar)) is some(stand_in) {
    one_bar_is_lost(accepted, lost)
    prove rest.has(stand_in)
    prove every bar in others { rest.has(bar) }
    replacement_is_no_smaller(basis, others + [stand_in], node_count)
  } else {
    one_bar_is_lost(accepted, lost)
    joined_is_fixed(others)
    prove every bar in spare { not connects(bar, lost.a, lost.b) }
    prove accepted.count(bar => connects(bar, lost.a, lost.b)) == 1
    prove rest.count(bar => connects(bar, lost.a, lost.b)) == 0
    prove every bar in rest { others.has(bar) or spare.has(bar) }
    replacement_is_no_smaller(others, basis, node_count)
  }
}
