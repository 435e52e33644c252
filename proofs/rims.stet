// Why a window with its rim locked keeps all that a locked set has in it.

import ../bars { Bar }
import ../counting {
  Nodes, accepted_of, fixes, holds, holds_all, is_choice, is_rigid_set, is_sparse, joins,
  without_distance,
}
import ../uniqueness {
  Choice, braces, divides, folds_at, is_braced, is_locked, is_side, never_folds, remains, snaps_at,
}
import ./accepted { accepted_bars_are_basis }
import ./braced { braced_set_has_cover, keeps_distances, other_distances_stay }
import ./exchange { rigid_set_has_rigid_cover }
import ./locked_sets { stays_locked }
import ./rigid_sets { new_node_has_room, rigid_set_is_inside, rigid_sets_merge }

// Whether each of a set's bars that leaves a window does so from the rim.
pub spec fn is_rim(bars: [Bar], set: Nodes, window: Nodes, rim: Nodes) -> Bool {
  window.has_all(rim) and every bar in bars {
    if holds(set, bar) and window.has(bar.a) != window.has(bar.b) {
      rim.has(bar.a) or rim.has(bar.b)
    }
  }
}

pub proof fn rim_serves_subset(bars: [Bar], whole: Nodes, set: Nodes, window: Nodes, rim: Nodes) {
  require is_rim(bars, whole, window, rim), whole.has_all(set)
  claim is_rim(bars, set, window, rim)
}

// The rim, and a set's other nodes in the window.
pub spec fn in_view(set: Nodes, window: Nodes, rim: Nodes) -> Nodes {
  set.intersection(window).union(rim)
}

// A set's nodes that are on the rim or beyond it.
spec fn outer_part(set: Nodes, window: Nodes, rim: Nodes) -> Nodes {
  set.difference(window.difference(rim))
}

// Whether two more bars for each of the far nodes make them rigid with a base.
spec fn ties_on(bars: [Bar], added: [Bar], base: Nodes, far: Nodes) -> Bool {
  is_sparse(bars + added)
    and added.size == 2 * far.size()
    and every bar in added { bar.a != bar.b and holds(base.union(far), bar) }
}

spec fn can_tie_on(bars: [Bar], base: Nodes, far: Nodes) -> Bool {
  any added: Choice { ties_on(bars, added.bars, base, far) }
}

proof fn is_tied_on_by(bars: [Bar], added: [Bar], base: Nodes, far: Nodes) {
  require ties_on(bars, added, base, far)
  claim can_tie_on(bars, base, far)
}

proof fn new_nodes_can_be_tied_on(bars: [Bar], near: Nodes, base: Nodes, far: Nodes) {
  require is_sparse(bars), every bar in bars { bar.a != bar.b }, holds_all(near, bars)
  require near.has_all(base), base.size() >= 2, not near.has_any(far)
  claim can_tie_on(bars, base, far)
  decreases far.size()

  if far.keys().first() is some(node) {
    spec first = Bar { a: node, b: base.keys()[0] }
    spec second = Bar { a: node, b: base.keys()[1] }
    new_nodes_can_be_tied_on(bars, near, base, far.without(node))
    prove every added: Choice {
      if ties_on(bars, added.bars, base, far.without(node)) { can_tie_on(bars, base, far) }
    } by {
      new_node_has_room(bars + added.bars, first, second)
      is_tied_on_by(bars, added.bars + [first, second], base, far)
    }
  }
}

proof fn tied_nodes_are_rigid(bars: [Bar], added: [Bar], base: Nodes, far: Nodes) {
  require is_rigid_set(bars, base), not base.has_any(far), ties_on(bars, added, base, far)
  claim is_rigid_set(bars + added, base.union(far))
}

// Two bars for each far node are only enough for those nodes, so the near ones were rigid already.
proof fn rigid_before_ties(bars: [Bar], added: [Bar], near: Nodes, far: Nodes, all: Nodes) {
  require is_sparse(bars), holds_all(near, bars), near.size() >= 2, added.size == 2 * far.size()
  require is_rigid_set(bars + added, all), all.has_all(near.union(far)), not near.has_any(far)
  claim is_rigid_set(bars, near)
}

// With the far nodes tied on to a rigid set around the rim, each bar that braces the set is fixed.
proof fn rigid_rim_will_do(
  chosen: [Bar],
  basis: [Bar],
  set: Nodes,
  window: Nodes,
  rim: Nodes,
  base: Nodes,
) {
  spec near = in_view(set, window, rim)
  spec far = set.difference(window)

  require is_sparse(chosen), holds_all(set, chosen), is_rigid_set(chosen, set)
  require is_sparse(basis), holds_all(near, basis), every bar in basis { bar.a != bar.b }
  require every bar in chosen {
    bar.a != bar.b and if holds(window, bar) { fixes(basis, bar) }
  }

  require is_rim(chosen, set, window, rim), outer_part(set, window, rim).size() >= 2
  require is_rigid_set(basis, base), base.has_all(rim)

  claim is_rigid_set(basis, near)

  rigid_set_is_inside(basis, near, base)
  new_nodes_can_be_tied_on(basis, near, base, far)
  prove every added: Choice {
    if ties_on(basis, added.bars, base, far) { is_rigid_set(basis, near) }
  } by {
    spec tied = basis + added.bars
    tied_nodes_are_rigid(basis, added.bars, base, far)
    prove every rigid: Nodes {
      if is_rigid_set(basis, rigid) { is_rigid_set(tied, rigid) }
    }

    prove every bar in chosen { holds(window, bar) or holds(base.union(far), bar) }
    rigid_set_has_rigid_cover(tied, chosen, set)
    prove every cover: Nodes {
      if is_rigid_set(tied, cover) and cover.has_all(set) { is_rigid_set(basis, near) }
    } by {
      prove cover.intersection(base.union(far)).has_all(outer_part(set, window, rim))
      rigid_sets_merge(tied, cover, base.union(far))
      rigid_before_ties(basis, added.bars, near, far, cover.union(base.union(far)))
    }
  }
}

proof fn braced_rim_will_do(bars: [Bar], joined: [Bar], set: Nodes, window: Nodes, rim: Nodes) {
  spec near = in_view(set, window, rim)

  require is_braced(bars, set), is_braced(joined, rim), keeps_distances(bars, joined, window)
  require is_rim(bars, set, window, rim), outer_part(set, window, rim).size() >= 2

  claim is_braced(joined, near)

  spec own = joined.filter(bar => holds(near, bar) and bar.a != bar.b)
  spec basis = accepted_of(own)
  accepted_bars_are_basis(own)
  prove keeps_distances(joined, own, near)
  braced_set_has_cover(basis, own, rim)
  prove holds_all(near, basis) and is_choice(basis, joined)
  prove every choice: Choice {
    every base: Nodes {
      if braces(choice.bars, bars, set) and is_rigid_set(basis, base) and base.has_all(rim) {
        is_rigid_set(basis, near)
      }
    }
  } by {
    prove every bar in choice.bars {
      if holds(window, bar) { joins(own, bar.a, bar.b) }
    }

    rigid_rim_will_do(choice.bars, basis, set, window, rim, base)
  }
}

// Otherwise a single node of the rim would cut the far node off from the inner one.
proof fn outer_part_has_three(bars: [Bar], set: Nodes, window: Nodes, rim: Nodes) {
  spec outer = outer_part(set, window, rim)

  require never_folds(bars, set), is_rim(bars, set, window, rim)
  require not window.has_all(set), not outer.has_all(set), rim.size() > 0

  claim outer.size() >= 3

  prove every far: Int {
    if set.has(far) and not window.has(far) and outer.size() < 3 { false }
  } by {
    spec pivot = outer.without(far).keys().first() else rim.keys()[0]
    prove is_side(bars, set, pivot, pivot, outer) and divides(set, pivot, pivot, outer)
  }
}

// What's cut off from the rim has no bar out of the window, so it's cut off in the whole set too.
proof fn view_never_folds(bars: [Bar], joined: [Bar], set: Nodes, window: Nodes, rim: Nodes) {
  spec near = in_view(set, window, rim)

  require never_folds(bars, set), never_folds(joined, rim), keeps_distances(bars, joined, window)
  require is_rim(bars, set, window, rim), outer_part(set, window, rim).size() >= 3, rim.size() >= 3

  claim never_folds(joined, near)

  prove every a: Int {
    every b: Int {
      every side: Nodes {
        if is_side(joined, near, a, b, side) { not divides(near, a, b, side) }
      }
    }
  } by {
    spec pin = rim.without(a).without(b).keys()[0]
    spec outer = outer_part(set, window, rim).without(a).without(b).keys()[0]
    spec flap = window.difference(rim).filter(node => side.has(node) != side.has(pin))
    prove remains(rim, a, b, pin) and remains(set, a, b, outer) and not flap.has(outer)
    prove is_side(joined, rim, a, b, side) and not folds_at(joined, rim, a, b)
    prove every node: Int {
      if remains(rim, a, b, node) { side.has(node) == side.has(pin) }
    }

    prove is_side(bars, set, a, b, flap) and not folds_at(bars, set, a, b)
    prove every node: Int {
      if remains(set, a, b, node) { not flap.has(node) }
    }
  }
}

pub proof fn locked_rim_will_do(bars: [Bar], joined: [Bar], set: Nodes, window: Nodes, rim: Nodes) {
  spec near = in_view(set, window, rim)

  require is_locked(bars, set), set.size() >= 4, not window.has_all(set)
  require is_locked(joined, rim), rim.size() >= 4
  require is_rim(bars, set, window, rim), keeps_distances(bars, joined, window)

  claim is_locked(joined, near)

  if rim.has_all(near) {
    stays_locked(joined, rim, joined, near)
  } else {
    outer_part_has_three(bars, set, window, rim)
    view_never_folds(bars, joined, set, window, rim)
    prove every lost: Bar { not snaps_at(joined, near, lost) } by {
      other_distances_stay(joined, lost)
      braced_rim_will_do(
        without_distance(bars, lost),
        without_distance(joined, lost),
        set,
        window,
        rim,
      )
    }
  }
}
