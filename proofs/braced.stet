// Facts about sets that are rigid by their own bars.

import ../bars { Bar, connects }
import ../counting {
  Nodes, fixes, held, holds, holds_all, is_basis, is_choice, is_rigid_set, joins, without_distance,
}
import ../uniqueness {
  Choice, braces, divides, folds_at, is_braced, is_essential_distance, is_locked, is_side,
  never_snaps, snaps_at,
}
import ./choices { one_bar_is_lost, unfixed_bar_has_room }
import ./exchange { replaces, rigid_set_has_rigid_cover }
import ./lists_and_sets { strict_subset_is_smaller }
import ./rigid_sets { ends, held_is_limited, new_node_has_room }

pub proof fn is_braced_by(chosen: [Bar], bars: [Bar], set: Nodes) {
  require braces(chosen, bars, set)
  claim is_braced(bars, set)
}

pub proof fn bar_is_braced(bars: [Bar], bar: Bar) {
  require bar.a != bar.b, joins(bars, bar.a, bar.b)
  claim is_braced(bars, ends(bar))

  is_braced_by([bar], bars, ends(bar))
}

pub proof fn two_bars_brace_a_node(bars: [Bar], set: Nodes, first: Bar, second: Bar) {
  spec node = first.a

  require is_braced(bars, set), not set.has(node), second.a == node
  require set.has(first.b), set.has(second.b), first.b != second.b
  require joins(bars, node, first.b), joins(bars, node, second.b)

  claim is_braced(bars, set.with_key(node))

  prove every choice: Choice {
    if braces(choice.bars, bars, set) { is_braced(bars, set.with_key(node)) }
  } by {
    new_node_has_room(choice.bars, first, second)

    // One more node takes just two more bars.
    is_braced_by(choice.bars + [first, second], bars, set.with_key(node))
  }
}

// Whether the second list has each distance that the first has in a set.
pub spec fn keeps_distances(bars: [Bar], others: [Bar], set: Nodes) -> Bool {
  every bar in bars {
    if holds(set, bar) and bar.a != bar.b { joins(others, bar.a, bar.b) }
  }
}

pub proof fn stays_braced(bars: [Bar], set: Nodes, others: [Bar], same: Nodes) {
  require is_braced(bars, set),
    keeps_distances(bars, others, set),
    set.has_all(same),
    same.has_all(set)
  claim is_braced(others, same)
}

pub proof fn locked_set_is_braced(bars: [Bar], set: Nodes) {
  require is_locked(bars, set), set.size() >= 2
  claim is_braced(bars, set)

  spec bar = Bar { a: set.keys()[0], b: set.keys()[1] }
  if set.size() > 3 {
    prove not snaps_at(bars, set, bar)
  } else if set.size() == 2 {
    bar_is_braced(bars, bar)
    stays_braced(bars, ends(bar), bars, set)
  } else {
    spec third = set.keys()[2]
    two_bars_brace_a_node(bars, ends(bar), Bar { a: third, b: bar.a }, Bar { a: third, b: bar.b })
    stays_braced(bars, ends(bar).with_key(third), bars, set)
  }
}

// If our bars are all inside a set, there's no larger one for them to make rigid in its place.
pub proof fn replacement_is_rigid(ours: [Bar], theirs: [Bar], set: Nodes) {
  require replaces(ours, theirs), is_rigid_set(theirs, set), holds_all(set, ours)
  claim is_rigid_set(ours, set)

  rigid_set_has_rigid_cover(ours, theirs, set)
}

// A set may be braced by redundant bars, so the accepted ones may only make a larger set rigid.
pub proof fn braced_set_has_cover(basis: [Bar], bars: [Bar], set: Nodes) {
  require is_basis(basis, bars), is_braced(bars, set)
  claim any cover: Nodes { is_rigid_set(basis, cover) and cover.has_all(set) }

  prove every choice: Choice {
    if braces(choice.bars, bars, set) {
      any cover: Nodes { is_rigid_set(basis, cover) and cover.has_all(set) }
    }
  } by {
    rigid_set_has_rigid_cover(basis, choice.bars, set)
  }
}

// A set that doesn't snap at an essential distance is in a rigid set that doesn't hold it.
pub proof fn cover_avoids_essential(basis: [Bar], bars: [Bar], set: Nodes, lost: Bar) {
  require is_basis(basis, bars), basis.has(lost), is_essential_distance(basis, bars, lost)
  require not snaps_at(bars, set, lost)
  claim any cover: Nodes {
    is_rigid_set(basis, cover) and cover.has_all(set) and not holds(cover, lost)
  }

  one_bar_is_lost(basis, lost)
  other_distances_stay(bars, lost)
  braced_set_has_cover(without_distance(basis, lost), without_distance(bars, lost), set)
}

pub proof fn other_distances_stay(bars: [Bar], lost: Bar) {
  claim every a: Int {
    every b: Int {
      joins(without_distance(bars, lost), a, b) == (joins(bars, a, b) and not connects(lost, a, b))
    }
  }
}

// Another bar can stand in for any accepted one that isn't essential.
pub proof fn only_essential_snaps(basis: [Bar], bars: [Bar], set: Nodes, lost: Bar) {
  require is_basis(basis, bars),
    holds_all(set, bars),
    is_rigid_set(basis, set),
    snaps_at(bars, set, lost)
  claim joins(basis, lost.a, lost.b), is_essential_distance(basis, bars, lost)

  spec rest = without_distance(bars, lost)
  spec others = without_distance(basis, lost)
  other_distances_stay(bars, lost)
  prove holds_all(set, basis)
  if not joins(basis, lost.a, lost.b) {
    // The loss of a redundant distance leaves all the accepted ones.
    is_braced_by(basis, rest, set)
  } else if rest.first_where(bar => not fixes(others, bar)) is some(stand_in) {
    one_bar_is_lost(basis, lost)
    unfixed_bar_has_room(others, stand_in)
    prove holds(set, lost) and holds(set, stand_in)
    is_braced_by(others + [stand_in], rest, set)
  }
}

pub proof fn snaps_at_essential(basis: [Bar], bars: [Bar], set: Nodes) {
  require is_basis(basis, bars), holds_all(set, bars), is_rigid_set(basis, set)
  claim every bar in basis {
    snaps_at(bars, set, bar) == is_essential_distance(basis, bars, bar)
  }

  claim never_snaps(bars, set) or any bar in basis { snaps_at(bars, set, bar) }

  prove every bar in basis {
    snaps_at(bars, set, bar) == is_essential_distance(basis, bars, bar)
  } by {
    if snaps_at(bars, set, bar) {
      only_essential_snaps(basis, bars, set, bar)
    } else if is_essential_distance(basis, bars, bar) {
      cover_avoids_essential(basis, bars, set, bar)
    }
  }

  prove every lost: Bar {
    if snaps_at(bars, set, lost) {
      any bar in basis { snaps_at(bars, set, bar) }
    }
  } by {
    if basis.first_where(each => connects(each, lost.a, lost.b)) is some(bar)
        and not snaps_at(bars, set, bar) {
      stays_braced(without_distance(bars, bar), set, without_distance(bars, lost), set)
    }
  }
}

// Two parts that share at most one node hold too few bars to be rigid together.
proof fn one_node_divides_nothing(chosen: [Bar], bars: [Bar], set: Nodes, pivot: Int, side: Nodes) {
  require is_choice(chosen, bars), is_rigid_set(chosen, set), is_side(bars, set, pivot, pivot, side)
  claim not divides(set, pivot, pivot, side)

  spec near = set.filter(node => side.has(node) or node == pivot)
  spec far = set.filter(node => not side.has(node) or node == pivot)
  if divides(set, pivot, pivot, side) {
    prove held(chosen, set) <= held(chosen, near) + held(chosen, far)
    held_is_limited(chosen, near)
    held_is_limited(chosen, far)
    strict_subset_is_smaller(near, set)
    strict_subset_is_smaller(far, set)
    spec shared = near.intersection(far)
    prove if shared.size() >= 2 { shared.keys()[0] != shared.keys()[1] }
    prove set.has_all(near.union(far)) and shared.size() <= 1
  }
}

// It takes two of a rigid set's own nodes to disconnect it.
pub proof fn folds_take_two_nodes(chosen: [Bar], bars: [Bar], set: Nodes) {
  require is_choice(chosen, bars), is_rigid_set(chosen, set)
  claim every a: Int {
    every b: Int {
      if folds_at(bars, set, a, b) { a != b and set.has(a) and set.has(b) }
    }
  }

  prove every a: Int {
    every b: Int {
      every side: Nodes {
        if is_side(bars, set, a, b, side) and divides(set, a, b, side) {
          a != b and set.has(a) and set.has(b)
        }
      }
    }
  } by {
    if a == b or not set.has(b) {
      one_node_divides_nothing(chosen, bars, set, a, side)
    } else if not set.has(a) {
      one_node_divides_nothing(chosen, bars, set, b, side)
    }
  }
}

pub proof fn small_rigid_set_is_locked(chosen: [Bar], bars: [Bar], set: Nodes) {
  require is_choice(chosen, bars), set.size() <= 3, set.size() < 2 or is_rigid_set(chosen, set)
  claim is_locked(bars, set)

  prove every a: Int {
    every b: Int {
      if set.has(a) and set.has(b) and a != b { joins(chosen, a, b) }
    }
  } by {
    if not joins(chosen, a, b) {
      prove held(chosen, set) <= held(chosen, set.without(a)) + held(chosen, set.without(b))

      // Each of those has at most two nodes, so together they hold too few bars.
      held_is_limited(chosen, set.without(a))
      held_is_limited(chosen, set.without(b))
    }
  }
}

pub proof fn locked_whole_is_rigid(basis: [Bar], bars: [Bar], set: Nodes) {
  require is_basis(basis, bars), holds_all(set, basis)
  claim if set.size() >= 2 and is_locked(bars, set) { is_rigid_set(basis, set) } by {
    locked_set_is_braced(bars, set)
    braced_set_has_cover(basis, bars, set)
  }
}

pub proof fn repeats_change_no_fold(bars: [Bar], distances: [Bar], set: Nodes) {
  require every bar in distances { bars.has(bar) },
    every bar in bars { joins(distances, bar.a, bar.b) }
  claim every a: Int {
    every b: Int { folds_at(bars, set, a, b) == folds_at(distances, set, a, b) }
  }
}
