// Facts about locked sets, which don't depend on how they're found.

import ../bars { Bar, connects }
import ../counting {
  Nodes, accepted_of, fixes, holds, holds_all, holds_each, is_basis, is_choice, is_rigid_set, joins,
  without_distance,
}
import ../uniqueness {
  Choice, braces, covering, covers_locked_sets, divides, is_braced, is_essential_distance,
  is_locked, is_side, joins_every_two, lists_locked_set, remains, snaps_at,
}
import ./accepted { accepted_bars_are_basis }
import ./braced {
  braced_set_has_cover, cover_avoids_essential, keeps_distances, locked_set_is_braced,
  replacement_is_rigid, stays_braced, two_bars_brace_a_node,
}
import ./cluster_lists { are_clusters, clusters_cover_once, rigid_set_is_in_listed_cluster }
import ./lists_and_sets { same_set_same_list, strict_subset_is_smaller }
import ./rigid_sets { rigid_set_is_inside, rigid_sets_merge }

// Whether a set is locked depends only on the distances in it, and more of them do no harm.
pub proof fn stays_locked(bars: [Bar], set: Nodes, others: [Bar], same: Nodes) {
  require is_locked(bars, set),
    keeps_distances(bars, others, set),
    set.has_all(same),
    same.has_all(set)
  claim is_locked(others, same)

  if set.size() > 3 {
    prove every lost: Bar { not snaps_at(others, same, lost) } by {
      stays_braced(without_distance(bars, lost), set, without_distance(others, lost), same)
    }

    prove every a: Int {
      every b: Int {
        every side: Nodes {
          if is_side(others, same, a, b, side) { not divides(same, a, b, side) }
        }
      }
    }
  }
}

pub proof fn locked_set_is_inside(bars: [Bar], outer: Nodes, set: Nodes) {
  require holds_all(outer, bars), is_locked(bars, set), set.size() >= 2
  claim outer.has_all(set)

  locked_set_is_braced(bars, set)
  prove every choice: Choice {
    if braces(choice.bars, bars, set) { outer.has_all(set) }
  } by {
    rigid_set_is_inside(choice.bars, outer, set)
  }
}

pub spec fn is_cover_without(basis: [Bar], lost: [Bar], set: Nodes, cover: Nodes) -> Bool {
  is_rigid_set(basis, cover) and cover.has_all(set) and every bar in lost { not holds(cover, bar) }
}

// Each essential distance is avoided by a rigid set around this one, and what those share is rigid.
pub proof fn cover_avoids_all_essential(basis: [Bar], bars: [Bar], set: Nodes, lost: [Bar]) {
  require is_basis(basis, bars), is_locked(bars, set), set.size() >= 4
  require every bar in lost { basis.has(bar) and is_essential_distance(basis, bars, bar) }
  claim any cover: Nodes { is_cover_without(basis, lost, set, cover) }
  decreases lost.size

  if lost.last() is some(last) {
    spec earlier = lost[..lost.size - 1]
    cover_avoids_all_essential(basis, bars, set, earlier)
    cover_avoids_essential(basis, bars, set, last)
    prove every one: Nodes {
      every other: Nodes {
        if is_cover_without(basis, earlier, set, one)
            and is_rigid_set(basis, other)
            and other.has_all(set)
            and not holds(other, last) {
          is_cover_without(basis, lost, set, one.intersection(other))
        }
      }
    } by {
      prove one.intersection(other).has_all(set)
      rigid_sets_merge(basis, one, other)
    }
  } else {
    braced_set_has_cover(basis, bars, set)
  }
}

pub proof fn one_cluster_covers(
  basis: [Bar],
  bars: [Bar],
  node_count: Size,
  clusters: [List<Int>],
  set: Nodes,
) {
  require is_basis(basis, bars), is_locked(bars, set), set.size() >= 2
  require are_clusters(basis, node_count, clusters), holds_each(clusters, basis)
  claim covering(clusters, set) == 1

  locked_set_is_braced(bars, set)
  braced_set_has_cover(basis, bars, set)
  clusters_cover_once(basis, node_count, clusters, set)
  prove every cover: Nodes {
    if is_rigid_set(basis, cover) and cover.has_all(set) { covering(clusters, set) >= 1 }
  } by {
    rigid_set_is_in_listed_cluster(basis, node_count, clusters, cover, set)
  }
}

// Each of our sets lies in one of theirs, which our bars lock too, so it can be no larger.
pub proof fn locked_sets_agree(bars: [Bar], others: [Bar], ours: [List<Int>], theirs: [List<Int>]) {
  require every bar in bars { joins(others, bar.a, bar.b) }
  require every bar in others { joins(bars, bar.a, bar.b) }
  require every nodes in ours { lists_locked_set(bars, nodes) }
  require every nodes in theirs { lists_locked_set(others, nodes) }
  require covers_locked_sets(others, theirs)
  claim every nodes in ours { theirs.has(nodes) } by {
    spec set = SpecSet.of(nodes)
    prove covering(theirs, set) == 1
    if theirs.first_where(each => SpecSet.of(each).has_all(set)) is some(same) {
      stays_locked(others, SpecSet.of(same), bars, SpecSet.of(same))
      same_set_same_list(nodes, same)
    }
  }
}

// Whether a node outside a set has a bar to each of three or more of its members.
pub spec fn is_pinned(bars: [Bar], set: Nodes, node: Int, pins: Nodes) -> Bool {
  not set.has(node)
    and pins.size() >= 3
    and set.has_all(pins)
    and every pin in pins.keys() { joins(bars, node, pin) }
}

proof fn two_pins_are_left(bars: [Bar], set: Nodes, node: Int, pins: Nodes, lost: Bar) {
  require not set.has(node), is_pinned(bars, set, node, pins), not snaps_at(bars, set, lost)
  claim not snaps_at(bars, set.with_key(node), lost)

  spec one = pins.keys()[if connects(lost, node, pins.keys()[0]) { 2 } else { 0 }]
  spec other = pins.keys()[if connects(lost, node, pins.keys()[1]) { 2 } else { 1 }]
  two_bars_brace_a_node(
    without_distance(bars, lost),
    set,
    Bar { a: node, b: one },
    Bar { a: node, b: other },
  )
}

// One of the four triangles is left whole, and the fourth corner is pinned to it.
proof fn four_joined_nodes_never_snap(bars: [Bar], set: Nodes, lost: Bar) {
  require set.size() == 4, joins_every_two(bars, set)
  claim not snaps_at(bars, set, lost)

  spec rest = without_distance(bars, lost)
  spec corner = if set.has(lost.a) { lost.a } else { set.keys()[0] }
  spec triangle = set.without(corner)
  locked_set_is_braced(rest, triangle)
  two_pins_are_left(bars, triangle, corner, triangle, lost)
  stays_braced(rest, triangle.with_key(corner), rest, set)
}

proof fn locked_set_is_on_one_side(bars: [Bar], set: Nodes, outer: Nodes, cut: Bar, side: Nodes) {
  require is_locked(bars, set), outer.has_all(set), is_side(bars, outer, cut.a, cut.b, side)
  claim not divides(set, cut.a, cut.b, side)
}

pub proof fn three_bars_lock_a_node(bars: [Bar], set: Nodes, node: Int, pins: Nodes) {
  require not set.has(node), is_locked(bars, set), is_pinned(bars, set, node, pins)
  claim is_locked(bars, set.with_key(node))

  prove every lost: Bar { not snaps_at(bars, set.with_key(node), lost) } by {
    if set.size() > 3 {
      two_pins_are_left(bars, set, node, pins, lost)
    } else {
      if not pins.has_all(set) { strict_subset_is_smaller(pins, set) }
      four_joined_nodes_never_snap(bars, set.with_key(node), lost)
    }
  }

  prove every a: Int {
    every b: Int {
      every side: Nodes {
        if is_side(bars, set.with_key(node), a, b, side) {
          not divides(set.with_key(node), a, b, side)
        }
      }
    }
  } by {
    locked_set_is_on_one_side(bars, set, set.with_key(node), Bar { a, b }, side)
    spec pin = pins.without(a).without(b).keys()[0]
    prove pins.has(pin) and remains(set, a, b, pin) and joins(bars, node, pin)
  }
}

// Whether the second list has each distance of the first, apart from those within a part.
pub spec fn differs_only_in(bars: [Bar], others: [Bar], inner: Nodes) -> Bool {
  every bar in bars { holds(inner, bar) or joins(others, bar.a, bar.b) }
}

proof fn any_bracing_will_do(chosen: [Bar], bars: [Bar], others: [Bar], inner: Nodes, set: Nodes) {
  require braces(chosen, bars, set),
    is_braced(others, inner),
    set.has_all(inner),
    differs_only_in(bars, others, inner)
  claim is_braced(others, set)

  spec own = others.filter(bar => holds(set, bar) and bar.a != bar.b)
  spec basis = accepted_of(own)
  accepted_bars_are_basis(own)
  prove keeps_distances(others, own, set)
  braced_set_has_cover(basis, own, inner)
  prove every bar in chosen { holds(inner, bar) or joins(own, bar.a, bar.b) }
  prove every bar in chosen { fixes(basis, bar) }
  prove holds_all(set, basis) and is_choice(basis, others)
  replacement_is_rigid(basis, chosen, set)
}

// A set stays locked when the bars within a part of it are swapped for any that lock that part.
pub proof fn any_lock_will_do(bars: [Bar], others: [Bar], inner: Nodes, set: Nodes) {
  require is_locked(bars, set),
    is_locked(others, inner),
    set.has_all(inner),
    differs_only_in(bars, others, inner)
  claim is_locked(others, set)

  if inner.size() <= 3 {
    stays_locked(bars, set, others, set)
  } else {
    prove every lost: Bar {
      every choice: Choice {
        if braces(choice.bars, without_distance(bars, lost), set) {
          not snaps_at(others, set, lost)
        }
      }
    } by {
      any_bracing_will_do(
        choice.bars,
        without_distance(bars, lost),
        without_distance(others, lost),
        inner,
        set,
      )
    }

    prove every a: Int {
      every b: Int {
        every side: Nodes {
          if is_side(others, set, a, b, side) { not divides(set, a, b, side) }
        }
      }
    }
  }
}
