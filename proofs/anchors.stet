// Facts about the sets that are locked to some anchors.

import ../bars { Bar, connects }
import ../counting {
  Nodes, accepted_of, fixes, holds, holds_all, is_choice, joins, without_distance,
}
import ../uniqueness {
  Choice, braces, divides, is_braced, is_located, is_locked, is_side, joins_every_two, remains,
  snaps_at, with_anchors,
}
import ./accepted { accepted_bars_are_basis }
import ./braced {
  braced_set_has_cover, keeps_distances, locked_set_is_braced, replacement_is_rigid, stays_braced,
  two_bars_brace_a_node,
}
import ./lists_and_sets { strict_subset_is_smaller }
import ./locked_sets { stays_locked }

// Whether a node outside a set has a bar to each of three or more of its members.
pub spec fn is_pinned(bars: [Bar], set: Nodes, node: Int, pins: Nodes) -> Bool {
  not set.has(node)
    and pins.size() >= 3
    and set.has_all(pins)
    and every pin in pins.keys() { joins(bars, node, pin) }
}

proof fn two_pins_are_left(bars: [Bar], set: Nodes, node: Int, pins: Nodes, lost: Bar) {
  require not set.has(node), is_pinned(bars, set, node, pins), not snaps_at(bars, set, lost)
  claim not snaps_at(bars, set.with_key(node), lost)

  spec one = pins.keys()[if connects(lost, node, pins.keys()[0]) { 2 } else { 0 }]
  spec other = pins.keys()[if connects(lost, node, pins.keys()[1]) { 2 } else { 1 }]
  two_bars_brace_a_node(
    without_distance(bars, lost),
    set,
    Bar { a: node, b: one },
    Bar { a: node, b: other },
  )
}

// One of the four triangles is left whole, and the fourth corner is pinned to it.
proof fn four_joined_nodes_never_snap(bars: [Bar], set: Nodes, lost: Bar) {
  require set.size() == 4, joins_every_two(bars, set)
  claim not snaps_at(bars, set, lost)

  spec rest = without_distance(bars, lost)
  spec corner = if set.has(lost.a) { lost.a } else { set.keys()[0] }
  spec triangle = set.without(corner)
  locked_set_is_braced(rest, triangle)
  two_pins_are_left(bars, triangle, corner, triangle, lost)
  stays_braced(rest, triangle.with_key(corner), rest, set)
}

proof fn locked_set_is_on_one_side(bars: [Bar], set: Nodes, outer: Nodes, cut: Bar, side: Nodes) {
  require is_locked(bars, set), outer.has_all(set), is_side(bars, outer, cut.a, cut.b, side)
  claim not divides(set, cut.a, cut.b, side)
}

pub proof fn three_bars_lock_a_node(bars: [Bar], set: Nodes, node: Int, pins: Nodes) {
  require not set.has(node), is_locked(bars, set), is_pinned(bars, set, node, pins)
  claim is_locked(bars, set.with_key(node))

  prove every lost: Bar { not snaps_at(bars, set.with_key(node), lost) } by {
    if set.size() > 3 {
      two_pins_are_left(bars, set, node, pins, lost)
    } else {
      if not pins.has_all(set) { strict_subset_is_smaller(pins, set) }
      four_joined_nodes_never_snap(bars, set.with_key(node), lost)
    }
  }

  prove every a: Int {
    every b: Int {
      every side: Nodes {
        if is_side(bars, set.with_key(node), a, b, side) {
          not divides(set.with_key(node), a, b, side)
        }
      }
    }
  } by {
    locked_set_is_on_one_side(bars, set, set.with_key(node), Bar { a, b }, side)
    spec pin = pins.without(a).without(b).keys()[0]
    prove pins.has(pin) and remains(set, a, b, pin) and joins(bars, node, pin)
  }
}

// Whether the second list has each distance of the first, apart from those within a part.
pub spec fn differs_only_in(bars: [Bar], others: [Bar], inner: Nodes) -> Bool {
  every bar in bars { holds(inner, bar) or joins(others, bar.a, bar.b) }
}

proof fn any_bracing_will_do(chosen: [Bar], bars: [Bar], others: [Bar], inner: Nodes, set: Nodes) {
  require braces(chosen, bars, set),
    is_braced(others, inner),
    set.has_all(inner),
    differs_only_in(bars, others, inner)
  claim is_braced(others, set)

  spec own = others.filter(bar => holds(set, bar) and bar.a != bar.b)
  spec basis = accepted_of(own)
  accepted_bars_are_basis(own)
  prove keeps_distances(others, own, set)
  braced_set_has_cover(basis, own, inner)
  prove every bar in chosen { holds(inner, bar) or joins(own, bar.a, bar.b) }
  prove every bar in chosen { fixes(basis, bar) }
  prove holds_all(set, basis) and is_choice(basis, others)
  replacement_is_rigid(basis, chosen, set)
}

// A set stays locked when the bars within a part of it are swapped for any that lock that part.
pub proof fn any_lock_will_do(bars: [Bar], others: [Bar], inner: Nodes, set: Nodes) {
  require is_locked(bars, set),
    is_locked(others, inner),
    set.has_all(inner),
    differs_only_in(bars, others, inner)
  claim is_locked(others, set)

  if inner.size() <= 3 {
    stays_locked(bars, set, others, set)
  } else {
    prove every lost: Bar {
      every choice: Choice {
        if braces(choice.bars, without_distance(bars, lost), set) {
          not snaps_at(others, set, lost)
        }
      }
    } by {
      any_bracing_will_do(
        choice.bars,
        without_distance(bars, lost),
        without_distance(others, lost),
        inner,
        set,
      )
    }

    prove every a: Int {
      every b: Int {
        every side: Nodes {
          if is_side(others, set, a, b, side) { not divides(set, a, b, side) }
        }
      }
    }
  }
}

// Each further anchor is pinned by the three that a locked set already has.
proof fn anchors_join_locked_set(bars: [Bar], anchors: Nodes, pins: Nodes, set: Nodes) {
  require joins_every_two(bars, anchors), is_locked(bars, set)
  require pins.size() >= 3, anchors.has_all(pins), set.has_all(pins)
  claim any larger: Nodes {
    is_locked(bars, larger) and larger.has_all(set) and larger.has_all(anchors)
  }

  decreases anchors.difference(set).size()

  if anchors.difference(set).keys().first() is some(node) {
    three_bars_lock_a_node(bars, set, node, pins)
    strict_subset_is_smaller(anchors.difference(set.with_key(node)), anchors.difference(set))
    anchors_join_locked_set(bars, anchors, pins, set.with_key(node))
  }
}

pub proof fn located_set_only_grows(
  bars: [Bar],
  anchors: Nodes,
  set: Nodes,
  more_bars: [Bar],
  more_anchors: Nodes,
  later: Nodes,
) {
  require is_located(bars, anchors, set), is_located(more_bars, more_anchors, later)
  require more_anchors.has_all(anchors), every bar in bars { joins(more_bars, bar.a, bar.b) }
  claim later.has_all(set)

  if anchors.size() >= 3 {
    spec joined = with_anchors(more_bars, more_anchors)
    anchors_are_joined(more_bars, more_anchors)
    stays_locked(with_anchors(bars, anchors), set, joined, set)
    anchors_join_locked_set(joined, more_anchors, anchors, set)
  }
}

pub proof fn anchors_are_joined(bars: [Bar], anchors: Nodes) {
  claim joins_every_two(with_anchors(bars, anchors), anchors)

  prove every a: Int {
    every b: Int {
      if anchors.has(a) and anchors.has(b) and a != b { joins(with_anchors(bars, anchors), a, b) }
    }
  } by {
    prove with_anchors(bars, anchors).has(Bar { a, b })
  }
}
