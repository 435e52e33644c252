// Facts about the sets that are locked to some anchors.

import ../bars { Bar }
import ../counting { Nodes, joins }
import ../uniqueness { is_located, is_locked, joins_every_two, with_anchors }
import ./lists_and_sets { strict_subset_is_smaller }
import ./locked_sets { stays_locked, three_bars_lock_a_node }

// Each further anchor is pinned by the three that a locked set already has.
proof fn anchors_join_locked_set(bars: [Bar], anchors: Nodes, pins: Nodes, set: Nodes) {
  require joins_every_two(bars, anchors), is_locked(bars, set)
  require pins.size() >= 3, anchors.has_all(pins), set.has_all(pins)
  claim any larger: Nodes {
    is_locked(bars, larger) and larger.has_all(set) and larger.has_all(anchors)
  }

  decreases anchors.difference(set).size()

  if anchors.difference(set).keys().first() is some(node) {
    three_bars_lock_a_node(bars, set, node, pins)
    strict_subset_is_smaller(anchors.difference(set.with_key(node)), anchors.difference(set))
    anchors_join_locked_set(bars, anchors, pins, set.with_key(node))
  }
}

pub proof fn located_set_only_grows(
  bars: [Bar],
  anchors: Nodes,
  set: Nodes,
  more_bars: [Bar],
  more_anchors: Nodes,
  later: Nodes,
) {
  require is_located(bars, anchors, set), is_located(more_bars, more_anchors, later)
  require more_anchors.has_all(anchors), every bar in bars { joins(more_bars, bar.a, bar.b) }
  claim later.has_all(set)

  if anchors.size() >= 3 {
    spec joined = with_anchors(more_bars, more_anchors)
    anchors_are_joined(more_bars, more_anchors)
    stays_locked(with_anchors(bars, anchors), set, joined, set)
    anchors_join_locked_set(joined, more_anchors, anchors, set)
  }
}

pub proof fn anchors_are_joined(bars: [Bar], anchors: Nodes) {
  claim joins_every_two(with_anchors(bars, anchors), anchors)

  prove every a: Int {
    every b: Int {
      if anchors.has(a) and anchors.has(b) and a != b { joins(with_anchors(bars, anchors), a, b) }
    }
  } by {
    prove with_anchors(bars, anchors).has(Bar { a, b })
  }
}
