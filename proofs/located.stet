// Why joining each anchor to just three others locates the same nodes.

part of located

proof fn three_anchors_pick_the_set(
  bars: [Bar],
  node_count: Size,
  sets: [List<Int>],
  anchors: Nodes,
  three: Nodes,
) {
  require every nodes in sets {
    are_nodes(nodes, node_count) and lists_locked_set(bars, nodes)
  }

  require covers_locked_sets(bars, sets),
    is_locked(bars, anchors),
    anchors.has_all(three),
    three.size() == 3
  claim every nodes in sets {
    if SpecSet.of(nodes).has_all(three) { is_largest_around(bars, anchors, SpecSet.of(nodes)) }
  }

  claim covering(sets, three) > 0 or is_largest_around(bars, anchors, anchors)

  covered_once(sets, three)
  prove every other: Nodes {
    if is_locked(bars, other) and other.has_all(three) {
      three.has_all(other) or any nodes in sets {
        SpecSet.of(nodes).has_all(other) and SpecSet.of(nodes).has_all(three)
      }
    }
  } by {
    if not three.has_all(other) {
      strict_subset_is_smaller(three, other)
      prove covering(sets, other) == 1
    }
  }

  prove every nodes in sets {
    every other: Nodes {
      if SpecSet.of(nodes).has_all(three) and is_locked(bars, other) and other.has_all(three) {
        SpecSet.of(nodes).has_all(other)
      }
    }
  }
}

proof fn fewer_bars_locate_the_same(bars: [Bar], added: [Bar], anchors: Nodes, set: Nodes) {
  require is_locked(added + bars, anchors),
    is_largest_around(added + bars, anchors, set),
    anchors.size() >= 3
  require every bar in added { holds(anchors, bar) and bar.a != bar.b }
  claim is_located(bars, anchors, set)

  spec joined = with_anchors(bars, anchors)
  stays_locked(added + bars, set, joined, set)
  prove every other: Nodes {
    if is_locked(joined, other) and other.has_all(anchors) { set.has_all(other) }
  } by {
    any_lock_will_do(joined, added + bars, anchors, other)
  }
}
