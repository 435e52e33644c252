// Why joining each anchor to just three others locates the same nodes.

part of located

pub spec fn joins_to_first_three(bars: [Bar], anchors: [Int]) -> Bool {
  every at, anchor in anchors {
    every i in 0..min(at, 3) { joins(bars, anchor, anchors[i]) }
  }
}

pub proof fn anchors_are_locked(bars: [Bar], node_count: Size, anchors: [Int]) {
  require is_ascending(anchors), are_nodes(anchors, node_count), joins_to_first_three(bars, anchors)
  claim is_locked(bars, SpecSet.of(anchors))
  decreases anchors.size

  if anchors.size > 3 {
    spec last = anchors[anchors.size - 1]
    spec earlier = anchors[..anchors.size - 1]
    anchors_are_locked(bars, node_count, earlier)
    three_bars_lock_a_node(bars, SpecSet.of(earlier), last, SpecSet.of(anchors[..3]))

    // A caller's build needs this step (slow/prove-as-user.sh).
    stays_locked(bars, SpecSet.of(earlier).with_key(last), bars, SpecSet.of(anchors))
  }
}

proof fn three_anchors_pick_the_set(
  bars: [Bar],
  node_count: Size,
  sets: [List<Int>],
  anchors: Nodes,
  three: Nodes,
) {
  require every nodes in sets {
    are_nodes(nodes, node_count) and lists_locked_set(bars, nodes)
  }

  require covers_locked_sets(bars, sets),
    is_locked(bars, anchors),
    anchors.has_all(three),
    three.size() == 3
  claim every nodes in sets {
    if SpecSet.of(nodes).has_all(three) { is_largest_around(bars, anchors, SpecSet.of(nodes)) }
  }

  claim covering(sets, three) > 0 or is_largest_around(bars, anchors, anchors)

  covered_once(sets, three)
  prove every other: Nodes {
    if is_locked(bars, other) and other.has_all(three) {
      three.has_all(other) or any nodes in sets {
        SpecSet.of(nodes).has_all(other) and SpecSet.of(nodes).has_all(three)
      }
    }
  } by {
    if not three.has_all(other) {
      strict_subset_is_smaller(three, other)
      prove covering(sets, other) == 1
    }
  }

  prove every nodes in sets {
    every other: Nodes {
      if SpecSet.of(nodes).has_all(three) and is_locked(bars, other) and other.has_all(three) {
        SpecSet.of(nodes).has_all(other)
      }
    }
  }
}

proof fn fewer_bars_locate_the_same(bars: [Bar], added: [Bar], anchors: Nodes, set: Nodes) {
  require is_locked(added + bars, anchors),
    is_largest_around(added + bars, anchors, set),
    anchors.size() >= 3
  require every bar in added { holds(anchors, bar) and bar.a != bar.b }
  claim is_located(bars, anchors, set)

  spec joined = with_anchors(bars, anchors)
  stays_locked(added + bars, set, joined, set)
  prove every other: Nodes {
    if is_locked(joined, other) and other.has_all(anchors) { set.has_all(other) }
  } by {
    any_lock_will_do(joined, added + bars, anchors, other)
  }
}
