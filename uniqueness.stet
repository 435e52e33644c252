// What it means for a set of nodes to be locked, by the theorem of Jackson and Jordán. The claims
// are written in these terms, and none of this is compiled.

import ./bars { Bar }
import ./counting {
  Nodes, holds, holds_all, is_ascending, is_choice, is_essential, is_rigid_set, joins,
  without_distance,
}

// Whether a node is still in a set that has lost a and b.
pub spec fn remains(set: Nodes, a: Int, b: Int, node: Int) -> Bool {
  set.has(node) and node != a and node != b
}

// Whether no bar joins a side to the rest of a set that has lost a and b.
pub spec fn is_side(bars: [Bar], set: Nodes, a: Int, b: Int, side: Nodes) -> Bool {
  every bar in bars {
    if remains(set, a, b, bar.a) and remains(set, a, b, bar.b) {
      side.has(bar.a) == side.has(bar.b)
    }
  }
}

// Whether a side has some of the nodes that remain, but not all.
pub spec fn divides(set: Nodes, a: Int, b: Int, side: Nodes) -> Bool {
  (any node: Int { remains(set, a, b, node) and side.has(node) })
    and any node: Int { remains(set, a, b, node) and not side.has(node) }
}

// Whether a set is disconnected without a and b.
pub spec fn folds_at(bars: [Bar], set: Nodes, a: Int, b: Int) -> Bool {
  any side: Nodes { is_side(bars, set, a, b, side) and divides(set, a, b, side) }
}

// A list of bars of any length.
pub spec data Choice { bars: List<Bar> }

pub spec fn braces(chosen: [Bar], bars: [Bar], set: Nodes) -> Bool {
  is_choice(chosen, bars) and holds_all(set, chosen) and is_rigid_set(chosen, set)
}

// Whether a set is rigid by its own bars, be they accepted or redundant.
pub spec fn is_braced(bars: [Bar], set: Nodes) -> Bool {
  any choice: Choice { braces(choice.bars, bars, set) }
}

// Whether a set isn't rigid without a distance.
pub spec fn snaps_at(bars: [Bar], set: Nodes, lost: Bar) -> Bool {
  not is_braced(without_distance(bars, lost), set)
}

pub spec fn never_snaps(bars: [Bar], set: Nodes) -> Bool {
  every lost: Bar { not snaps_at(bars, set, lost) }
}

// Here a and b may be the same node, or outside the set. Neither can disconnect a rigid set.
pub spec fn never_folds(bars: [Bar], set: Nodes) -> Bool {
  every a: Int {
    every b: Int { not folds_at(bars, set, a, b) }
  }
}

// Whether a set folds at these nodes, and at no pair with a lower first node, or else second.
pub spec fn is_lowest_fold(bars: [Bar], set: Nodes, first: Int, second: Int) -> Bool {
  folds_at(bars, set, first, second) and every a: Int {
    every b: Int {
      if folds_at(bars, set, a, b) { first < a or (first == a and second <= b) }
    }
  }
}

pub spec fn joins_every_two(bars: [Bar], set: Nodes) -> Bool {
  every a: Int {
    every b: Int {
      if set.has(a) and set.has(b) and a != b { joins(bars, a, b) }
    }
  }
}

pub spec fn is_locked(bars: [Bar], set: Nodes) -> Bool {
  if set.size() <= 3 {
    joins_every_two(bars, set)
  } else {
    never_snaps(bars, set) and never_folds(bars, set)
  }
}

// Whether the other accepted bars fix every other distance.
pub spec fn is_essential_distance(accepted: [Bar], bars: [Bar], bar: Bar) -> Bool {
  is_essential(accepted, without_distance(bars, bar), bar)
}

pub spec fn covers(nodes: [Int], set: Nodes) -> Bool {
  every node: Int {
    if set.has(node) { nodes.has(node) }
  }
}

// Counts the lists that have all of a set's nodes.
pub spec fn covering(lists: [List<Int>], set: Nodes) -> Int {
  lists.count(nodes => covers(nodes, set))
}

// Whether a list has the nodes, in ascending order, of a locked set of four or more that lies in no
// larger one.
pub spec fn lists_locked_set(bars: [Bar], nodes: [Int]) -> Bool {
  is_ascending(nodes)
    and nodes.size >= 4
    and is_locked(bars, SpecSet.of(nodes))
    and every larger: Nodes {
      if is_locked(bars, larger) and larger.has_all(SpecSet.of(nodes)) {
        SpecSet.of(nodes).has_all(larger)
      }
    }
}

// Whether each locked set of four or more is in one of the lists, and no two share three nodes.
pub spec fn covers_locked_sets(bars: [Bar], lists: [List<Int>]) -> Bool {
  every set: Nodes {
    (if set.size() >= 3 { covering(lists, set) <= 1 })
      and if set.size() >= 4 and is_locked(bars, set) { covering(lists, set) == 1 }
  }
}

// The bars, and one between every two anchors.
pub spec fn with_anchors(bars: [Bar], anchors: Nodes) -> [Bar] {
  claim every bar: Bar {
    result.has(bar) == (bars.has(bar) or (holds(anchors, bar) and bar.a != bar.b))
  }

  bars + bars_between(anchors, anchors)
}

spec fn bars_between(starts: Nodes, ends: Nodes) -> [Bar] {
  claim every bar: Bar {
    result.has(bar) == (starts.has(bar.a) and ends.has(bar.b) and bar.a != bar.b)
  }

  decreases starts.size()

  a = starts.keys().first() else return []
  ends.without(a).keys().map(b => Bar { a, b }) + bars_between(starts.without(a), ends)
}

// Whether a set is locked and has all the anchors, and takes in every other such set.
pub spec fn is_largest_around(bars: [Bar], anchors: Nodes, set: Nodes) -> Bool {
  is_locked(bars, set) and set.has_all(anchors) and every other: Nodes {
    if is_locked(bars, other) and other.has_all(anchors) { set.has_all(other) }
  }
}

pub spec fn is_located(bars: [Bar], anchors: Nodes, set: Nodes) -> Bool {
  if anchors.size() < 3 {
    set.has_all(anchors) and anchors.has_all(set)
  } else {
    is_largest_around(with_anchors(bars, anchors), anchors, set)
  }
}
