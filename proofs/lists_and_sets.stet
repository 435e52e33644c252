// Plain facts about lists and sets, which have nothing to do with rigidity.

import ../bars { Bar }
import ../counting { Nodes, is_ascending }
import ../uniqueness { covering, covers }

pub proof fn has_two(set: Nodes, a: Int, b: Int) {
  require set.has(a), set.has(b), a != b
  claim set.size() >= 2
}

pub proof fn strict_subset_is_smaller(inner: Nodes, outer: Nodes) {
  require outer.has_all(inner), not inner.has_all(outer)
  claim inner.size() < outer.size()

  prove every node: Int {
    if outer.has(node) and not inner.has(node) { inner.size() < outer.size() }
  } by {
    prove outer.without(node).has_all(inner)
  }
}

pub proof fn ascending_nodes_differ(nodes: [Int]) {
  require is_ascending(nodes), every node in nodes { Int.min_value() <= node <= Int.max_value() }
  claim SpecSet.of(nodes).size() == nodes.size
}

pub proof fn same_set_same_list(one: [Int], other: [Int]) {
  require is_ascending(one), is_ascending(other)
  require SpecSet.of(one).has_all(SpecSet.of(other)), SpecSet.of(other).has_all(SpecSet.of(one))
  claim one == other

  same_members_sorted(one, other, (x, y) => x < y)
}

pub proof fn covered_once(lists: [List<Int>], set: Nodes) {
  claim (covering(lists, set) <= 1) == every j in 0..lists.size {
    every i in 0..j { not (covers(lists[i], set) and covers(lists[j], set)) }
  }

  decreases lists.size

  if lists.size > 0 { covered_once(lists[..lists.size - 1], set) }
}

pub proof fn two_filters_are_one(
  bars: [Bar],
  first: fn(Bar) -> Bool,
  second: fn(Bar) -> Bool,
  both: fn(Bar) -> Bool,
) {
  require every bar in bars { both(bar) == (first(bar) and second(bar)) }
  claim bars.filter(first).filter(second) == bars.filter(both)
  decreases bars.size

  if bars.size > 0 {
    two_filters_are_one(bars[..bars.size - 1], first, second, both)
  }
}
