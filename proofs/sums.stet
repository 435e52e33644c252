// Facts about adding up a function over a set of nodes.

import ../counting { Nodes }

pub spec fn total(set: Nodes, f: fn(Int) -> Int) -> Int { set.keys().sum(f) }

pub proof fn total_without(set: Nodes, node: Int, f: fn(Int) -> Int) {
  require set.has(node)
  claim total(set, f) == f(node) + total(set.without(node), f)

  same_members_same_sum(set.keys(), set.without(node).keys() + [node], f)
}

proof fn same_members_same_sum(xs: [Int], ys: [Int], f: fn(Int) -> Int) {
  require xs.all_distinct(x => x), ys.all_distinct(y => y)
  require every x in xs { ys.has(x) }, every y in ys { xs.has(y) }
  claim xs.sum(f) == ys.sum(f)
  decreases xs.size

  if xs.last() is some(last) and ys.find(last) is some(at) {
    same_members_same_sum(xs[..xs.size - 1], ys.without(at), f)
  }
}

// Compares two totals node by node. A node that a set lacks counts as 0.
pub proof fn total_at_most(low: Nodes, high: Nodes, f: fn(Int) -> Int, g: fn(Int) -> Int) {
  require every node in low.keys() {
    f(node) <= if high.has(node) { g(node) } else { 0 }
  }

  require every node in high.keys() { low.has(node) or g(node) >= 0 }
  claim total(low, f) <= total(high, g)
  decreases low.size()

  if low.keys().first() is some(node) {
    total_without(low, node, f)
    if high.has(node) {
      total_at_most(low.without(node), high.without(node), f, g)
    } else {
      total_at_most(low.without(node), high, f, g)
    }
  }
}
