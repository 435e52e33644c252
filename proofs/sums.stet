// Facts about adding up a function over a set of nodes.

import ../counting { Nodes }

pub spec fn total(set: Nodes, f: fn(Int) -> Int) -> Int { set.keys().sum(f) }

pub proof fn total_without(set: Nodes, node: Int, f: fn(Int) -> Int) {
  require set.has(node)
  claim total(set, f) == f(node) + total(set.without(node), f)

  same_members_same_sum(set.keys(), set.without(node).keys() + [node], f)
}

proof fn same_members_same_sum(xs: [Int], ys: [Int], f: fn(Int) -> Int) {
  require xs.all_distinct(x => x), ys.all_distinct(y => y)
  require every x in xs { ys.has(x) }, every y in ys { xs.has(y) }
  claim xs.sum(f) == ys.sum(f)
  decreases xs.size

  if xs.last() is some(last) and ys.find(last) is some(at) {
    distinct_without(ys, at, y => y)
    same_members_same_sum(xs[..xs.size - 1], ys.without(at), f)
    sum_without(ys, at, f)
  }
}

pub proof fn total_differs_at(set: Nodes, node: Int, f: fn(Int) -> Int, g: fn(Int) -> Int) {
  require every other in set.keys() { other == node or f(other) == g(other) }
  claim total(set, f) == total(set, g) + if set.has(node) { f(node) - g(node) } else { 0 }

  if set.has(node) {
    total_without(set, node, f)
    total_without(set, node, g)
    sum_same(set.without(node).keys(), f, g)
  } else {
    sum_same(set.keys(), f, g)
  }
}
