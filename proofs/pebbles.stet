// Why the pebble game counts bars correctly.

part of pebbles

// Counts a node's pebbles that are free, or that cover a bar which leaves the set.
spec fn unspent_at(pebbles: [Pebbles], set: Nodes, node: Int) -> Int {
  claim 0 <= result <= 2

  here = pebbles.get(node) else return 2
  2 - Int(here.first is some(one) and set.has(one)) - Int(here.second is some(two) and set.has(two))
}

spec fn unspent(pebbles: [Pebbles], set: Nodes) -> Int {
  total(set, node => unspent_at(pebbles, set, node))
}

// Whether each set has spent one pebble for each bar that it holds.
spec fn accounts_for(pebbles: [Pebbles], bars: [Bar]) -> Bool {
  every set: Nodes { held(bars, set) + unspent(pebbles, set) == 2 * set.size() }
}

spec fn differ_only_at(before: [Pebbles], after: [Pebbles], node: Int) -> Bool {
  after.size == before.size
    and every other in 0..before.size { other == node or after[other] == before[other] }
}

proof fn unspent_after_change(before: [Pebbles], after: [Pebbles], node: Int) {
  require differ_only_at(before, after, node)
  claim every set: Nodes {
    unspent(after, set)
      == unspent(before, set)
        + if set.has(node) {
          unspent_at(after, set, node) - unspent_at(before, set, node)
        } else {
          0
        }
  } by {
    total_differs_at(set, node, n => unspent_at(after, set, n), n => unspent_at(before, set, n))
  }
}

// New nodes have both their pebbles, just as if they weren't there.
proof fn new_nodes_spend_nothing(before: [Pebbles], after: [Pebbles]) {
  require before.is_prefix_of(after),
    every node in before.size..after.size { after[node] == Pebbles {} }
  claim every set: Nodes { unspent(after, set) == unspent(before, set) } by {
    sum_same(set.keys(), n => unspent_at(after, set, n), n => unspent_at(before, set, n))
  }
}

proof fn no_pebbles_no_bars() {
  claim accounts_for([], [])
  prove every set: Nodes { unspent([], set) == 2 * set.size() } by {
    sum_bounds(set.keys(), n => unspent_at([], set, n), 2, 2)
  }
}

proof fn unspent_of_two(pebbles: [Pebbles], set: Nodes, a: Int, b: Int) {
  require set.has(a), set.has(b), a != b
  claim unspent(pebbles, set)
    == unspent_at(pebbles, set, a)
      + unspent_at(pebbles, set, b)
      + total(set.without(a).without(b), n => unspent_at(pebbles, set, n))
  claim unspent(pebbles, set) >= unspent_at(pebbles, set, a) + unspent_at(pebbles, set, b)

  total_without(set, a, n => unspent_at(pebbles, set, n))
  total_without(set.without(a), b, n => unspent_at(pebbles, set, n))
}

// A set that has four free pebbles has room for another bar.
proof fn four_pebbles_leave_room(pebbles: [Pebbles], bars: [Bar], bar: Bar) {
  require accounts_for(pebbles, bars), is_sparse(bars), fits(bar, pebbles.size)
  require pebbles[bar.a].free_count() + pebbles[bar.b].free_count() >= 4
  claim is_sparse(bars + [bar])

  prove every set: Nodes {
    if holds(set, bar) { unspent(pebbles, set) >= 4 }
  } by {
    unspent_of_two(pebbles, set, bar.a, bar.b)
  }
}
