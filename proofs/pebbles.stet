// Why the pebble game counts bars correctly.

part of pebbles

// Counts a node's pebbles that are free, or that cover a bar which leaves the set.
spec fn unspent_at(pebbles: [Pebbles], set: Nodes, node: Int) -> Int {
  claim 0 <= result <= 2

  here = pebbles.get(node) else return 2
  2 - Int(here.first is some(one) and set.has(one)) - Int(here.second is some(two) and set.has(two))
}

spec fn unspent(pebbles: [Pebbles], set: Nodes) -> Int {
  total(set, node => unspent_at(pebbles, set, node))
}

// Whether each set has spent one pebble for each bar that it holds.
spec fn accounts_for(pebbles: [Pebbles], bars: [Bar]) -> Bool {
  every set: Nodes { held(bars, set) + unspent(pebbles, set) == 2 * set.size() }
}

spec fn differ_only_at(before: [Pebbles], after: [Pebbles], node: Int) -> Bool {
  after.size == before.size
    and every other in 0..before.size { other == node or after[other] == before[other] }
}

proof fn unspent_after_change(before: [Pebbles], after: [Pebbles], node: Int) {
  require differ_only_at(before, after, node)
  claim every set: Nodes {
    unspent(after, set)
      == unspent(before, set)
        + if set.has(node) {
          unspent_at(after, set, node) - unspent_at(before, set, node)
        } else {
          0
        }
  }
}

proof fn unspent_of_two(pebbles: [Pebbles], set: Nodes, a: Int, b: Int) {
  require set.has(a), set.has(b), a != b
  claim unspent(pebbles, set)
    == unspent_at(pebbles, set, a)
      + unspent_at(pebbles, set, b)
      + total(set.without(a).without(b), n => unspent_at(pebbles, set, n))
  claim unspent(pebbles, set) >= unspent_at(pebbles, set, a) + unspent_at(pebbles, set, b)

  total_without(set, a, n => unspent_at(pebbles, set, n))
}

// A set that has four free pebbles has room for another bar.
proof fn four_pebbles_leave_room(pebbles: [Pebbles], bars: [Bar], bar: Bar) {
  require accounts_for(pebbles, bars), is_sparse(bars), fits(bar, pebbles.size)
  require pebbles[bar.a].free_count() + pebbles[bar.b].free_count() >= 4
  claim is_sparse(bars + [bar]), not fixes(bars, bar)

  prove every set: Nodes {
    if holds(set, bar) { unspent(pebbles, set) >= 4 }
  } by {
    // The four pebbles at the bar's ends are unspent in any set that has them.
    unspent_of_two(pebbles, set, bar.a, bar.b)
  }
}

spec fn Pebbles.stays_in(self, set: Nodes) -> Bool {
  (if @first is some(one) { set.has(one) }) and (if @second is some(two) { set.has(two) })
}

// Whether no arrow leaves the set.
spec fn is_closed(pebbles: [Pebbles], set: Nodes) -> Bool {
  every node in 0..pebbles.size {
    if set.has(node) { pebbles[node].stays_in(set) }
  }
}

// Whether a search that started with the visits in from..starts_end reached each later one by an
// arrow from its parent.
spec fn follows_arrows(search: Search, pebbles: [Pebbles], from: Int, starts_end: Int) -> Bool {
  every at, visit in search.visits {
    if at >= starts_end {
      visit.parent is some(parent)
        and from <= parent < at
        and pebbles.get(search.visits[parent].node) is some(there)
        and there.points_to(visit.node)
    }
  }
}

// Whether the search has followed a visit's arrows, and found no pebble to fetch there.
spec fn has_exhausted(search: Search, pebbles: [Pebbles], visit: Visit) -> Bool {
  pebbles.get(visit.node) is some(here)
    and (visit.parent is none or here.free_count() == 0)
    and (if here.first is some(one) { search.is_visited.get(one) == true })
    and (if here.second is some(two) { search.is_visited.get(two) == true })
}

// If a closed set has no free pebbles but the few at a bar's ends, it has three, and is rigid.
proof fn three_pebbles_are_rigid(pebbles: [Pebbles], bars: [Bar], bar: Bar, set: Nodes) {
  require accounts_for(pebbles, bars), is_sparse(bars), fits(bar, pebbles.size)
  require is_closed(pebbles, set), holds(set, bar)
  require pebbles[bar.a].free_count() + pebbles[bar.b].free_count() < 4
  require every node in set.keys() {
    node == bar.a or node == bar.b or pebbles.get(node) is some(here) and here.free_count() == 0
  }

  claim is_rigid_set(bars, set)
  claim pebbles[bar.a].free_count() + pebbles[bar.b].free_count() == 3

  unspent_of_two(pebbles, set, bar.a, bar.b)
  sum_bounds(set.without(bar.a).without(bar.b).keys(), n => unspent_at(pebbles, set, n), 0, 0)
}

// If three pebbles are at a bar's ends, a rigid set that has them has none left for an arrow out.
proof fn rigid_set_is_closed(pebbles: [Pebbles], bars: [Bar], bar: Bar, set: Nodes) {
  require accounts_for(pebbles, bars), fits(bar, pebbles.size)
  require is_rigid_set(bars, set), holds(set, bar)
  require pebbles[bar.a].free_count() + pebbles[bar.b].free_count() == 3
  claim is_closed(pebbles, set)

  unspent_of_two(pebbles, set, bar.a, bar.b)
  spec rest = set.without(bar.a).without(bar.b)
  prove every node in 0..pebbles.size {
    if rest.has(node) { unspent_at(pebbles, set, node) == 0 }
  } by {
    total_without(rest, node, n => unspent_at(pebbles, set, n))
  }
}

proof fn search_stays_in_closed_set(search: Search, pebbles: [Pebbles], set: Nodes, count: Int) {
  require follows_arrows(search, pebbles, 0, 2), is_closed(pebbles, set)
  require 2 <= count <= search.visits.size
  require set.has(search.visits[0].node), set.has(search.visits[1].node)
  claim every at in 0..count { set.has(search.visits[at].node) }
  decreases count

  if count > 2 { search_stays_in_closed_set(search, pebbles, set, count - 1) }
}

// A search from a bar's ends that finds no fourth pebble has reached just the overbraced set.
proof fn failed_search_is_overbraced(search: Search, pebbles: [Pebbles], bars: [Bar], bar: Bar) {
  require accounts_for(pebbles, bars), is_sparse(bars), fits(bar, pebbles.size)
  require pebbles[bar.a].free_count() + pebbles[bar.b].free_count() < 4
  require search.visits.size >= 2, search.visits[0].node == bar.a, search.visits[1].node == bar.b
  require follows_arrows(search, pebbles, 0, 2)
  require every visit in search.visits { has_exhausted(search, pebbles, visit) }
  claim is_closed(pebbles, search.reached()), is_overbraced_set(bars, bar, search.reached())

  reached_is_visited(search)
  three_pebbles_are_rigid(pebbles, bars, bar, search.reached())
  prove every other: Nodes {
    if is_rigid_set(bars, other) and holds(other, bar) { other.has_all(search.reached()) }
  } by {
    rigid_set_is_closed(pebbles, bars, bar, other)
    search_stays_in_closed_set(search, pebbles, other, search.visits.size)
  }
}

spec fn point_at_nodes(pebbles: [Pebbles]) -> Bool {
  every here in pebbles {
    (if here.first is some(one) { one < pebbles.size })
      and (if here.second is some(two) { two < pebbles.size })
  }
}

// Whether the visits in this range still have the arrows that led to them, from within the range.
spec fn has_paths(search: Search, pebbles: [Pebbles], from: Int, last: Int) -> Bool {
  every at, visit in search.visits {
    if from <= at <= last and visit.parent is some(parent) {
      from <= parent < at
        and pebbles.get(search.visits[parent].node) is some(there)
        and there.points_to(visit.node)
    }
  }
}

// Whether one free pebble has gone from a node to another, and every other node has as many as it
// had.
spec fn moves_pebble(before: [Pebbles], after: [Pebbles], giver: Int, taker: Int) -> Bool {
  after.size == before.size and every node in 0..before.size {
    after[node].free_count() == before[node].free_count() - Int(node == giver) + Int(node == taker)
  }
}

// Whether the pebbles of the first few visits are as they were.
spec fn spares(search: Search, before: [Pebbles], after: [Pebbles], count: Int) -> Bool {
  every at, visit in search.visits {
    if at < count { after.get(visit.node) == before.get(visit.node) }
  }
}

// A closed rigid set has three free pebbles, so no rigid set has both it and a fourth.
proof fn free_pebble_is_loose(pebbles: [Pebbles], bars: [Bar], set: Nodes, node: Int) {
  require accounts_for(pebbles, bars), is_rigid_set(bars, set), is_closed(pebbles, set)
  require not set.has(node), pebbles.get(node) is some(here) and here.free_count() > 0
  claim is_loose(bars, set, node)

  prove every larger: Nodes {
    if larger.has_all(set) and larger.has(node) { unspent(pebbles, larger) > 3 }
  } by {
    total_without(larger, node, n => unspent_at(pebbles, larger, n))
    total_at_most(
      set,
      larger.without(node),
      n => unspent_at(pebbles, set, n),
      n => unspent_at(pebbles, larger, n),
    )
  }
}

// Nodes that spend both their pebbles within a set add no freedom to it.
proof fn pinned_nodes_are_rigid(pebbles: [Pebbles], bars: [Bar], set: Nodes, larger: Nodes) {
  require accounts_for(pebbles, bars), is_sparse(bars), is_rigid_set(bars, set), larger.has_all(set)
  require is_closed(pebbles, set),
    every node in larger.keys() {
      set.has(node)
        or pebbles.get(node) is some(here) and here.free_count() == 0 and here.stays_in(larger)
    }

  claim is_rigid_set(bars, larger), is_closed(pebbles, larger)

  total_at_most(larger, set, n => unspent_at(pebbles, larger, n), n => unspent_at(pebbles, set, n))
}

// Nodes that no bar joins to a rigid set have two free pebbles. If the rest have none, one has
// both.
proof fn separate_node_has_both_pebbles(
  pebbles: [Pebbles],
  bars: [Bar],
  set: Nodes,
  larger: Nodes,
  node: Int,
) {
  require accounts_for(pebbles, bars), is_sparse(bars), every bar in bars { bar.a != bar.b }
  require is_rigid_set(bars, set), is_closed(pebbles, set), is_separate(bars, set)
  require larger.has_all(set), larger.has(node), not set.has(node)
  require every other in larger.keys() {
    set.has(other)
      or pebbles.get(other) is some(here)
        and here.stays_in(larger)
        and (other == node or here.free_count() == 0)
  }

  claim pebbles.get(node) == Pebbles {}

  separate_nodes_add_freedom(bars, set, larger)
  total_without(larger, node, n => unspent_at(pebbles, larger, n))
  total_at_most(
    larger.without(node),
    set,
    n => unspent_at(pebbles, larger, n),
    n => unspent_at(pebbles, set, n),
  )
}

proof fn bars_are_arrows(pebbles: [Pebbles], bars: [Bar], a: Size, b: Size) {
  require accounts_for(pebbles, bars), every bar in bars { fits(bar, pebbles.size) }
  require fits(Bar { a, b }, pebbles.size)
  claim joins(bars, a, b) == (pebbles[a].points_to(b) or pebbles[b].points_to(a))

  spec both = ends(Bar { a, b })
  prove (held(bars, both) >= 1) == joins(bars, a, b) and both.size() == 2
  unspent_of_two(pebbles, both, a, b)
  no_arrow_loops(pebbles, bars, a)
  no_arrow_loops(pebbles, bars, b)
}

proof fn no_arrow_loops(pebbles: [Pebbles], bars: [Bar], node: Size) {
  require accounts_for(pebbles, bars), every bar in bars { fits(bar, pebbles.size) }
  require node < pebbles.size
  claim not pebbles[node].points_to(node)

  spec alone = SpecSet<Int>().with_key(node)
  prove held(bars, alone) == 0
  total_without(alone, node, n => unspent_at(pebbles, alone, n))
}

// A node can always have a second bar to a closed set, if it goes to a different member.
proof fn tie_leaves_room(pebbles: [Pebbles], bars: [Bar], set: Nodes, bar: Bar) {
  require accounts_for(pebbles, bars),
    is_sparse(bars),
    every each in bars { fits(each, pebbles.size) }
  require is_closed(pebbles, set), set.has(bar.a), not set.has(bar.b), fits(bar, pebbles.size)
  require pebbles[bar.b].free_count() > 0, pebbles[bar.b].stays_in(set.without(bar.a))
  claim is_sparse(bars + [bar])

  prove every other: Nodes {
    if holds(other, bar) { unspent(pebbles, other) >= 4 }
  } by {
    spec shared = other.intersection(set)
    total_without(other, bar.b, n => unspent_at(pebbles, other, n))
    total_at_most(
      shared,
      other.without(bar.b),
      n => unspent_at(pebbles, shared, n),
      n => unspent_at(pebbles, other, n),
    )
    if shared.size() < 2 {
      prove every node: Int {
        if shared.has(node) and node != bar.a { false }
      } by {
        has_two(shared, node, bar.a)
      }

      prove held(bars, shared) == 0 and shared.size() == 1
    }
  }
}

pub proof fn Game.is_rigid_when_all_reached(self) {
  require @has_rigid_set(), every node in 0..@node_count() { @reached().has(node) }
  claim @accepted.size == 2 * @node_count() - 3

  reached_is_visited(@search)
  spec all = first_nodes(@node_count())
  prove all.has_all(@reached()) and @reached().has_all(all)
  prove held(@accepted, @reached()) == @accepted.size
}
