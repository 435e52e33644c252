// The pebble game of Jacobs and Hendrickson.
//
// Each node has two pebbles, one for each way that a point can move in the plane. Each accepted bar
// is covered by a pebble from one of its ends, and counts as an arrow that points away from that
// end. A free pebble is fetched by reversing a path of arrows that leads to it.

part proofs/pebbles

import ./bars { Bar }
import ./counting {
  Nodes, are_nodes, first_nodes, fits, fixes, held, holds, is_ascending, is_loose,
  is_overbraced_set, is_rigid_set, is_separate, is_sparse, joins,
}
import ./proofs/lists_and_sets { has_two }
import ./proofs/rigid_sets { ends, ends_are_rigid, separate_nodes_add_freedom }
import ./proofs/sums { total, total_at_most, total_without }
import ./search { Search, Visit, reached_is_visited }

// A pebble is none while it's free. Otherwise it holds the node that its arrow points to.
data Pebbles { first: Size? = none, second: Size? = none }

fn Pebbles.free_count(self) -> Int { Int(@first is none) + Int(@second is none) }

fn Pebbles.points_to(self, node: Int) -> Bool {
  (@first is some(one) and one == node) or (@second is some(two) and two == node)
}

fn Pebbles.cover(edit self, target: Size) {
  require @free_count() > 0

  if @first is none { @first = target } else { @second = target }
}

fn Pebbles.uncover(edit self, target: Size) {
  require @first == target or @second == target

  if @first == target { @first = none } else { @second = none }
}

// Follows the arrows from each visit in turn, and returns the first visit that has a free pebble.
// It leaves alone the pebbles of the visits that the search started from.
fn find_free(edit search: Search, pebbles: [Pebbles], from: Size) -> Size? {
  proved require pebbles.size == search.is_visited.size, point_at_nodes(pebbles)
  claim (old search.visits).is_prefix_of(search.visits),
    search.is_visited.size == old search.is_visited.size
  claim follows_arrows(search, pebbles, from, old search.visits.size)
  claim match result {
    some(found) => from <= found < search.visits.size
      and search.visits[found].parent is not none
      and pebbles[search.visits[found].node].free_count() > 0
    none => every i in from..search.visits.size { has_exhausted(search, pebbles, search.visits[i]) }
  }

  var at = from
  while at < search.visits.size {
    // The visits before this one are done with, and those after it are the queue.
    invariant every i in from..at { has_exhausted(search, pebbles, search.visits[i]) }
    decreases pebbles.size - at

    proof pigeonhole_in_range(search.visits, visit => visit.node, 0, pebbles.size)
    here = pebbles[search.visits[at].node]
    if search.visits[at].parent is not none and here.free_count() > 0 { return at }
    if here.first is some(target) { search.visit(target, at) }
    if here.second is some(target) { search.visit(target, at) }
    at += 1
  }

  none
}

// Brings a free pebble from a visit back to where its path started, which is at from or later.
fn reverse_path(search: Search, edit pebbles: [Pebbles], end: Size, from: ProofOnly<Size>) {
  proved require pebbles.size == search.is_visited.size, point_at_nodes(pebbles)
  proved require from <= end < search.visits.size, pebbles[search.visits[end].node].free_count() > 0
  proved require has_paths(search, pebbles, from, end), search.visits[end].parent is not none
  claim point_at_nodes(pebbles), spares(search, old pebbles, pebbles, from)
  claim every set: Nodes { unspent(pebbles, set) == unspent(old pebbles, set) }
  claim any start in from..end {
    search.visits[start].parent is none
      and moves_pebble(old pebbles, pebbles, search.visits[end].node, search.visits[start].node)
  }

  var at = end
  while search.visits[at].parent is some(parent) {
    invariant has_paths(search, pebbles, from, at)

    // The free pebble has come as far as this visit.
    invariant moves_pebble(old pebbles, pebbles, search.visits[end].node, search.visits[at].node)
    decreases at

    reverse_arrow(edit pebbles, search.visits[parent].node, search.visits[at].node)
    at = parent
  }
}

fn reverse_arrow(edit pebbles: [Pebbles], from: Size, to: Size) {
  proved require from < pebbles.size, pebbles[from].points_to(to)
  proved require to < pebbles.size, pebbles[to].free_count() > 0
  claim every set: Nodes { unspent(pebbles, set) == unspent(old pebbles, set) }
  claim moves_pebble(old pebbles, pebbles, to, from)

  pebbles[from].uncover(to)
  proof unspent_after_change(old pebbles, pebbles, from)
  spec between = pebbles
  pebbles[to].cover(from)
  proof unspent_after_change(between, pebbles, to)
}

pub type Game { pub readonly accepted: List<Bar>, pebbles: List<Pebbles>, search: Search }
  claim @search.is_visited.size == @pebbles.size, point_at_nodes(@pebbles)
  claim accounts_for(@pebbles, @accepted)
  claim every bar in @accepted { fits(bar, @pebbles.size) }

internal fn Game.new(node_count: Size) -> Game {
  Game {
    accepted: [],
    pebbles: List.filled(node_count, Pebbles {}),
    search: Search.new(node_count),
  }
}

internal fn Game.node_count(self) -> Size { @pebbles.size }

internal fn Game.add_node(edit self) {
  @pebbles.push(Pebbles {})
  @search.add_node()
}

// Returns whether an accepted bar joins two nodes. That takes no search, since it's an arrow.
internal fn Game.has_bar(self, a: Size, b: Size) -> Bool {
  proved require fits(Bar { a, b }, @node_count())
  claim result == joins(@accepted, a, b)

  proof bars_are_arrows(@pebbles, @accepted, a, b)
  @pebbles[a].points_to(b) or @pebbles[b].points_to(a)
}

// Returns the smallest rigid set that has two nodes, in ascending order. If there's none, it leaves
// the game ready to accept a bar between them.
internal fn Game.overbraced_set(edit self, a: Size, b: Size) -> List<Int>? {
  proved require fits(Bar { a, b }, @node_count()), is_sparse(@accepted)
  claim @accepted == old @accepted, @node_count() == old @node_count()
  claim match result {
    some(nodes) => is_overbraced_set(@accepted, Bar { a, b }, SpecSet.of(nodes))
      and is_ascending(nodes)
      and are_nodes(nodes, @node_count())
    none => not fixes(@accepted, Bar { a, b }) and @has_free_pebble(b)
  }

  // An accepted bar's ends are a rigid set by themselves. A search would give the same answer, but
  // might cross the whole framework to fetch their pebbles, and a repeat mustn't cost that much.
  if @has_bar(a, b) { return [min(a, b), max(a, b)] }
  if @gather(a, b) { none } else { @reached_nodes() }
}

// Covers a new bar with a pebble from its second end.
internal fn Game.accept(edit self, a: Size, b: Size) {
  proved require fits(Bar { a, b }, @node_count()), @has_free_pebble(b)
  claim @accepted == old @accepted + [Bar { a, b }]

  @pebbles[b].cover(a)
  proof unspent_after_change(old @pebbles, @pebbles, b)
  @accepted.push(Bar { a, b })
}

// Fetches as many pebbles as it can to two different nodes, and returns whether they got all four.
// If they didn't, the search has reached just the smallest rigid set that has them both.
internal fn Game.gather(edit self, a: Size, b: Size) -> Bool {
  proved require fits(Bar { a, b }, @node_count()), is_sparse(@accepted)
  claim @accepted == old @accepted, @node_count() == old @node_count()
  claim result == not fixes(@accepted, Bar { a, b })
  claim if result {
    @pebbles[a].free_count() + @pebbles[b].free_count() >= 4
  } else {
    is_overbraced_set(@accepted, Bar { a, b }, @reached()) and is_closed(@pebbles, @reached())
  }

  while @pebbles[a].free_count() + @pebbles[b].free_count() < 4 {
    decreases 4 - @pebbles[a].free_count() - @pebbles[b].free_count()

    @search.rewind(0)
    @search.visit(a, none)
    @search.visit(b, none)
    found = find_free(edit @search, @pebbles, 0) else {
      proof failed_search_is_overbraced(@search, @pebbles, @accepted, Bar { a, b })
      return false
    }

    reverse_path(@search, edit @pebbles, found, proof_only(0))
  }

  proof four_pebbles_leave_room(@pebbles, @accepted, Bar { a, b })
  true
}

// Starts a rigid set that has just the two ends of an accepted bar.
internal fn Game.reach_ends(edit self, a: Size, b: Size) {
  proved require fits(Bar { a, b }, @node_count()), is_sparse(@accepted)
  proved require @accepted.has(Bar { a, b })
  claim @has_rigid_set(), holds(@reached(), Bar { a, b })
  claim @accepted == old @accepted, @node_count() == old @node_count()

  proof ends_are_rigid(@accepted, Bar { a, b })
  if @gather(a, b) { panic("an accepted bar has four pebbles at its ends") }
}

// The methods below work on the rigid set that the last search reached. No arrow leaves that set,
// so they have no need to search it again.

// Returns whether a node is rigidly attached to the set, and if so adds it, along with the nodes
// that hold it in place. If it isn't, it's left with a free pebble.
internal fn Game.absorb(edit self, node: Size) -> Bool {
  proved require @has_rigid_set(), node < @node_count()
  claim @has_rigid_set(), @follows(old self), @accepted == old @accepted
  claim result == @reached().has(node)
  claim result or is_loose(@accepted, @reached(), node)
  claim result or every member in @reached().keys() {
    if joins(@accepted, member, node) { @hangs_from(node, member) }
  }

  if @has_reached(node) { return true }
  if @pebbles[node].free_count() == 0 and not @fetch(node) { return true }
  proof free_pebble_is_loose(@pebbles, @accepted, @reached(), node)
  prove every member in @reached().keys() {
    if joins(@accepted, member, node) { @hangs_from(node, member) }
  } by {
    bars_are_arrows(@pebbles, @accepted, member, node)
  }

  false
}

// Frees both pebbles of a node that no path of bars joins to the set.
internal fn Game.loosen(edit self, node: Size) {
  proved require @has_rigid_set(), node < @node_count(), not @reached().has(node)
  proved require is_separate(@accepted, @reached())
  claim @has_rigid_set(), @follows(old self), @accepted == old @accepted
  claim @reached_count() == old @reached_count(), @has_both_pebbles(node), not @reached().has(node)

  while @pebbles[node].free_count() < 2 {
    decreases 2 - @pebbles[node].free_count()

    if not @fetch(node) { panic("a separate piece has fewer than two free pebbles") }
  }
}

// Accepts a bar from a loose node to a partner in the set. The node's other pebble has to be free,
// or to cover a bar to another member, and in that case the node joins the set.
internal fn Game.tie(edit self, node: Size, partner: Size) {
  proved require @has_rigid_set(), not @reached().has(node), @reached().has(partner)
  proved require @has_both_pebbles(node)
    or any member in @reached().keys() { member != partner and @hangs_from(node, member) }
  claim @has_rigid_set(),
    @follows(old self),
    @accepted == old @accepted + [Bar { a: partner, b: node }]
  claim @reached().has(node) == not (old self).has_both_pebbles(node)
  claim @reached().has(node) or @hangs_from(node, partner)

  proof tie_leaves_room(@pebbles, @accepted, @reached(), Bar { a: partner, b: node })
  @accept(partner, node)
  prove @has_rigid_set()
  if @pebbles[node].free_count() == 0 {
    @search.visit(node, none)
    proof reached_is_visited((old self).search)
    proof reached_is_visited(@search)
    proof pinned_nodes_are_rigid(@pebbles, @accepted, (old self).reached(), @reached())
  }
}

// Brings one more pebble to a node outside the set. If there's none to be had, it returns false,
// and adds all that it searched to the set.
fn Game.fetch(edit self, node: Size) -> Bool {
  proved require @has_rigid_set(), node < @node_count(), not @reached().has(node)
  claim @follows(old self), @accepted == old @accepted
  claim if result {
    @search.visits == old @search.visits
      and @has_rigid_set()
      and @pebbles[node].free_count() == (old @pebbles)[node].free_count() + 1
  } else {
    @reached().has(node) and ((old self).has_free_pebble(node) or @has_rigid_set())
  }

  claim if is_separate(@accepted, (old self).reached()) {
    result or (old self).has_both_pebbles(node)
  }

  proof reached_is_visited(@search)
  rigid_count = @reached_count()
  @search.visit(node, none)
  found = find_free(edit @search, @pebbles, rigid_count) else {
    proof reached_is_visited(@search)
    proof if @pebbles[node].free_count() == 0 {
      pinned_nodes_are_rigid(@pebbles, @accepted, (old self).reached(), @reached())
    }

    proof if is_separate(@accepted, (old self).reached()) {
      separate_node_has_both_pebbles(@pebbles, @accepted, (old self).reached(), @reached(), node)
    }

    return false
  }

  reverse_path(@search, edit @pebbles, found, proof_only(rigid_count))
  @search.rewind(rigid_count)
  true
}

pub spec fn Game.reached(self) -> Nodes { @search.reached() }

pub spec fn Game.member(self, at: Int) -> Int { @search.visits[at].node }

pub spec fn Game.has_rigid_set(self) -> Bool {
  is_sparse(@accepted) and is_rigid_set(@accepted, @reached()) and is_closed(@pebbles, @reached())
}

pub spec fn Game.has_free_pebble(self, node: Int) -> Bool {
  @pebbles.get(node) is some(here) and here.free_count() > 0
}

pub spec fn Game.has_both_pebbles(self, node: Int) -> Bool { @pebbles.get(node) == Pebbles {} }

// Whether one of a node's pebbles is free, and the other covers a bar to this member.
pub spec fn Game.hangs_from(self, node: Int, member: Int) -> Bool {
  @has_free_pebble(node) and @pebbles[node].points_to(member)
}

// Whether the game has the nodes of an earlier one, and has only added to the set that it reached.
pub spec fn Game.follows(self, earlier: Game) -> Bool {
  @node_count() == earlier.node_count()
    and earlier.search.visits.is_prefix_of(@search.visits)
    and @reached().has_all(earlier.reached())
}

internal fn Game.has_reached(self, node: Size) -> Bool {
  proved require node < @node_count()
  claim result == @reached().has(node)

  @search.is_visited[node]
}

internal fn Game.reached_count(self) -> Size {
  claim result == @reached().size(), result <= @node_count()

  proof pigeonhole_in_range(@search.visits, visit => visit.node, 0, @node_count())
  proof reached_is_visited(@search)
  @search.visits.size
}

// Returns one of the nodes that the last search reached, counting in the order that it came to
// them.
internal fn Game.reached_node(self, at: Size) -> Size {
  proved require at < @reached_count()
  claim result == @member(at), @reached().has(result), result < @node_count()

  @search.visits[at].node
}

// Returns the nodes that the last search reached, in ascending order.
internal fn Game.reached_nodes(self) -> List<Int> {
  claim SpecSet.of(result) == @reached(), result.size == @reached().size(), is_ascending(result)
  claim every node in result { 0 <= node < @node_count() }

  var nodes = @search.visits.map(visit => Int(visit.node))
  nodes.sort_by_int(node => node)
  nodes
}
