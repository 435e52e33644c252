// The pebble game of Jacobs and Hendrickson.
//
// Each node has two pebbles, one for each way that a point can move in the plane. Each accepted bar
// is covered by a pebble from one of its ends, and counts as an arrow that points away from that
// end. A free pebble is fetched by reversing a path of arrows that leads to it.

part proofs/pebbles

import ./bars { Bar }
import ./counting { Nodes, fits, fixes, held, holds, is_overbraced_set, is_rigid_set, is_sparse }
import ./proofs/sums { total, total_differs_at, total_without }

// A pebble is none while it's free. Otherwise it holds the node that its arrow points to.
data Pebbles { first: Size? = none, second: Size? = none }

fn Pebbles.free_count(self) -> Int { Int(@first is none) + Int(@second is none) }

fn Pebbles.cover(edit self, target: Size) {
  require @free_count() > 0

  if @first is none { @first = target } else { @second = target }
}

fn Pebbles.uncover(edit self, target: Size) {
  require @first == target or @second == target

  if @first == target { @first = none } else { @second = none }
}

// A node that a search has reached, and the position of the visit whose arrow led there.
data Visit { node: Size, parent: Size? }

// A breadth-first search. It starts from the visits that have no parent, and leaves their pebbles
// alone.
type Search { visits: List<Visit>, is_visited: List<Bool> }
  claim every visit in @visits { @is_visited.get(visit.node) == true }
  claim every node, is_marked in @is_visited {
    if is_marked {
      any visit in @visits { visit.node == node }
    }
  }
  claim @visits.all_distinct(visit => visit.node)

fn Search.visit(edit self, node: Size, parent: Size?) {
  if @is_visited[node] { return }
  @is_visited[node] = true
  @visits.push(Visit { node, parent })
}

// Forgets all but the first visits, in time that doesn't depend on the size of the framework.
fn Search.rewind(edit self, count: Size) {
  proved require count <= @visits.size
  claim @visits == (old @visits)[..count], @is_visited.size == old @is_visited.size

  for at in count..@visits.size { @is_visited[@visits[at].node] = false }
  @visits.truncate(count)
}

// Follows the arrows from each visit in turn, and returns the first visit that has a free pebble.
fn Search.find_free(edit self, pebbles: [Pebbles], from: Size) -> Size? {
  claim (old @visits).is_prefix_of(@visits), @is_visited.size == old @is_visited.size
  claim @follows_arrows(pebbles, from, old @visits.size)
  claim match result {
    some(found) => from <= found < @visits.size and @visits[found].parent is not none
    none => every i in from..@visits.size { @has_exhausted(pebbles, @visits[i]) }
  }

  var at = from
  while at < @visits.size {
    invariant (old @visits).is_prefix_of(@visits), @is_visited.size == old @is_visited.size
    invariant @follows_arrows(pebbles, from, old @visits.size)
    invariant every i in from..at { @has_exhausted(pebbles, @visits[i]) }

    here = pebbles[@visits[at].node]
    if @visits[at].parent is not none and here.free_count() > 0 { return at }
    if here.first is some(target) { @visit(target, at) }
    if here.second is some(target) { @visit(target, at) }
    at += 1
  }

  none
}

// Brings a free pebble from a visit back to where its path started.
fn reverse_path(edit pebbles: [Pebbles], visits: [Visit], end: Size) {
  claim every set: Nodes { unspent(pebbles, set) == unspent(old pebbles, set) }

  var at = end
  while visits[at].parent is some(parent) {
    invariant every set: Nodes { unspent(pebbles, set) == unspent(old pebbles, set) }

    reverse_arrow(edit pebbles, visits[parent].node, visits[at].node)
    at = parent
  }
}

fn reverse_arrow(edit pebbles: [Pebbles], from: Size, to: Size) {
  claim every set: Nodes { unspent(pebbles, set) == unspent(old pebbles, set) }

  pebbles[from].uncover(to)
  proof unspent_after_change(old pebbles, pebbles, from)
  spec between = pebbles
  pebbles[to].cover(from)
  proof unspent_after_change(between, pebbles, to)
}

pub type Game { pub readonly accepted: List<Bar>, pebbles: List<Pebbles>, search: Search }
  claim @search.is_visited.size == @pebbles.size
  claim accounts_for(@pebbles, @accepted)
  claim every bar in @accepted { fits(bar, @pebbles.size) }

pub fn Game.new(node_count: Size) -> Game {
  proof no_pebbles_no_bars()
  proof new_nodes_spend_nothing([], List.filled(node_count, Pebbles {}))
  Game {
    accepted: [],
    pebbles: List.filled(node_count, Pebbles {}),
    search: Search { visits: [], is_visited: List.filled(node_count, false) },
  }
}

pub fn Game.node_count(self) -> Size { @pebbles.size }

pub fn Game.add_node(edit self) {
  @pebbles.push(Pebbles {})
  proof new_nodes_spend_nothing(old @pebbles, @pebbles)
  @search.is_visited.push(false)
}

// Accepts a bar between two different nodes if four pebbles can be gathered at its ends.
pub fn Game.offer(edit self, a: Size, b: Size) -> Bool {
  proved require fits(Bar { a, b }, @node_count()), is_sparse(@accepted)
  claim @accepted == if result { old @accepted + [Bar { a, b }] } else { old @accepted }
  claim is_sparse(@accepted), @node_count() == old @node_count()
  claim result == not fixes(old @accepted, Bar { a, b })
  claim result or is_overbraced_set(@accepted, Bar { a, b }, @reached())

  if not @gather(a, b) { return false }
  proof four_pebbles_leave_room(@pebbles, @accepted, Bar { a, b })
  @accept(a, b)
  true
}

// Covers a new bar with a pebble from its second end.
fn Game.accept(edit self, a: Size, b: Size) {
  require a < @pebbles.size, a != b
  claim @accepted == old @accepted + [Bar { a, b }]

  @pebbles[b].cover(a)
  proof unspent_after_change(old @pebbles, @pebbles, b)
  @accepted.push(Bar { a, b })
}

// Fetches as many pebbles as it can to two different nodes, and returns whether they got all four.
// If they didn't, the search has reached just the smallest rigid set that has them both.
pub fn Game.gather(edit self, a: Size, b: Size) -> Bool {
  proved require fits(Bar { a, b }, @node_count()), is_sparse(@accepted)
  claim @accepted == old @accepted, @node_count() == old @node_count()
  claim result == not fixes(@accepted, Bar { a, b })
  claim if result {
    @pebbles[a].free_count() + @pebbles[b].free_count() >= 4
  } else {
    is_overbraced_set(@accepted, Bar { a, b }, @reached()) and is_closed(@pebbles, @reached())
  }

  while @pebbles[a].free_count() + @pebbles[b].free_count() < 4 {
    @search.rewind(0)
    @search.visit(a, none)
    @search.visit(b, none)
    found = @search.find_free(@pebbles, 0) else {
      proof failed_search_is_overbraced(@search, @pebbles, @accepted, Bar { a, b })
      return false
    }

    reverse_path(edit @pebbles, @search.visits, found)
  }

  proof four_pebbles_leave_room(@pebbles, @accepted, Bar { a, b })
  true
}

// Starts a rigid set that has just the two ends of an accepted bar.
pub fn Game.reach_ends(edit self, a: Size, b: Size) {
  proved require fits(Bar { a, b }, @node_count()), is_sparse(@accepted)

  if @gather(a, b) { panic("an accepted bar has four pebbles at its ends") }
}

// The methods below work on the rigid set that the last search reached. No arrow leaves that set,
// so they have no need to search it again.

// Returns whether a node is rigidly attached to the set, and if so adds it, along with the nodes
// that hold it in place. If it isn't, it's left with a free pebble.
pub fn Game.absorb(edit self, node: Size) -> Bool {
  @has_reached(node) or (@pebbles[node].free_count() == 0 and not @fetch(node))
}

// Frees both pebbles of a node that no path of bars joins to the set.
pub fn Game.loosen(edit self, node: Size) {
  while @pebbles[node].free_count() < 2 {
    if not @fetch(node) { panic("a separate piece has fewer than two free pebbles") }
  }
}

// Accepts a bar from a loose node to a member of the set. The node's other pebble has to be free,
// or to cover a bar to another member, and in that case the node joins the set.
pub fn Game.tie(edit self, node: Size, anchor: Size) {
  @accept(anchor, node)
  if @pebbles[node].free_count() == 0 { @search.visit(node, none) }
}

// Brings one more pebble to a node outside the set. If there's none to be had, it returns false,
// and adds all that it searched to the set.
fn Game.fetch(edit self, node: Size) -> Bool {
  rigid_count = @reached_count()
  @search.visit(node, none)
  found = @search.find_free(@pebbles, rigid_count) else return false
  reverse_path(edit @pebbles, @search.visits, found)
  @search.rewind(rigid_count)
  true
}

pub spec fn Game.reached(self) -> Nodes { @search.reached() }

pub fn Game.has_reached(self, node: Size) -> Bool { @search.is_visited[node] }

pub fn Game.reached_count(self) -> Size { @search.visits.size }

// Returns one of the nodes that the last search reached, counting in the order that it came to
// them.
pub fn Game.reached_node(self, at: Size) -> Size { @search.visits[at].node }

// Returns the nodes that the last search reached, in ascending order.
pub fn Game.reached_nodes(self) -> List<Int> {
  claim SpecSet.of(result) == @reached(), result.size == @reached().size(), result.is_sorted()

  var nodes = @search.visits.map(visit => Int(visit.node))
  nodes.sort_by_int(node => node)
  nodes
}
