// Remembers the rigid sets that searches have found, so that a bar inside one needs no search.
//
// A node is in at most one body, so a body may be only part of a rigid set. That can cost a search,
// but never changes an answer.

part proofs/bodies

import ./bars { Bar }
import ./counting { Nodes, fits, is_rigid_set, is_sparse }
import ./pebbles { Game }
import ./proofs/rigid_sets { rigid_sets_merge }

// The number of each node's body, if it has one. A newer body has a higher number.
pub type Bodies { body_of: List<Size?> }

internal fn Bodies.new(node_count: Size) -> Bodies {
  Bodies { body_of: List.filled(node_count, none) }
}

// Returns whether one body has both ends of a bar.
internal fn Bodies.holds(self, bar: Bar) -> Bool {
  proved require fits(bar, @node_count())

  @body_of[bar.a] is not none and @body_of[bar.a] == @body_of[bar.b]
}

// Puts the rigid set that the game has reached in one body. Two rigid sets that share two nodes are
// rigid together, so that's the oldest body that shares two, or else a new one with this number.
internal fn Bodies.add(edit self, game: Game, number: Size) {
  proved require @node_count() == game.node_count(), @are_below(number), @are_rigid(game.accepted)
  proved require is_sparse(game.accepted), is_rigid_set(game.accepted, game.reached())
  claim @node_count() == game.node_count(), @are_below(number + 1), @are_rigid(game.accepted)
  claim @has_added(old self, game.reached())

  var body = number, met = Set<Size>()
  for at in 0..game.reached_count() {
    invariant body == number or @shares_two(body, game.reached())
    invariant every each in met.keys() {
      any done in 0..at { @has(each, game.member(done)) }
    }

    own = @body_of[game.reached_node(at)] else continue
    if own < body and not met.add(own) { body = own }
  }

  for at in 0..game.reached_count() {
    invariant @only_moves(old self, game.reached(), body)

    @body_of[game.reached_node(at)] = body
  }

  proof moved_nodes_are_rigid(old self, self, game.accepted, game.reached(), body)
}
