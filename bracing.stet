// Suggests the fewest new bars that make a framework rigid.
//
// It grows one rigid set outward until that has every node, and ties on each node that it finds
// loose. Nothing here knows where the nodes are, so it keeps a new bar short by joining two nodes
// that have a neighbor in common, wherever there are any.

import ./bars { Bar, Link, links_by_node }
import ./counting { is_sparse }
import ./pebbles { Game }

pub fn suggest_bars(take game: Game) -> List<Bar> {
  proved require is_sparse(game.accepted)

  if game.node_count() < 2 { return [] }
  given_count = game.accepted.size
  links = links_by_node(game.node_count(), game.accepted)

  if given_count == 0 { _ = game.offer(0, 1) }
  base = game.accepted[0]
  game.reach_ends(base.a, base.b)
  tie_piece(edit game, links, 0)

  // Any node that's left is in a piece that no bar joins to the rigid set.
  for node in 0..game.node_count() {
    if game.has_reached(node) { continue }
    at = game.reached_count()
    game.loosen(node)
    game.tie(node, game.reached_node(at - 1))
    game.tie(node, game.reached_node(at - 2))
    tie_piece(edit game, links, at)
  }

  game.accepted[given_count..]
}

// Adds to the rigid set every node that bars lead to, from its members at this position or later.
fn tie_piece(edit game: Game, links: [List<Link>], from: Size) {
  var at = from
  while at < game.reached_count() {
    // A loose neighbor can only swing around this member, so a bar to any other member fixes it.
    var anchor = first_anchor(game, links, at)
    for link in links[game.reached_node(at)] {
      if not game.absorb(link.neighbor) { game.tie(link.neighbor, anchor) }
      anchor = link.neighbor
    }

    at += 1
  }
}

// Returns another member of the rigid set, which is a neighbor of this one unless it starts a
// piece.
fn first_anchor(game: Game, links: [List<Link>], at: Size) -> Size {
  inward = links[game.reached_node(at)].first_where(link => game.has_reached(link.neighbor))
  inward?.neighbor else game.reached_node(if at == 0 { 1 } else { at - 1 })
}
