// Suggests the fewest new bars that make a framework rigid.
//
// It grows one rigid set outward until that has every node, and ties on each node that it finds
// loose. Nothing here knows where the nodes are, so it keeps a new bar short by joining two nodes
// that have a neighbor in common, wherever there are any.

import ./bars { Bar, Link, are_links_of, links_by_node }
import ./counting { fits, held, is_sparse, joins }
import ./pebbles { Game }

pub fn suggest_bars(take game: Game) -> List<Bar> {
  proved require is_sparse(game.accepted)
  spec node_count = (old game).node_count()
  claim is_sparse(old game.accepted + result), every bar in result { fits(bar, node_count) }
  claim if node_count < 2 {
    result.is_empty()
  } else {
    old game.accepted.size + result.size == 2 * node_count - 3
  }

  if game.node_count() < 2 { return [] }
  given_count = game.accepted.size
  links = links_by_node(game.node_count(), game.accepted)

  if given_count == 0 { _ = game.offer(0, 1) }
  base = game.accepted[0]
  game.reach_ends(base.a, base.b)
  tie_piece(edit game, links, 0)

  // Any node that's left is in a piece that no bar joins to the rigid set.
  for node in 0..game.node_count() {
    invariant every done in 0..node { game.reached().has(done) }

    if game.has_reached(node) { continue }
    at = game.reached_count()
    game.loosen(node)
    game.tie(node, game.reached_node(at - 1))
    game.tie(node, game.reached_node(at - 2))
    tie_piece(edit game, links, at)
  }

  proof game.is_rigid_when_all_reached()
  game.accepted[given_count..]
}

// Adds to the rigid set every node that bars lead to, from its members at this position or later.
fn tie_piece(edit game: Game, links: [List<Link>], from: Size) {
  proved require game.has_rigid_set(),
    links.size == game.node_count(),
    are_links_of(links, game.accepted)
  claim game.has_rigid_set(),
    game.follows(old game),
    (old game.accepted).is_prefix_of(game.accepted)

  var at = from
  while at < game.reached_count() {
    invariant game.has_rigid_set(), game.follows(old game)

    member = game.reached_node(at)

    // A loose neighbor can only swing around this member, so a bar to any other member fixes it.
    var anchor = first_anchor(game, links, at)
    for link in links[member] {
      invariant (old game.accepted).is_prefix_of(game.accepted)
      invariant game.reached().has(member), game.reached().has(anchor), anchor != member

      prove joins(game.accepted, member, link.neighbor)
      if not game.absorb(link.neighbor) { game.tie(link.neighbor, anchor) }
      anchor = link.neighbor
    }

    at += 1
  }
}

// Returns another member of the rigid set, which is a neighbor of this one unless it starts a
// piece.
fn first_anchor(game: Game, links: [List<Link>], at: Size) -> Size {
  proved require game.has_rigid_set(), at < game.reached_count()
  proved require links.size == game.node_count(), are_links_of(links, game.accepted)
  claim game.reached().has(result), result != game.member(at)

  inward = links[game.reached_node(at)].first_where(link => game.has_reached(link.neighbor))
  inward?.neighbor else game.reached_node(if at == 0 { 1 } else { at - 1 })
}
