// Suggests the fewest new bars that make a framework rigid.
//
// It grows one rigid set outward until that has every node, and ties on each node that it finds
// loose. Nothing here knows where the nodes are, so it keeps a new bar short by joining two nodes
// that have a neighbor in common, wherever there are any.
//
// It keeps its own queue of the set's members. The game reaches them in an order that depends on
// where the pebbles lie, and a mere question can move those.

part proofs/suggestions

import ./bars { Bar, Link, are_links_of, has_link, links_by_node }
import ./counting { fits, has_common_neighbor, is_connected, is_separate, is_sparse, joins }
import ./pebbles { Game }
import ./proofs/links { are_mutual, has_neighbors, leads_to, links_are_mutual }
import ./proofs/rigid_sets { separate_nodes_add_freedom }
import ./queue { Queue }

internal fn suggest_bars(take game: Game) -> List<Bar> {
  proved require is_sparse(game.accepted)
  spec node_count = (old game).node_count()
  claim is_sparse(old game.accepted + result), every bar in result { fits(bar, node_count) }
  claim if node_count < 2 {
    result.is_empty()
  } else {
    old game.accepted.size + result.size == 2 * node_count - 3
  }

  claim if is_connected(old game.accepted, node_count) {
    every bar in result { has_common_neighbor(old game.accepted, bar) }
  }

  if game.node_count() < 2 { return [] }
  given_count = game.accepted.size
  links = links_by_node(game.node_count(), game.accepted)

  if given_count == 0 and game.gather(0, 1) { game.accept(0, 1) }
  base = game.accepted[0]
  game.reach_ends(base.a, base.b)
  var queue = Queue.new(game.node_count())
  queue.add(base.a)
  queue.add(base.b)
  spec is_one_piece = is_connected(old game.accepted, node_count)
  prove if given_count == 0 { is_separate(old game.accepted, SpecSet<Int>().with_key(0)) }
  proof links_are_mutual(links, old game.accepted)
  prove if is_one_piece { has_inward_links(queue, links) }
  tie_piece(edit game, links, edit queue, 0)
  proof walked_set_is_separate(game, links, queue)
  prove is_separate(old game.accepted, game.reached())
  spec first_piece = game

  // Any node that's left is in a piece that no bar joins to the rigid set.
  for node in 0..game.node_count() {
    invariant every done in 0..node { game.reached().has(done) }

    invariant if is_one_piece {
      game.accepted == first_piece.accepted and game.follows(first_piece)
    }

    // Each piece that was begun has been walked to its end.
    invariant has_neighbors(queue, links, queue.nodes.size)

    if game.has_reached(node) { continue }
    at = queue.nodes.size
    proof walked_set_is_separate(game, links, queue)
    game.loosen(node)
    game.tie(node, queue.nodes[at - 1])
    game.tie(node, queue.nodes[at - 2])
    queue.add(node)
    tie_piece(edit game, links, edit queue, at)
  }

  proof game.is_rigid_when_all_reached()
  proof if is_one_piece {
    corners_have_common_neighbors(links, old game.accepted, game.accepted)
  }

  game.accepted[given_count..]
}

// Adds to the rigid set every node that bars lead to, from those at this position of the queue or
// later.
fn tie_piece(edit game: Game, links: [List<Link>], edit queue: Queue, from: Size) {
  proved require game.has_rigid_set(), has_members_of(queue, game)
  proved require links.size == game.node_count(), are_links_of(links, game.accepted)
  proved require has_unlinked_bars(queue, links, game.accepted), has_neighbors(queue, links, from)
  claim game.has_rigid_set(), has_members_of(queue, game)
  claim has_unlinked_bars(queue, links, game.accepted),
    has_neighbors(queue, links, queue.nodes.size)
  claim game.follows(old game), (old game.accepted).is_prefix_of(game.accepted)

  // Only the first piece is linked up. A later one starts from a node with no link into the queue.
  spec is_linked_up = are_mutual(links) and has_inward_links(old queue, links)
  claim if is_linked_up { cut_corners(links, game.accepted, old game.accepted.size) }

  var at = from
  while at < queue.nodes.size {
    invariant game.has_rigid_set(), game.follows(old game), has_members_of(queue, game)
    invariant has_unlinked_bars(queue, links, game.accepted), has_neighbors(queue, links, at)
    invariant if is_linked_up {
      has_inward_links(queue, links) and cut_corners(links, game.accepted, old game.accepted.size)
    }

    decreases links.size - at

    proof pigeonhole_in_range(queue.nodes, node => node, 0, links.size)
    member = queue.nodes[at]

    // A loose neighbor can only swing around this member, so a bar to any other member fixes it.
    var partner = first_partner(queue, links[member], at)
    for i, link in links[member] {
      invariant (old game.accepted).is_prefix_of(game.accepted), has_members_of(queue, game)
      invariant game.reached().has(member), game.reached().has(partner), partner != member
      invariant has_unlinked_bars(queue, links, game.accepted), has_neighbors(queue, links, at)
      invariant queue.nodes.get(at) == member, queue.nodes.has(partner)
      invariant if is_linked_up {
        has_inward_links(queue, links) and cut_corners(links, game.accepted, old game.accepted.size)
      }

      invariant if is_linked_up { leads_to(links, member, partner) }
      invariant every done in links[member][..i] { queue.nodes.has(done.neighbor) }

      prove joins(game.accepted, member, link.neighbor)
      if not game.absorb(link.neighbor) { game.tie(link.neighbor, partner) }
      queue.add(link.neighbor)
      partner = link.neighbor
    }

    at += 1
  }
}

// Returns another node of the queue, which is a neighbor of this one unless it starts a piece.
fn first_partner(queue: Queue, own_links: [Link], at: Size) -> Int {
  proved require queue.nodes.size >= 2, at < queue.nodes.size
  proved require every link in own_links { link.neighbor != queue.nodes[at] }
  claim queue.nodes.has(result), result != queue.nodes[at]

  inward = own_links.first_where(link => queue.has(link.neighbor))
  if inward is some(link) {
    link.neighbor
  } else {
    queue.nodes[if at == 0 { 1 } else { at - 1 }]
  }
}
