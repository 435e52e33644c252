// Why a walk along the bars leaves none between the rigid set and the other nodes.

part of bracing

// Whether the queue has two or more members of the game's rigid set, and no other nodes.
spec fn has_members_of(queue: Queue, game: Game) -> Bool {
  queue.node_count() == game.node_count()
    and queue.nodes.size >= 2
    and every node in queue.nodes { game.reached().has(node) }
}

// Whether the queue has every neighbor of its first few nodes.
spec fn has_neighbors(queue: Queue, links: [List<Link>], count: Int) -> Bool {
  every at, node in queue.nodes {
    if at < count and links.get(node) is some(own) {
      every link in own { queue.nodes.has(link.neighbor) }
    }
  }
}

// Whether the queue has both ends of each bar that the links leave out, as they do the suggested
// ones.
spec fn has_unlinked_bars(queue: Queue, links: [List<Link>], bars: [Bar]) -> Bool {
  every index, bar in bars {
    (has_link(links, bar.a, index) and has_link(links, bar.b, index))
      or (queue.nodes.has(bar.a) and queue.nodes.has(bar.b))
  }
}

// No bar leaves the queue's nodes, so no rigid set can have both them and another.
proof fn walked_set_is_separate(game: Game, links: [List<Link>], queue: Queue) {
  require game.has_rigid_set(), has_members_of(queue, game), are_links_of(links, game.accepted)
  require has_unlinked_bars(queue, links, game.accepted),
    has_neighbors(queue, links, queue.nodes.size)
  claim is_separate(game.accepted, game.reached())

  spec walked = SpecSet.of(queue.nodes)
  separate_nodes_add_freedom(game.accepted, walked, game.reached())
}
