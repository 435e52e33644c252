// Why a walk along the bars leaves none between the rigid set and the other nodes.

part of suggestions

// Whether the queue has two or more members of the game's rigid set, and no other nodes.
spec fn has_members_of(queue: Queue, game: Game) -> Bool {
  queue.node_count() == game.node_count()
    and queue.nodes.size >= 2
    and every node in queue.nodes { game.reached().has(node) }
}

// Whether the queue has both ends of each bar that the links leave out, as they do the suggested
// ones.
spec fn has_unlinked_bars(queue: Queue, links: [List<Link>], bars: [Bar]) -> Bool {
  every index, bar in bars {
    (has_link(links, bar.a, index) and has_link(links, bar.b, index))
      or (queue.nodes.has(bar.a) and queue.nodes.has(bar.b))
  }
}

// No bar leaves the queue's nodes, so no rigid set can have both them and another.
proof fn walked_set_is_separate(game: Game, links: [List<Link>], queue: Queue) {
  require game.has_rigid_set(), has_members_of(queue, game), are_links_of(links, game.accepted)
  require has_unlinked_bars(queue, links, game.accepted),
    has_neighbors(queue, links, queue.nodes.size)
  claim is_separate(game.accepted, game.reached())

  spec walked = SpecSet.of(queue.nodes)
  separate_nodes_add_freedom(game.accepted, walked, game.reached())
}

// Whether each node of the queue has a neighbor there.
spec fn has_inward_links(queue: Queue, links: [List<Link>]) -> Bool {
  every node in queue.nodes {
    any other in queue.nodes { leads_to(links, node, other) }
  }
}

// Whether each bar from this position on joins two neighbors of one node.
spec fn cut_corners(links: [List<Link>], bars: [Bar], from: Int) -> Bool {
  every at, bar in bars {
    if at >= from {
      any middle: Int {
        leads_to(links, middle, bar.a) and leads_to(links, middle, bar.b)
      }
    }
  }
}

proof fn corners_have_common_neighbors(links: [List<Link>], given: [Bar], bars: [Bar]) {
  require are_links_of(links, given), given.size <= bars.size, cut_corners(links, bars, given.size)
  claim every bar in bars[given.size..] { has_common_neighbor(given, bar) }
}
