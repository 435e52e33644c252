// The record of a breadth-first search. Unlike a Queue, it keeps the path to each node, and can be
// rewound and used again.

import ./counting { Nodes }

// A node that a search has reached, and the position of the visit that led there.
pub data Visit { node: Size, parent: Size? }

// A search starts from the visits that have no parent.
pub type Search { pub readonly visits: List<Visit>, pub readonly is_visited: List<Bool> }
  claim every visit in @visits { @is_visited.get(visit.node) == true }
  claim every node, is_marked in @is_visited {
    if is_marked {
      any visit in @visits { visit.node == node }
    }
  }
  claim @visits.all_distinct(visit => visit.node)
  claim every at, visit in @visits {
    if visit.parent is some(parent) { parent < at }
  }

internal fn Search.new(node_count: Size) -> Search {
  Search { visits: [], is_visited: List.filled(node_count, false) }
}

internal fn Search.add_node(edit self) { @is_visited.push(false) }

internal fn Search.visit(edit self, node: Size, parent: Size?) {
  proved require node < @is_visited.size, if parent is some(at) { at < @visits.size }

  if @is_visited[node] { return }
  @is_visited[node] = true
  @visits.push(Visit { node, parent })
}

// Forgets all but the first visits, in time that doesn't depend on the size of the framework.
internal fn Search.rewind(edit self, count: Size) {
  proved require count <= @visits.size
  claim @visits == (old @visits)[..count], @is_visited.size == old @is_visited.size

  for at in count..@visits.size { @is_visited[@visits[at].node] = false }
  @visits.truncate(count)
}

pub spec fn Search.reached(self) -> Nodes { SpecSet.of(@visits.map(visit => Int(visit.node))) }

pub proof fn reached_is_visited(search: Search) {
  claim every node: Int {
    search.reached().has(node) == (search.is_visited.get(node) == true)
  }

  claim search.reached().size() == search.visits.size
}
