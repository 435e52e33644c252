// The queue of a breadth-first walk. It takes each node once, and keeps those that are done with.

pub type Queue { pub readonly nodes: List<Int>, is_queued: List<Bool> }
  claim every node in @nodes { @is_queued.get(node) == true }
  claim every node, is_marked in @is_queued {
    if is_marked { @nodes.has(node) }
  }
  claim @nodes.all_distinct(node => node)

internal fn Queue.new(node_count: Size) -> Queue {
  Queue { nodes: [], is_queued: List.filled(node_count, false) }
}

pub spec fn Queue.node_count(self) -> Int { @is_queued.size }

internal fn Queue.has(self, node: Int) -> Bool {
  claim result == @nodes.has(node)

  @is_queued.get(node) == true
}

internal fn Queue.add(edit self, node: Int) {
  proved require 0 <= node < @node_count()
  claim @nodes == if (old @nodes).has(node) { old @nodes } else { old @nodes + [node] }
  claim @node_count() == old @node_count()

  if @has(node) { return }
  @is_queued[node] = true
  @nodes.push(node)
}
