// Helpers for sets of nodes that are kept as lists.

import ./counting { are_nodes }

// Returns, for each node of a framework, whether it's one of these.
internal fn membership(node_count: Size, nodes: [Int]) -> List<Bool> {
  proved require are_nodes(nodes, node_count)
  claim result.size == node_count, every node in 0..node_count { result[node] == nodes.has(node) }

  var is_member = List.filled(node_count, false)
  for node in nodes { is_member[node] = true }

  is_member
}

internal fn has_each(nodes: [Int], wanted: [Int]) -> Bool {
  claim result == SpecSet.of(nodes).has_all(SpecSet.of(wanted))

  wanted.all(node => nodes.has(node))
}

internal fn other_nodes(nodes: [Int], excluded: [Int]) -> List<Int> {
  claim result == nodes.filter(node => not excluded.has(node))

  set = Set.of(excluded)
  nodes.filter(node => not set.has(node))
}

// Sorts lists of nodes that all differ, such as clusters or locked sets. It has a function to
// itself because its proof is much quicker there.
internal fn sort_distinct(edit lists: [List<Int>]) {
  proved require lists.all_distinct(nodes => nodes)
  claim lists.strictly_sorted((x, y) => x < y), is_permutation(lists, old lists)

  lists.sort()
}
