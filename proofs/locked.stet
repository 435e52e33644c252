// Why the rounds end with just the largest locked sets.

part of locked

proof fn next_refines(
  bars: [Bar],
  before: [List<Int>],
  untried: [List<Int>],
  at: Int,
  locked: [List<Int>],
  smaller: [List<Int>],
  pieces: [List<Int>],
) {
  require 0 <= at < untried.size, refines(bars, [untried[at]], pieces)
  require refines(bars, before + untried[..at], locked + smaller)
  claim refines(bars, before + untried[..at + 1], locked + pieces + smaller)
  claim refines(bars, before + untried[..at + 1], locked + (smaller + pieces))
}

proof fn own_bars_decide(bars: [Bar], own: [Bar], whole: Nodes, nodes: [Int], pieces: [List<Int>]) {
  require keeps_distances(bars, own, whole), every node: Int { whole.has(node) == nodes.has(node) }
  require refines(own, [nodes], pieces)
  claim refines(bars, [nodes], pieces)

  prove every set: Nodes {
    if is_locked(bars, set) and covers(nodes, set) { is_locked(own, set) }
  } by {
    stays_locked(bars, set, own, set)
  }
}

// A larger locked set would be in another list, which would then share too many nodes with this.
proof fn found_sets_are_largest(bars: [Bar], node_count: Size, found: [List<Int>]) {
  require covers_locked_sets(bars, found)
  require every nodes in found {
    is_piece(nodes, node_count) and is_locked(bars, SpecSet.of(nodes))
  }

  claim found.all_distinct(nodes => nodes), every nodes in found { lists_locked_set(bars, nodes) }
}
