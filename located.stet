// Finds the nodes whose positions follow from those of the anchors.

import ./bars { Bar }
import ./locked { find_locked_sets }

// Returns the largest locked set that has all the anchors, when every two of them count as joined.
// With fewer than three, it returns just the anchors.
internal fn find_located(node_count: Size, bars: [Bar], given: [Int]) -> List<Int> {
  anchors = Set.of(given).keys().sorted()
  if anchors.size < 3 { return anchors }

  // The anchors are locked together, so a locked set that has three of them has all.
  sets = find_locked_sets(node_count, anchor_bars(anchors) + bars)
  sets.first_where(nodes => anchors[..3].all(anchor => nodes.has(anchor))) else anchors
}

// Joins each anchor to the first three. That locks just the same sets as joining every two would,
// and the number of bars doesn't grow with the square of the anchors.
fn anchor_bars(anchors: [Int]) -> List<Bar> {
  var bars = List<Bar>()
  for at, anchor in anchors {
    for base in anchors[..min(at, 3)] { bars.push(Bar { a: base, b: anchor }) }
  }

  bars
}
