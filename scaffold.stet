// A scaffold is a few imagined bars that lock some nodes together, such as a caller's anchors or a
// window's rim. It locks just the same sets as joining every two of them would (any_lock_will_do),
// and the number of its bars doesn't grow with the square of the nodes.

import ./bars { Bar }
import ./counting { are_nodes, holds, is_ascending, joins }
import ./proofs/locked_sets { stays_locked, three_bars_lock_a_node }
import ./uniqueness { is_locked }

// Joins each of the nodes to the first three.
internal fn scaffold_bars(nodes: [Int]) -> List<Bar> {
  proved require is_ascending(nodes)
  claim joins_to_first_three(result, nodes)
  claim every bar in result { holds(SpecSet.of(nodes), bar) and bar.a != bar.b }

  var bars = List<Bar>()
  for at, node in nodes {
    for base in nodes[..min(at, 3)] { bars.push(Bar { a: base, b: node }) }
  }

  bars
}

pub spec fn joins_to_first_three(bars: [Bar], nodes: [Int]) -> Bool {
  every at, node in nodes {
    every i in 0..min(at, 3) { joins(bars, node, nodes[i]) }
  }
}

pub proof fn scaffold_locks_nodes(bars: [Bar], node_count: Size, nodes: [Int]) {
  require is_ascending(nodes), are_nodes(nodes, node_count), joins_to_first_three(bars, nodes)
  claim is_locked(bars, SpecSet.of(nodes))
  decreases nodes.size

  if nodes.size > 3 {
    spec last = nodes[nodes.size - 1]
    spec earlier = nodes[..nodes.size - 1]
    scaffold_locks_nodes(bars, node_count, earlier)
    three_bars_lock_a_node(bars, SpecSet.of(earlier), last, SpecSet.of(nodes[..3]))

    // A caller's build needs this step (slow/prove-as-user.sh).
    stays_locked(bars, SpecSet.of(earlier).with_key(last), bars, SpecSet.of(nodes))
  }
}
