// Finds the largest sets of nodes that are locked.
//
// It works in rounds, and starts with all the nodes as one piece. A round keeps each piece that's
// locked, and splits the others in a way that leaves each locked set whole (splitting.stet). A new
// piece may have needed the bars of another, so the next round tries it by itself. After the first
// few rounds, a large piece is also peeled (peeling.stet), which saves time and changes no answer.

part proofs/locked

import ./bars { Bar }
import ./counting { Nodes, are_nodes, fits, holds }
import ./nodes { sort_distinct }
import ./peeling { split_and_peel }
import ./proofs/braced { keeps_distances }
import ./proofs/locked_sets { locked_set_is_inside, stays_locked }
import ./repeats { first_copies }
import ./splitting { are_pieces, bars_among, is_piece, refines, split }
import ./uniqueness { covers, covers_locked_sets, is_locked, lists_locked_set }

// Most frameworks come apart in a few rounds, and peeling would only slow those.
const rounds_before_peeling = 3

// Returns each locked set of four or more nodes that lies in no larger one, in ascending order.
internal fn find_locked_sets(node_count: Size, bars: [Bar]) -> List<List<Int>> {
  proved require every bar in bars { fits(bar, node_count) }
  claim every nodes in result { lists_locked_set(bars, nodes) }
  claim covers_locked_sets(bars, result)
  claim result.strictly_sorted((x, y) => x < y)
  claim every nodes in result { are_nodes(nodes, node_count) }

  all = List.filled_by(node_count, node => Int(node))
  prove every bar in bars {
    all[bar.a] == bar.a and all[bar.b] == bar.b and holds(SpecSet.of(all), bar)
  }

  prove every set: Nodes {
    if set.size() >= 4 and is_locked(bars, set) { SpecSet.of(all).has_all(set) and node_count >= 4 }
  } by {
    locked_set_is_inside(bars, SpecSet.of(all), set)
  }

  if node_count < 4 { return [] }
  distances = first_copies(bars)
  var locked = List<List<Int>>(), untried: List<List<Int>> = [all], round = 0
  while not untried.is_empty() {
    invariant round >= 0, are_pieces(untried, node_count, node_count - round)
    invariant covers_locked_sets(bars, locked + untried)
    invariant every nodes in locked {
      is_piece(nodes, node_count) and is_locked(bars, SpecSet.of(nodes))
    }

    decreases node_count - round

    prove node_count - round >= untried[0].size
    spec before = locked
    var smaller = List<List<Int>>()
    for at, nodes in untried {
      invariant are_pieces(smaller, node_count, node_count - round - 1)
      invariant refines(bars, before + untried[..at], locked + smaller)
      invariant every each in locked {
        is_piece(each, node_count) and is_locked(bars, SpecSet.of(each))
      }

      own = bars_among(node_count, distances, nodes)
      found = if round < rounds_before_peeling {
        split(node_count, own, nodes)
      } else {
        split_and_peel(node_count, own, nodes)
      }

      if found is some(pieces) {
        proof own_bars_decide(bars, own, SpecSet.of(nodes), nodes, pieces)
        proof next_refines(bars, before, untried, at, locked, smaller, pieces)
        smaller.append(pieces)
      } else {
        proof stays_locked(own, SpecSet.of(nodes), bars, SpecSet.of(nodes))
        proof next_refines(bars, before, untried, at, locked, smaller, [nodes])
        locked.push(nodes)
      }
    }

    untried = smaller
    round += 1
  }

  proof found_sets_are_largest(bars, node_count, locked)
  sort_distinct(edit locked)
  locked
}
