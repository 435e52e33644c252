// Finds the largest sets of nodes that are locked.
//
// It starts from all the nodes, and splits any set that isn't locked in a way that leaves each
// locked set whole. A piece may have needed the bars of another, so each is tried again by itself.

part proofs/locked, proofs/peeling

import ./bars { Bar, links_by_node }
import ./clusters { sort_distinct }
import ./counting { Nodes, are_nodes, fits, holds, holds_all, is_ascending }
import ./nodes { has_each, other_nodes }
import ./proofs/braced { keeps_distances }
import ./proofs/locked_sets { locked_set_is_inside, stays_locked }
import ./proofs/rigid_sets { strict_subset_is_smaller }
import ./proofs/rims { in_view, locked_rim_will_do, rim_serves_subset }
import ./repeats { new_distances }
import ./scaffold { scaffold_bars, scaffold_locks_nodes }
import ./splitting { are_pieces, bars_among, is_piece, refines, split }
import ./uniqueness { covering, covers, covers_locked_sets, is_locked, lists_locked_set }
import ./windows { Window, window_beside }

// Most frameworks come apart in a few rounds, and peeling would only slow those.
const rounds_before_peeling = 3

// A few bays of a narrow corridor. A window grows if it's too small to split.
const first_window_size = 32

// Returns each locked set of four or more nodes that lies in no larger one, in ascending order.
internal fn find_locked_sets(node_count: Size, bars: [Bar]) -> List<List<Int>> {
  proved require every bar in bars { fits(bar, node_count) }
  claim every nodes in result { lists_locked_set(bars, nodes) }
  claim covers_locked_sets(bars, result)
  claim result.strictly_sorted((x, y) => x < y)
  claim every nodes in result { are_nodes(nodes, node_count) }

  all = List.filled_by(node_count, node => Int(node))
  prove every bar in bars {
    all[bar.a] == bar.a and all[bar.b] == bar.b and holds(SpecSet.of(all), bar)
  }

  prove every set: Nodes {
    if set.size() >= 4 and is_locked(bars, set) { SpecSet.of(all).has_all(set) and node_count >= 4 }
  } by {
    locked_set_is_inside(bars, SpecSet.of(all), set)
  }

  if node_count < 4 { return [] }
  distances = new_distances(bars)
  var locked = List<List<Int>>(), untried: List<List<Int>> = [all], round = 0
  while not untried.is_empty() {
    invariant round >= 0, are_pieces(untried, node_count, node_count - round)
    invariant covers_locked_sets(bars, locked + untried)
    invariant every nodes in locked {
      is_piece(nodes, node_count) and is_locked(bars, SpecSet.of(nodes))
    }

    decreases node_count - round

    prove node_count - round >= untried[0].size
    spec before = locked
    var smaller = List<List<Int>>()
    for at, nodes in untried {
      invariant are_pieces(smaller, node_count, node_count - round - 1)
      invariant refines(bars, before + untried[..at], locked + smaller)
      invariant every each in locked {
        is_piece(each, node_count) and is_locked(bars, SpecSet.of(each))
      }

      own = bars_among(node_count, distances, nodes)
      found = if round < rounds_before_peeling {
        split(node_count, own, nodes)
      } else {
        split_and_peel(node_count, own, nodes)
      }

      if found is some(pieces) {
        proof own_bars_decide(bars, own, SpecSet.of(nodes), nodes, pieces)
        proof next_refines(bars, before, untried, at, locked, smaller, pieces)
        smaller.append(pieces)
      } else {
        proof stays_locked(own, SpecSet.of(nodes), bars, SpecSet.of(nodes))
        proof next_refines(bars, before, untried, at, locked, smaller, [nodes])
        locked.push(nodes)
      }
    }

    untried = smaller
    round += 1
  }

  proof found_sets_are_largest(bars, node_count, locked)
  sort_distinct(edit locked)
  locked
}

// Splits a set, and peels any piece that's still large and has most of it.
fn split_and_peel(node_count: Size, bars: [Bar], nodes: [Int]) -> List<List<Int>>? {
  proved require is_piece(nodes, node_count), holds_all(SpecSet.of(nodes), bars)
  proved require every bar in bars { fits(bar, node_count) }
  claim match result {
    some(pieces) =>
      are_pieces(pieces, node_count, nodes.size - 1) and refines(bars, [nodes], pieces)
    none => is_locked(bars, SpecSet.of(nodes))
  }

  var pieces = try split(node_count, bars, nodes)
  large = max(nodes.size / 2, 4 * first_window_size)
  at = pieces.find_where(piece => piece.size > large) else return pieces
  rest = take_piece(edit pieces, at)
  pieces + peel(node_count, bars, rest, other_nodes(nodes, rest))
}

// Splits more pieces off a set that has just lost some nodes, for as long as each loss leads to
// another nearby. A corridor may lose a bay at a time, and splitting all of it for each bay would
// take cubic time.
fn peel(
  node_count: Size,
  bars: [Bar],
  take rest: List<Int>,
  take lost: List<Int>,
) -> List<List<Int>> {
  proved require is_piece(rest, node_count), are_nodes(lost, node_count)
  proved require every bar in bars { fits(bar, node_count) }
  claim are_pieces(result, node_count, old rest.size), refines(bars, [old rest], result)

  links = links_by_node(node_count, bars)
  var peeled = List<List<Int>>(), size: Size = first_window_size
  while size <= rest.size / 2 {
    invariant is_piece(rest, node_count), rest.size <= old rest.size
    invariant are_nodes(lost, node_count), size > 0
    invariant are_pieces(peeled, node_count, old rest.size)
    invariant refines(bars, [old rest], peeled + [rest])
    decreases (rest.size, rest.size - size)

    if window_beside(links, rest, lost, size, proof_only(bars)) is some(window)
        and split_window(node_count, bars, window, proof_only(rest)) is some((attached, others)) {
      spec before = rest
      lost = other_nodes(window.nodes, attached)
      rest = other_nodes(rest, lost)
      prove is_left_of(rest, before, window, attached)
      proof last_refines(bars, old rest, peeled, before, others, rest)
      peeled.append(others)
      size = first_window_size
    } else {
      size *= 4
    }
  }

  peeled + [rest]
}

// Splits a window with its rim locked, which is the most that the bars outside could do for it.
// Returns the piece that has the rim, and the others, or none if the whole window is locked.
fn split_window(
  node_count: Size,
  bars: [Bar],
  window: Window,
  set: ProofOnly<List<Int>>,
) -> (List<Int>, List<List<Int>>)? {
  proved require is_piece(set, node_count), window.is_on(bars, SpecSet.of(set))
  proved require window.nodes.size <= set.size
  proved require every bar in bars { fits(bar, node_count) }
  claim if result is some((attached, others)) {
    are_pieces(others, node_count, set.size) and every rest: List<Int> {
      if is_left_of(rest, set, window, attached) {
        4 <= rest.size < set.size and refines(bars, [set], others + [rest])
      }
    }
  }

  joined = scaffold_bars(window.rim) + bars_among(node_count, bars, window.nodes)
  var pieces = try split(node_count, joined, window.nodes)
  proof scaffold_locks_nodes(joined, node_count, window.rim)

  // The rim is a locked set, so just one piece has it.
  prove covering(pieces, SpecSet.of(window.rim)) == 1
  at = pieces.find_where(piece => has_each(piece, window.rim)) else panic("a locked rim was split")
  attached = take_piece(edit pieces, at)
  proof window_splits_set(bars, joined, node_count, set, window, attached, pieces)
  (attached, pieces)
}

fn take_piece(edit pieces: List<List<Int>>, at: Size) -> List<Int> {
  proved require at < pieces.size
  claim result == (old pieces)[at], every piece in pieces { (old pieces).has(piece) }
  claim every set: Nodes {
    covering(old pieces, set) == covering(pieces + [result], set)
  }

  pieces.remove(at)
}
