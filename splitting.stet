// Splits a set of nodes that isn't locked into smaller pieces, and leaves each locked set whole.
//
// If the set flexes once its essential distances are gone, the pieces are the clusters that remain.
// Otherwise they're the sides of its folds, and if it has no fold either, it's locked.

part proofs/splitting

import ./bars { Bar, Link, links_by_node }
import ./counting {
  Nodes, accepted_of, are_nodes, fits, holds, holds_all, holds_each, is_ascending, is_basis,
  is_choice, is_rigid_set, is_sparse, joins, marked,
}
import ./folds { Fold, are_links_within, find_folds, is_fold, nodes_beyond }
import ./nodes { membership }
import ./proofs/accepted { sparse_bars_are_accepted }
import ./proofs/braced { folds_take_two_nodes, snaps_at_essential }
import ./proofs/cluster_lists { are_clusters, clusters_cover_once, rigid_set_is_in_listed_cluster }
import ./proofs/lists_and_sets { ascending_nodes_differ }
import ./proofs/locked_sets { cover_avoids_all_essential, is_cover_without }
import ./proofs/rigid_sets { rigid_set_is_inside }
import ./repeats { without_copies_of }
import ./rigidity { Framework }
import ./uniqueness {
  covering, covers, divides, folds_at, is_essential_distance, is_locked, is_side, never_snaps,
}

// A piece is a set of nodes that's large enough to be listed, if it turns out to be locked.
pub spec fn is_piece(nodes: [Int], node_count: Int) -> Bool {
  is_ascending(nodes) and nodes.size >= 4 and are_nodes(nodes, node_count)
}

pub spec fn are_pieces(lists: [List<Int>], node_count: Int, max_size: Int) -> Bool {
  every nodes in lists { is_piece(nodes, node_count) and nodes.size <= max_size }
}

// Whether no three nodes are together more often than they were, and no locked set less often.
pub spec fn refines(bars: [Bar], before: [List<Int>], after: [List<Int>]) -> Bool {
  every set: Nodes {
    (if set.size() >= 3 { covering(after, set) <= covering(before, set) })
      and if set.size() >= 4 and is_locked(bars, set) {
        covering(after, set) == covering(before, set)
      }
  }
}

// Returns a set's own bars, which are those with both ends in it.
internal fn bars_among(node_count: Size, bars: [Bar], nodes: [Int]) -> List<Bar> {
  proved require are_nodes(nodes, node_count), every bar in bars { fits(bar, node_count) }
  claim result == bars.filter(bar => holds(SpecSet.of(nodes), bar))

  is_member = membership(node_count, nodes)
  bars.filter(bar => is_member[bar.a] and is_member[bar.b])
}

// Takes a set's own bars, and returns none if it's locked. Otherwise it returns smaller sets of
// four or more nodes, and each locked set of that size is in just one of them.
internal fn split(node_count: Size, bars: [Bar], nodes: [Int]) -> List<List<Int>>? {
  spec set = SpecSet.of(nodes)

  proved require is_piece(nodes, node_count),
    holds_all(set, bars),
    every bar in bars { fits(bar, node_count) }
  claim match result {
    some(pieces) =>
      are_pieces(pieces, node_count, nodes.size - 1) and refines(bars, [nodes], pieces)
    none => is_locked(bars, set)
  }

  proof ascending_nodes_differ(nodes)
  kept = backed_up_bars(node_count, bars, proof_only(set))
  if kept.size < 2 * nodes.size - 3 {
    proof sparse_bars_are_accepted(kept)
    clusters = framework_of(node_count, kept).clusters()
    proof clusters_refine(bars, kept, node_count, nodes, clusters)
    return large_ones(clusters)
  }

  proof folds_take_two_nodes(kept, bars, set)
  links = links_by_node(node_count, bars)
  folds = find_folds(links, nodes[0], proof_only(bars), proof_only(set))
  if folds.is_empty() { none } else { split_at_folds(links, folds, nodes, proof_only(bars)) }
}

// Returns the bars that would be accepted, apart from the essential distances. A locked set has
// none of those, so it lies in one of the clusters that these make.
fn backed_up_bars(node_count: Size, bars: [Bar], set: ProofOnly<Nodes>) -> List<Bar> {
  proved require holds_all(set, bars), every bar in bars { fits(bar, node_count) }
  claim is_choice(result, bars), holds_all(set, result), has_rigid_covers(result, bars)
  claim every bar in result { fits(bar, node_count) }
  claim if is_rigid_set(result, set) { never_snaps(bars, set) }

  whole = framework_of(node_count, bars)
  essential = whole.essential_ignoring_repeats()
  kept = without_copies_of(whole.accepted(), essential)
  proof order_changes_no_essential(whole.accepted(), whole.all_bars(), bars)
  proof kept_bars_suffice(whole.accepted(), bars, essential, kept, set)
  kept
}

// A locked set is on one side of each fold. The fold's own two nodes count as on both.
fn split_at_folds(
  links: [List<Link>],
  folds: [Fold],
  nodes: [Int],
  bars: ProofOnly<List<Bar>>,
) -> List<List<Int>> {
  spec set = SpecSet.of(nodes)

  proved require is_piece(nodes, links.size), are_links_within(links, bars, set)
  proved require folds.size > 0, every fold in folds { is_fold(bars, set, fold) }
  claim are_pieces(result, links.size, nodes.size - 1), refines(bars, [nodes], result)

  var pieces: List<List<Int>> = [nodes]
  for done, fold in folds {
    invariant refines(bars, [nodes], pieces),
      are_pieces(pieces, links.size, nodes.size - Int(done > 0))
    invariant done > 0 or pieces == [nodes]

    is_beyond = nodes_beyond(links, fold, bars, proof_only(set))
    var smaller = List<List<Int>>()
    for at, piece in pieces {
      invariant refines(bars, pieces[..at], smaller),
        are_pieces(smaller, links.size, nodes.size - 1)

      smaller.append(halves(piece, fold, is_beyond, bars, proof_only(set)))
    }

    pieces = smaller
  }

  pieces
}

// Returns the nodes on each side of a fold, where there are four or more.
fn halves(
  nodes: [Int],
  fold: Fold,
  is_beyond: [Bool],
  bars: ProofOnly<List<Bar>>,
  whole: ProofOnly<Nodes>,
) -> List<List<Int>> {
  spec side = marked(is_beyond)

  proved require is_piece(nodes, is_beyond.size), holds_all(whole, bars)
  proved require is_side(bars, whole, fold.a, fold.b, side),
    not side.has(fold.a),
    not side.has(fold.b)
  claim refines(bars, [nodes], result), are_pieces(result, is_beyond.size, nodes.size)
  claim if divides(SpecSet.of(nodes), fold.a, fold.b, side) {
    every half in result { half.size < nodes.size }
  }

  near = nodes.filter(node => not is_beyond[node])
  far = nodes.filter(node => is_beyond[node] or node == fold.a or node == fold.b)
  proof halves_refine(bars, whole, fold, side, nodes, near, far)
  large_ones([near, far])
}

fn large_ones(take lists: List<List<Int>>) -> List<List<Int>> {
  claim result == (old lists).filter(nodes => nodes.size >= 4)
  claim every set: Nodes {
    covering(result, set) <= covering(old lists, set)
      and if set.size() >= 4 { covering(result, set) == covering(old lists, set) }
  }

  prove every nodes in lists {
    every set: Nodes {
      if covers(nodes, set) { set.size() <= nodes.size }
    }
  } by {
    prove SpecSet.of(nodes).has_all(set)
  }

  lists.retain(nodes => nodes.size >= 4)
  lists
}

fn framework_of(node_count: Size, bars: [Bar]) -> Framework {
  proved require every bar in bars { fits(bar, node_count) }
  claim result.node_count() == node_count, result.accepted() == accepted_of(bars)
  claim is_permutation(result.all_bars(), bars)

  Framework.of(node_count, bars) catch _ { panic("a framework's own bar was refused") }
}
