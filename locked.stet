// Finds the largest sets of nodes that are locked.
//
// It starts from all the nodes, and splits any set that isn't locked in a way that leaves each
// locked set whole. A piece may have needed the bars of another, so each is tried again by itself.

import ./bars { Bar, Link, links_by_node, other_distances }
import ./clusters { sort_distinct }
import ./folds { Fold, find_folds, nodes_beyond }
import ./rigidity { Framework }

// Returns each locked set of four or more nodes that lies in no larger one, in ascending order.
internal fn find_locked_sets(node_count: Size, bars: [Bar]) -> List<List<Int>> {
  if node_count < 4 { return [] }
  var locked = List<List<Int>>()
  var candidates: List<List<Int>> = [List.filled_by(node_count, node => Int(node))]
  while not candidates.is_empty() {
    var smaller = List<List<Int>>()
    for nodes in candidates {
      match split(node_count, bars_among(node_count, bars, nodes), nodes) {
        some(pieces) => smaller.append(pieces)
        none => locked.push(nodes)
      }
    }

    candidates = smaller
  }

  sort_distinct(edit locked)
  locked
}

fn bars_among(node_count: Size, bars: [Bar], nodes: [Int]) -> List<Bar> {
  var is_member = List.filled(node_count, false)
  for node in nodes { is_member[node] = true }
  bars.filter(bar => is_member[bar.a] and is_member[bar.b])
}

// Takes a set's own bars, and returns none if it's locked. Otherwise it returns smaller sets of
// four or more nodes, and each locked set of that size is in just one of them.
fn split(node_count: Size, bars: [Bar], nodes: [Int]) -> List<List<Int>>? {
  whole = framework_of(node_count, bars)
  essential = whole.essential_distances()
  if whole.accepted().size < 2 * nodes.size - 3 or not essential.is_empty() {
    return clusters_without(whole, essential)
  }

  links = links_by_node(node_count, bars)
  folds = find_folds(links, nodes[0], proof_only(bars), proof_only(SpecSet.of(nodes)))
  if folds.is_empty() { none } else { split_at_folds(links, folds, nodes, proof_only(bars)) }
}

// A locked set has no essential distance, so it's in one of the clusters that the others make.
fn clusters_without(whole: Framework, essential: [Bar]) -> List<List<Int>> {
  kept = other_distances(whole.accepted(), essential)
  framework_of(whole.node_count(), kept).clusters().filter(nodes => nodes.size >= 4)
}

// A locked set is on one side of each fold. The fold's own two nodes count as on both.
fn split_at_folds(
  links: [List<Link>],
  folds: [Fold],
  nodes: [Int],
  bars: ProofOnly<List<Bar>>,
) -> List<List<Int>> {
  var pieces: List<List<Int>> = [nodes]
  for fold in folds {
    is_beyond = nodes_beyond(links, fold, bars, proof_only(SpecSet.of(nodes)))
    pieces = split_at_fold(fold, is_beyond, pieces)
  }

  pieces
}

fn split_at_fold(fold: Fold, is_beyond: [Bool], pieces: [List<Int>]) -> List<List<Int>> {
  var halves = List<List<Int>>()
  for nodes in pieces {
    near = nodes.filter(node => not is_beyond[node])
    far = nodes.filter(node => is_beyond[node] or node == fold.a or node == fold.b)
    if near.size >= 4 { halves.push(near) }
    if far.size >= 4 { halves.push(far) }
  }

  halves
}

fn framework_of(node_count: Size, bars: [Bar]) -> Framework {
  Framework.of(node_count, bars) catch _ { panic("a framework's own bar was refused") }
}
