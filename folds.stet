// Finds each pair of nodes whose loss disconnects a rigid framework.
//
// It walks outward from one node. Such a pair cuts off the first node beyond it from all that were
// walked before, so one of the two is the neighbor that led there, and the other lies on every
// other way back. Among near neighbors the ways back are short, so most searches end at once.

part proofs/folds

import ./bars { Bar, Link, are_links_of, has_links_for }
import ./counting { Nodes, holds_all, is_within, marked }
import ./proofs/links { are_mutual, has_neighbors, leads_to, links_are_mutual }
import ./queue { Queue }
import ./search { Search }
import ./uniqueness { divides, folds_at, is_side, remains }

// Two nodes in ascending order, and one of those that they cut off.
pub data Fold { a: Int, b: Int, beyond: Size }

pub spec fn is_fold(bars: [Bar], set: Nodes, fold: Fold) -> Bool {
  fold.a < fold.b
    and folds_at(bars, set, fold.a, fold.b)
    and remains(set, fold.a, fold.b, fold.beyond)
}

pub spec fn has_fold(folds: [Fold], a: Int, b: Int) -> Bool {
  any fold in folds { fold.a == min(a, b) and fold.b == max(a, b) }
}

pub spec fn has_every_fold(bars: [Bar], set: Nodes, folds: [Fold]) -> Bool {
  every a: Int {
    every b: Int {
      if folds_at(bars, set, a, b) { has_fold(folds, a, b) }
    }
  }
}

// Whether these are the links of a set's own bars.
pub spec fn are_links_within(links: [List<Link>], bars: [Bar], set: Nodes) -> Bool {
  are_links_of(links, bars)
    and has_links_for(links, bars)
    and holds_all(set, bars)
    and is_within(set, links.size)
}

// Returns the folds of a set that no single node cuts, given its links and any one of its nodes.
internal fn find_folds(
  links: [List<Link>],
  start: Size,
  bars: ProofOnly<List<Bar>>,
  set: ProofOnly<Nodes>,
) -> List<Fold> {
  proved require are_links_within(links, bars, set), set.has(start)
  proved require every node: Int { not folds_at(bars, set, node, node) }
  claim has_every_fold(bars, set, result), every fold in result { is_fold(bars, set, fold) }

  proof links_are_mutual(links, bars)
  var folds = List<Fold>(), walked = Queue.new(links.size), search = Search.new(links.size)
  walked.add(start)
  var at = 0
  while at < walked.nodes.size {
    invariant walked.node_count() == links.size, search.is_visited.size == links.size
    invariant walked.nodes.size > 0, every node in walked.nodes { set.has(node) }
    invariant has_neighbors(walked, links, at), has_folds_among(links, walked.nodes, folds)
    invariant every fold in folds { is_fold(bars, set, fold) }
    decreases links.size - at

    proof pigeonhole_in_range(walked.nodes, node => node, 0, links.size)
    pivot = walked.nodes[at]
    for i, link in links[pivot] {
      invariant walked.node_count() == links.size, search.is_visited.size == links.size
      invariant walked.nodes.get(at) == pivot, every node in walked.nodes { set.has(node) }
      invariant has_neighbors(walked, links, at), has_folds_among(links, walked.nodes, folds)
      invariant every fold in folds { is_fold(bars, set, fold) }
      invariant every done in links[pivot][..i] { walked.nodes.has(done.neighbor) }

      if walked.has(link.neighbor) { continue }
      found = folds_before(edit search, links, walked, pivot, link.neighbor)
      proof walk_takes_node(links, bars, set, walked.nodes, pivot, link.neighbor, folds, found)
      folds.append(found)
      walked.add(link.neighbor)
    }

    at += 1
  }

  proof finished_walk_has_every_fold(links, bars, set, walked, folds)
  folds
}

// Returns, for each node, whether it's in the piece that a fold cuts off.
internal fn nodes_beyond(
  links: [List<Link>],
  fold: Fold,
  bars: ProofOnly<List<Bar>>,
  set: ProofOnly<Nodes>,
) -> List<Bool> {
  proved require are_links_within(links, bars, set), is_fold(bars, set, fold)
  claim result.size == links.size, not marked(result).has(fold.a), not marked(result).has(fold.b)
  claim is_side(bars, set, fold.a, fold.b, marked(result)),
    divides(set, fold.a, fold.b, marked(result))

  var search = Search.new(links.size)
  _ = way_back(edit search, links, Queue.new(links.size), fold)
  proof search_divides(search, links, bars, set, fold)
  search.is_visited
}

// Returns the folds that cut a node off from the walked nodes, where it has the pivot as a
// neighbor.
fn folds_before(
  edit search: Search,
  links: [List<Link>],
  walked: Queue,
  pivot: Int,
  node: Size,
) -> List<Fold> {
  proved require are_mutual(links), search.is_visited.size == links.size
  proved require node < links.size, not walked.nodes.has(node), node != pivot
  claim search.is_visited.size == links.size,
    are_folds_before(links, walked.nodes, pivot, node, result)

  // A fold's other node is on every way back that avoids the pivot, so any one of those has all the
  // suspects. To avoid just the pivot, the search is given it as both nodes of a fold.
  pivot_alone = Fold { a: pivot, b: pivot, beyond: node }
  suspects = way_back(edit search, links, walked, pivot_alone)
  var folds = List<Fold>()
  for at, suspect in suspects {
    invariant every fold in folds {
      fold.a < fold.b
        and fold.beyond == node
        and any each in walked.nodes { separates(links, fold.a, fold.b, node, each) }
    }

    invariant every done in suspects[..at] {
      if cuts_off(links, walked.nodes, pivot, done, node) and has_other(walked.nodes, pivot, done) {
        has_fold(folds, pivot, done)
      }
    }

    // The first two nodes of the walk have nothing before them to cut this one off from.
    if walked.nodes.all(each => each == pivot or each == suspect) { continue }
    fold = Fold { a: min(pivot, suspect), b: max(pivot, suspect), beyond: node }
    if way_back(edit search, links, walked, fold).is_empty() { folds.push(fold) }
  }

  folds
}

// Returns the nodes that a path leads through to get from beyond a fold to a walked node, without
// touching the fold. If there are none, the search has visited all that the fold cuts off.
fn way_back(edit search: Search, links: [List<Link>], walked: Queue, fold: Fold) -> List<Int> {
  proved require are_mutual(links), search.is_visited.size == links.size, fold.beyond < links.size
  proved require not walked.nodes.has(fold.beyond), fold.beyond != fold.a, fold.beyond != fold.b
  claim search.is_visited.size == links.size, stays_beyond(search, links, fold)
  claim result.is_empty() == cuts_off(links, walked.nodes, fold.a, fold.b, fold.beyond)
  claim not result.has(fold.a), not result.has(fold.b), not result.has(fold.beyond)
  claim match result.first() {
    some(end) => walked.nodes.has(end) and is_path(links, result, fold.beyond, end)
    none => is_cut(links, fold.a, fold.b, marked(search.is_visited))
  }

  search.rewind(0)
  search.visit(fold.beyond, none)
  var at = 0
  while at < search.visits.size {
    invariant search.is_visited.size == links.size, stays_beyond(search, links, fold)
    invariant every visit in search.visits { not walked.nodes.has(visit.node) }
    invariant at <= search.visits.size,
      every done in 0..at { has_followed(search, links[search.visits[done].node], fold) }
    decreases links.size - at

    proof pigeonhole_in_range(search.visits, visit => visit.node, 0, links.size)
    node = search.visits[at].node
    for i, link in links[node] {
      invariant search.is_visited.size == links.size, stays_beyond(search, links, fold)
      invariant every visit in search.visits { not walked.nodes.has(visit.node) }
      invariant at < search.visits.size, search.visits[at].node == node
      invariant every done in 0..at { has_followed(search, links[search.visits[done].node], fold) }
      invariant has_followed(search, links[node][..i], fold)

      if link.neighbor == fold.a or link.neighbor == fold.b { continue }
      prove leads_to(links, node, link.neighbor)
      if walked.has(link.neighbor) {
        return [Int(link.neighbor)] + path_to(search, at, proof_only(links), proof_only(fold))
      }

      search.visit(link.neighbor, at)
    }

    at += 1
  }

  proof finished_search_is_cut(search, links, fold)
  []
}

// Returns the nodes that a search went through to make a visit, apart from where it started.
fn path_to(
  search: Search,
  end: Size,
  links: ProofOnly<List<List<Link>>>,
  fold: ProofOnly<Fold>,
) -> List<Int> {
  proved require stays_beyond(search, links, fold), end < search.visits.size
  spec last = search.visits[end].node
  claim not result.has(fold.a), not result.has(fold.b), not result.has(fold.beyond)
  claim is_path(links, result, fold.beyond, last), last == fold.beyond or result.has(last)

  var nodes = List<Int>(), at = end
  while search.visits[at].parent is some(parent) {
    invariant at == end or nodes.has(last)
    invariant is_path(links, nodes, search.visits[at].node, last)
    decreases at

    nodes.push(search.visits[at].node)
    at = parent
  }

  nodes
}
