// Finds each pair of nodes whose loss disconnects a rigid framework.
//
// It walks outward from one node. Such a pair cuts off the first node beyond it from all that were
// walked before, so one of the two is the neighbor that led there, and the other lies on every
// other way back. Among near neighbors the ways back are short, so most searches end at once.

import ./bars { Link }
import ./pebbles { Search }
import ./queue { Queue }

// Two nodes in ascending order, and one of those that they cut off.
pub data Fold { a: Int, b: Int, beyond: Size }

// Returns the folds of the piece that has this node. It has to be one that no single node cuts.
internal fn find_folds(links: [List<Link>], start: Size) -> List<Fold> {
  var folds = List<Fold>(), walked = Queue.new(links.size), search = Search.new(links.size)
  walked.add(start)
  var at = 0
  while at < walked.nodes.size {
    decreases links.size - at

    pivot = walked.nodes[at]
    for link in links[pivot] {
      if walked.has(link.neighbor) { continue }
      folds.append(folds_before(edit search, links, walked, pivot, link.neighbor))
      walked.add(link.neighbor)
    }

    at += 1
  }

  folds
}

// Returns, for each node, whether it's in the piece that a fold cuts off.
internal fn nodes_beyond(links: [List<Link>], fold: Fold) -> List<Bool> {
  var search = Search.new(links.size)
  _ = way_back(edit search, links, Queue.new(links.size), fold)
  search.is_visited
}

// Returns the folds that cut a node off from the walked nodes, where it has the pivot as a
// neighbor.
fn folds_before(
  edit search: Search,
  links: [List<Link>],
  walked: Queue,
  pivot: Int,
  node: Size,
) -> List<Fold> {
  var folds = List<Fold>()
  for suspect in way_back(edit search, links, walked, Fold { a: pivot, b: pivot, beyond: node }) {
    fold = Fold { a: min(pivot, suspect), b: max(pivot, suspect), beyond: node }
    if walked.nodes.all(each => each == pivot or each == suspect) { continue }
    if way_back(edit search, links, walked, fold).is_empty() { folds.push(fold) }
  }

  folds
}

// Returns the nodes that a path leads through to get from beyond a fold to a walked node, without
// touching the fold. If there are none, the search has visited all that the fold cuts off.
fn way_back(edit search: Search, links: [List<Link>], walked: Queue, fold: Fold) -> List<Int> {
  search.rewind(0)
  search.visit(fold.beyond, none)
  var at = 0
  while at < search.visits.size {
    decreases links.size - at

    for link in links[search.visits[at].node] {
      if link.neighbor == fold.a or link.neighbor == fold.b { continue }
      if walked.has(link.neighbor) { return [Int(link.neighbor)] + path_to(search, at) }
      search.visit(link.neighbor, at)
    }

    at += 1
  }

  []
}

// Returns the nodes that a search went through to make a visit, apart from where it started.
fn path_to(search: Search, end: Size) -> List<Int> {
  var nodes = List<Int>(), at = end
  while search.visits[at].parent is some(parent) {
    decreases at

    nodes.push(search.visits[at].node)
    at = parent
  }

  nodes
}
