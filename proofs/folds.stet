// Why the walk finds every fold, and nothing else.

part of folds

// Whether no link joins a side to the other nodes, apart from those at a and b.
spec fn is_cut(links: [List<Link>], a: Int, b: Int, side: Nodes) -> Bool {
  every node, own in links {
    every link in own {
      if node != a and node != b and link.neighbor != a and link.neighbor != b {
        side.has(node) == side.has(link.neighbor)
      }
    }
  }
}

spec fn separates(links: [List<Link>], a: Int, b: Int, one: Int, other: Int) -> Bool {
  one != a and one != b and other != a and other != b and any side: Nodes {
    is_cut(links, a, b, side) and side.has(one) != side.has(other)
  }
}

// Whether a and b separate a node from all the other walked nodes.
spec fn cuts_off(links: [List<Link>], walked: [Int], a: Int, b: Int, node: Int) -> Bool {
  every each in walked { each == a or each == b or separates(links, a, b, node, each) }
}

spec fn has_other(walked: [Int], a: Int, b: Int) -> Bool {
  any each in walked { each != a and each != b }
}

// Whether any two nodes that separate these ends include one of the path's.
spec fn is_path(links: [List<Link>], path: [Int], one: Int, other: Int) -> Bool {
  every a: Int {
    every b: Int {
      if separates(links, a, b, one, other) { path.has(a) or path.has(b) }
    }
  }
}

// Whether a search started beyond a fold, followed links, and kept off the fold's own nodes.
spec fn stays_beyond(search: Search, links: [List<Link>], fold: Fold) -> Bool {
  search.visits.size > 0 and search.visits[0].node == fold.beyond and every visit in search.visits {
    visit.node != fold.a and visit.node != fold.b and match visit.parent {
      some(parent) =>
        search.visits.get(parent) is some(from) and leads_to(links, from.node, visit.node)
      none => visit.node == fold.beyond
    }
  }
}

// Whether a search has visited each of these neighbors, other than a fold's nodes.
spec fn has_followed(search: Search, own: [Link], fold: Fold) -> Bool {
  every link in own {
    link.neighbor == fold.a
      or link.neighbor == fold.b
      or search.is_visited.get(link.neighbor) == true
  }
}

// Whether the folds include every pair that separates two walked nodes.
spec fn has_folds_among(links: [List<Link>], walked: [Int], folds: [Fold]) -> Bool {
  every a: Int {
    every b: Int { has_fold(folds, a, b) or are_together(links, walked, a, b) }
  }
}

spec fn are_together(links: [List<Link>], walked: [Int], a: Int, b: Int) -> Bool {
  every one in walked {
    every other in walked { not separates(links, a, b, one, other) }
  }
}

// Whether these are the folds that have the pivot, and cut a node off from the walked nodes.
spec fn are_folds_before(
  links: [List<Link>],
  walked: [Int],
  pivot: Int,
  node: Int,
  folds: [Fold],
) -> Bool {
  (every fold in folds {
    fold.a < fold.b
      and fold.beyond == node
      and any each in walked { separates(links, fold.a, fold.b, node, each) }
  })
    and every other: Int {
      if cuts_off(links, walked, pivot, other, node) and has_other(walked, pivot, other) {
        has_fold(folds, pivot, other) or cuts_off(links, walked, pivot, pivot, node)
      }
    }
}

proof fn finished_search_is_cut(search: Search, links: [List<Link>], fold: Fold) {
  require are_mutual(links), search.is_visited.size == links.size
  require every visit in search.visits { has_followed(search, links[visit.node], fold) }
  claim is_cut(links, fold.a, fold.b, marked(search.is_visited))
}

proof fn cuts_are_sides(links: [List<Link>], bars: [Bar], set: Nodes, a: Int, b: Int) {
  require are_links_within(links, bars, set)
  claim every side: Nodes { is_cut(links, a, b, side) == is_side(bars, set, a, b, side) }
}

proof fn separated_nodes_fold(links: [List<Link>], bars: [Bar], set: Nodes, a: Int, b: Int) {
  require are_links_within(links, bars, set)
  claim folds_at(bars, set, a, b) == any one: Int {
    any other: Int {
      set.has(one) and set.has(other) and separates(links, a, b, one, other)
    }
  }
}

// A pair that didn't separate the walked nodes can only cut the new node off from them all, and so
// has to include the pivot.
proof fn walk_takes_node(
  links: [List<Link>],
  bars: [Bar],
  set: Nodes,
  walked: [Int],
  pivot: Int,
  node: Int,
  folds: [Fold],
  found: [Fold],
) {
  require are_links_within(links, bars, set), not folds_at(bars, set, pivot, pivot)
  require are_folds_before(links, walked, pivot, node, found),
    walked.has(pivot),
    leads_to(links, pivot, node)
  require has_folds_among(links, walked, folds), every each in walked { set.has(each) }
  claim set.has(node), has_folds_among(links, walked + [node], folds + found)
  claim every fold in found { is_fold(bars, set, fold) }

  prove set.has(node)
  prove every each in walked { not separates(links, pivot, pivot, node, each) } by {
    separated_nodes_fold(links, bars, set, pivot, pivot)
  }

  prove every a: Int {
    every b: Int {
      if are_together(links, walked, a, b) {
        has_fold(found, a, b) or are_together(links, walked + [node], a, b)
      }
    }
  }
}

// The set is connected, so the walk has come to all of it.
proof fn finished_walk_has_every_fold(
  links: [List<Link>],
  bars: [Bar],
  set: Nodes,
  walked: Queue,
  folds: [Fold],
) {
  require are_links_within(links, bars, set), not folds_at(bars, set, -1, -1)
  require has_neighbors(walked, links, walked.nodes.size),
    has_folds_among(links, walked.nodes, folds)
  require walked.nodes.size > 0, set.has(walked.nodes[0])
  claim has_every_fold(bars, set, folds)

  spec side = SpecSet.of(walked.nodes)
  prove is_side(bars, set, -1, -1, side)

  prove every a: Int {
    every b: Int {
      if folds_at(bars, set, a, b) { has_fold(folds, a, b) }
    }
  } by {
    separated_nodes_fold(links, bars, set, a, b)
  }
}

// A search stays on one side of a fold, so it leaves out the nodes on another.
proof fn search_divides(search: Search, links: [List<Link>], bars: [Bar], set: Nodes, fold: Fold) {
  require are_links_within(links, bars, set),
    is_fold(bars, set, fold),
    stays_beyond(search, links, fold)
  claim divides(set, fold.a, fold.b, marked(search.is_visited))

  prove every side: Nodes {
    if is_side(bars, set, fold.a, fold.b, side) and divides(set, fold.a, fold.b, side) {
      divides(set, fold.a, fold.b, marked(search.is_visited))
    }
  } by {
    cuts_are_sides(links, bars, set, fold.a, fold.b)
    prove every at, visit in search.visits { side.has(visit.node) == side.has(fold.beyond) }
  }
}
