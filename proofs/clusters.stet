// Why growing a rigid set finds its whole cluster.

part of clusters

// Whether marks have only been added, and only for bars that the set holds.
spec fn only_marks_inside(bars: [Bar], set: Nodes, before: [Bool], after: [Bool]) -> Bool {
  before.size == bars.size and after.size == bars.size and every index, bar in bars {
    after[index] == before[index] or (after[index] and holds(set, bar))
  }
}

// Whether each link leads either into the set, and is marked, or out of the seed's cluster.
spec fn are_settled(
  bars: [Bar],
  seed: Nodes,
  is_placed: [Bool],
  set: Nodes,
  links: [Link],
) -> Bool {
  every link in links {
    (set.has(link.neighbor) and is_placed.get(link.bar) == true)
      or is_loose(bars, seed, link.neighbor)
  }
}

proof fn loose_from_seed(bars: [Bar], seed: Nodes, set: Nodes, node: Int) {
  require is_sparse(bars), is_rigid_set(bars, set), set.has_all(seed), seed.size() >= 2
  claim if is_loose(bars, set, node) { is_loose(bars, seed, node) }

  prove every other: Nodes {
    if is_rigid_set(bars, other) and other.has_all(seed) {
      is_rigid_set(bars, other.union(set)) and other.union(set).has_all(set)
    }
  } by {
    prove other.intersection(set).has_all(seed)
    rigid_sets_merge(bars, other, set)
  }
}

// If a set's only bars to the rest of a larger one are at a single node, the rest can swing there.
proof fn one_node_is_no_brace(bars: [Bar], set: Nodes, larger: Nodes, pivot: Int) {
  require is_sparse(bars), is_rigid_set(bars, set), is_rigid_set(bars, larger)
  require larger.has_all(set), set.has(pivot)
  require every bar in bars {
    if holds(larger, bar) and (set.without(pivot).has(bar.a) or set.without(pivot).has(bar.b)) {
      holds(set, bar)
    }
  }

  claim set.has_all(larger)

  spec rest = larger.difference(set.without(pivot))
  prove larger.intersection(set.without(pivot)).has_all(set.without(pivot))
  prove set.without(pivot).has_all(larger.intersection(set.without(pivot)))

  // The two parts share only the pivot, so together they're a bar short of rigid.
  prove rest.size() == larger.size() - set.size() + 1
  prove held(bars, larger) <= held(bars, set) + held(bars, rest)
  if not set.has_all(larger) { strict_subset_is_smaller(set, larger) }
}

proof fn settled_set_is_cluster(
  bars: [Bar],
  seed: Nodes,
  is_placed: [Bool],
  set: Nodes,
  links: [List<Link>],
  skipped: Int,
) {
  require is_sparse(bars), is_rigid_set(bars, set), set.has_all(seed), set.has(skipped)
  require are_links_of(links, bars),
    has_links_for(links, bars),
    every bar in bars { bar.a != bar.b }
  require every node, own in links {
    if set.has(node) and node != skipped { are_settled(bars, seed, is_placed, set, own) }
  }

  claim is_cluster(bars, set)
  claim every index, bar in bars {
    if holds(set, bar) { is_placed.get(index) == true }
  }

  prove every larger: Nodes {
    if is_rigid_set(bars, larger) and larger.has_all(set) { set.has_all(larger) }
  } by {
    one_node_is_no_brace(bars, set, larger, skipped)
  }
}

// Each cluster holds a bar, and no bar is in two clusters, so clusters that hold every bar are all.
proof fn placed_bars_cover_clusters(bars: [Bar], node_count: Size, clusters: [List<Int>]) {
  require is_sparse(bars), every bar in bars { bar.a != bar.b }
  require every nodes in clusters {
    every node in nodes { 0 <= node < node_count }
  }

  require every nodes in clusters { nodes.size >= 2 and lists_cluster(bars, node_count, nodes) }
  require every bar in bars {
    any nodes in clusters { holds(SpecSet.of(nodes), bar) }
  }

  claim every nodes: List<Int> {
    if nodes.size != 1 and lists_cluster(bars, node_count, nodes) { clusters.has(nodes) }
  } by {
    if bars.first_where(each => holds(SpecSet.of(nodes), each)) is some(bar)
        and clusters.first_where(each => holds(SpecSet.of(each), bar)) is some(listed) {
      cluster_swallows(bars, SpecSet.of(nodes), SpecSet.of(listed), bar)
      same_set_same_list(nodes, listed)
    }
  }
}
