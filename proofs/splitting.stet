// Why splitting keeps each locked set whole, and in just one piece.

part of splitting

// Whether these are the bars of a basis that aren't among the lost.
spec fn are_kept(kept: [Bar], basis: [Bar], lost: [Bar]) -> Bool {
  kept == basis.filter(bar => not joins(lost, bar.a, bar.b))
}

proof fn locked_set_is_in_cluster(basis: [Bar], bars: [Bar], lost: [Bar], kept: [Bar], set: Nodes) {
  require is_basis(basis, bars), is_locked(bars, set), set.size() >= 4, are_kept(kept, basis, lost)
  require every bar in lost { basis.has(bar) and is_essential_distance(basis, bars, bar) }
  claim any cover: Nodes { is_rigid_set(kept, cover) and cover.has_all(set) }

  cover_avoids_all_essential(basis, bars, set, lost)
  prove every cover: Nodes {
    if is_cover_without(basis, lost, set, cover) { is_rigid_set(kept, cover) }
  }
}

spec fn has_rigid_covers(kept: [Bar], bars: [Bar]) -> Bool {
  every set: Nodes {
    if set.size() >= 4 and is_locked(bars, set) {
      any cover: Nodes { is_rigid_set(kept, cover) and cover.has_all(set) }
    }
  }
}

proof fn order_changes_no_essential(basis: [Bar], ours: [Bar], theirs: [Bar]) {
  require is_basis(basis, ours), is_permutation(ours, theirs)
  claim is_basis(basis, theirs)
  claim every bar in basis {
    is_essential_distance(basis, ours, bar) == is_essential_distance(basis, theirs, bar)
  }

  prove (every bar in ours { theirs.has(bar) }) and every bar in theirs { ours.has(bar) }
}

proof fn kept_bars_suffice(basis: [Bar], bars: [Bar], lost: [Bar], kept: [Bar], whole: Nodes) {
  require is_basis(basis, bars), holds_all(whole, bars), are_kept(kept, basis, lost)
  require lost == basis.filter(bar => is_essential_distance(basis, bars, bar))
  claim is_choice(kept, bars), holds_all(whole, kept), has_rigid_covers(kept, bars)
  claim if is_rigid_set(kept, whole) { never_snaps(bars, whole) }

  prove every set: Nodes {
    if set.size() >= 4 and is_locked(bars, set) {
      any cover: Nodes { is_rigid_set(kept, cover) and cover.has_all(set) }
    }
  } by {
    locked_set_is_in_cluster(basis, bars, lost, kept, set)
  }

  prove holds_all(whole, basis) and is_sparse(kept)

  if is_rigid_set(kept, whole) { snaps_at_essential(basis, bars, whole) }
}

proof fn clusters_refine(
  bars: [Bar],
  kept: [Bar],
  node_count: Size,
  nodes: [Int],
  clusters: [List<Int>],
) {
  require is_sparse(kept), every bar in kept { bar.a != bar.b }, holds_all(SpecSet.of(nodes), kept)
  require are_clusters(kept, node_count, clusters), holds_each(clusters, kept)
  require are_nodes(nodes, node_count)
  require has_rigid_covers(kept, bars), kept.size < 2 * nodes.size - 3
  claim refines(bars, [nodes], clusters)
  claim every each in clusters {
    if each.size >= 2 { is_ascending(each) and each.size < nodes.size }
  }

  prove every each in clusters {
    if each.size >= 2 {
      is_ascending(each) and each.size < nodes.size and SpecSet.of(nodes).has_all(SpecSet.of(each))
    }
  } by {
    rigid_set_is_inside(kept, SpecSet.of(nodes), SpecSet.of(each))
  }

  prove every set: Nodes {
    if set.size() >= 3 { covering(clusters, set) <= covering([nodes], set) }
  } by {
    clusters_cover_once(kept, node_count, clusters, set)
    prove every each in clusters {
      if SpecSet.of(each).has_all(set) { each.size >= 2 }
    }
  }

  prove every set: Nodes {
    every cover: Nodes {
      if is_rigid_set(kept, cover) and cover.has_all(set) { covering(clusters, set) >= 1 }
    }
  } by {
    rigid_set_is_in_listed_cluster(kept, node_count, clusters, cover, set)
  }
}

proof fn halves_refine(
  bars: [Bar],
  whole: Nodes,
  fold: Fold,
  side: Nodes,
  nodes: [Int],
  near: [Int],
  far: [Int],
) {
  require is_side(bars, whole, fold.a, fold.b, side),
    holds_all(whole, bars),
    not side.has(fold.a),
    not side.has(fold.b)
  require every node: Int { near.has(node) == (nodes.has(node) and not side.has(node)) }
  require every node: Int {
    far.has(node) == (nodes.has(node) and (side.has(node) or node == fold.a or node == fold.b))
  }

  claim refines(bars, [nodes], [near, far])

  prove every set: Nodes {
    if set.size() >= 4 and is_locked(bars, set) and covers(nodes, set) {
      covers(near, set) or covers(far, set)
    }
  } by {
    prove is_side(bars, set, fold.a, fold.b, side) and not folds_at(bars, set, fold.a, fold.b)
  }
}
