// Why it doesn't matter which of the bars were accepted, and which were left as redundant.

import ../bars { Bar }
import ../counting {
  Nodes, first_nodes, fits, fixes, held, holds, is_cluster, is_rigid_set, is_sparse, lists_cluster,
}
import ./lists_and_sets { has_two }
import ./rigid_sets {
  cluster_swallows, held_grows, lone_node_is_in_no_rigid_set, rigid_set_is_in_cluster,
}

// Whether both lists are sparse, and the first fixes every distance that's a bar of the second.
pub spec fn replaces(ours: [Bar], theirs: [Bar]) -> Bool {
  is_sparse(ours)
    and is_sparse(theirs)
    and (every bar in ours { bar.a != bar.b })
    and every bar in theirs { bar.a != bar.b and fixes(ours, bar) }
}

spec fn outside(bars: [Bar], cluster: Nodes) -> [Bar] {
  bars.filter(bar => not holds(cluster, bar))
}

// The freedom that a set has left, counting sliding and turning.
spec fn slack(bars: [Bar], set: Nodes) -> Int { 2 * set.size() - held(bars, set) }

spec fn has_stiffer_cover(ours: [Bar], theirs: [Bar], set: Nodes) -> Bool {
  any cover: Nodes {
    cover.has_all(set) and slack(ours, cover) <= slack(theirs, set)
  }
}

proof fn held_splits(bars: [Bar], cluster: Nodes, set: Nodes) {
  claim held(bars, set) == held(outside(bars, cluster), set) + held(bars, cluster.intersection(set))
}

proof fn outside_is_sparse(bars: [Bar], cluster: Nodes) {
  require is_sparse(bars)
  claim is_sparse(outside(bars, cluster))
}

// No distance outside a cluster depends on the bars inside it.
proof fn fixed_without_cluster(bars: [Bar], cluster: Nodes, bar: Bar) {
  require is_sparse(bars), every each in bars { each.a != each.b }
  require is_cluster(bars, cluster), fixes(bars, bar), not holds(cluster, bar)
  claim fixes(outside(bars, cluster), bar)

  prove every set: Nodes {
    if is_rigid_set(bars, set) and holds(set, bar) { is_rigid_set(outside(bars, cluster), set) }
  } by {
    if bars.first_where(each => holds(cluster.intersection(set), each)) is some(shared) {
      cluster_swallows(bars, cluster, set, shared)
    }
  }
}

proof fn still_replaces(ours: [Bar], theirs: [Bar], cluster: Nodes) {
  require replaces(ours, theirs), is_cluster(ours, cluster)
  claim replaces(outside(ours, cluster), outside(theirs, cluster))

  outside_is_sparse(ours, cluster)
  prove every bar in outside(theirs, cluster) { fixes(outside(ours, cluster), bar) } by {
    fixed_without_cluster(ours, cluster, bar)
  }
}

// Putting a cluster back adds at least as much to our cover as it does to their set.
proof fn cluster_joins_cover(ours: [Bar], theirs: [Bar], set: Nodes, cluster: Nodes, cover: Nodes) {
  require is_sparse(theirs), is_rigid_set(ours, cluster), cluster.intersection(set).size() >= 2
  require cover.has_all(set),
    slack(outside(ours, cluster), cover) <= slack(outside(theirs, cluster), set)
  claim has_stiffer_cover(ours, theirs, set)

  spec joined = cover.union(cluster)
  held_splits(theirs, cluster, set)
  held_splits(ours, cluster, joined)
  held_grows(outside(ours, cluster), cover, joined)
  held_grows(ours, cluster, cluster.intersection(joined))
  prove cover.intersection(cluster).has_all(cluster.intersection(set))
}

// However stiff their bars make a set, ours make it or some larger set as stiff. The proof takes
// away one of our clusters at a time.
proof fn stiffer_cover(ours: [Bar], theirs: [Bar], set: Nodes) {
  require replaces(ours, theirs)
  claim has_stiffer_cover(ours, theirs, set)
  decreases theirs.size

  if theirs.first_where(each => holds(set, each)) is some(bar) {
    prove every rigid: Nodes {
      if is_rigid_set(ours, rigid) and holds(rigid, bar) {
        any cluster: Nodes { is_cluster(ours, cluster) and holds(cluster, bar) }
      }
    } by {
      rigid_set_is_in_cluster(ours, rigid)
    }

    prove every cluster: Nodes {
      if is_cluster(ours, cluster) and holds(cluster, bar) { has_stiffer_cover(ours, theirs, set) }
    } by {
      still_replaces(ours, theirs, cluster)
      stiffer_cover(outside(ours, cluster), outside(theirs, cluster), set)
      has_two(cluster.intersection(set), bar.a, bar.b)
      prove every cover: Nodes {
        if cover.has_all(set)
            and slack(outside(ours, cluster), cover) <= slack(outside(theirs, cluster), set) {
          has_stiffer_cover(ours, theirs, set)
        }
      } by {
        cluster_joins_cover(ours, theirs, set, cluster, cover)
      }
    }
  }
}

pub proof fn replacement_is_no_smaller(ours: [Bar], theirs: [Bar], node_count: Size) {
  require replaces(ours, theirs), every bar in theirs { fits(bar, node_count) }
  claim ours.size >= theirs.size

  spec all = first_nodes(node_count)
  prove held(theirs, all) == theirs.size
  stiffer_cover(ours, theirs, all)
}

pub proof fn rigid_set_has_rigid_cover(ours: [Bar], theirs: [Bar], set: Nodes) {
  require replaces(ours, theirs), is_rigid_set(theirs, set)
  claim any cover: Nodes { is_rigid_set(ours, cover) and cover.has_all(set) }

  stiffer_cover(ours, theirs, set)
}

// Each of our clusters lies in a rigid set of theirs, and that in one of ours, so they're all
// equal.
proof fn clusters_agree(ours: [Bar], theirs: [Bar], cluster: Nodes) {
  require replaces(ours, theirs), replaces(theirs, ours), is_cluster(ours, cluster)
  claim is_cluster(theirs, cluster)

  prove every larger: Nodes {
    if is_rigid_set(theirs, larger) and larger.has_all(cluster) {
      cluster.has_all(larger) and is_rigid_set(theirs, cluster)
    }
  } by {
    rigid_set_has_rigid_cover(ours, theirs, larger)
  }

  rigid_set_has_rigid_cover(theirs, ours, cluster)
}

pub proof fn lists_agree(ours: [Bar], theirs: [Bar], node_count: Int, nodes: [Int]) {
  require replaces(ours, theirs), replaces(theirs, ours), lists_cluster(ours, node_count, nodes)
  claim lists_cluster(theirs, node_count, nodes)

  if nodes.size == 1 {
    prove every set: Nodes {
      if set.has(nodes[0]) { not is_rigid_set(ours, set) }
    } by {
      lone_node_is_in_no_rigid_set(ours, set, nodes[0])
    }
  } else {
    clusters_agree(ours, theirs, SpecSet.of(nodes))
  }
}
