// Why a rigid set is in just one of the listed clusters.

import ../bars { Bar }
import ../counting {
  Nodes, are_nodes, holds, holds_each, is_cluster, is_rigid_set, is_sparse, lists_cluster,
}
import ../uniqueness { covering }
import ./lists_and_sets { covered_once, same_set_same_list }
import ./rigid_sets { cluster_swallows, rigid_sets_merge }

pub spec fn are_clusters(bars: [Bar], node_count: Size, clusters: [List<Int>]) -> Bool {
  clusters.strictly_sorted((x, y) => x < y) and every nodes in clusters {
    are_nodes(nodes, node_count) and lists_cluster(bars, node_count, nodes)
  }
}

pub proof fn rigid_set_is_in_listed_cluster(
  bars: [Bar],
  node_count: Size,
  clusters: [List<Int>],
  set: Nodes,
  inner: Nodes,
) {
  require is_sparse(bars), every bar in bars { bar.a != bar.b }, is_rigid_set(bars, set)
  require are_clusters(bars, node_count, clusters), holds_each(clusters, bars)
  require set.has_all(inner)
  claim covering(clusters, inner) >= 1

  if bars.first_where(each => holds(set, each)) is some(bar)
      and clusters.first_where(each => holds(SpecSet.of(each), bar)) is some(nodes) {
    cluster_swallows(bars, SpecSet.of(nodes), set, bar)
  }
}

pub proof fn clusters_cover_once(bars: [Bar], node_count: Size, clusters: [List<Int>], set: Nodes) {
  require is_sparse(bars), are_clusters(bars, node_count, clusters), set.size() >= 2
  claim covering(clusters, set) <= 1

  prove every j in 0..clusters.size {
    every i in 0..j {
      if SpecSet.of(clusters[i]).has_all(set) and SpecSet.of(clusters[j]).has_all(set) { false }
    }
  } by {
    spec one = SpecSet.of(clusters[i])
    spec other = SpecSet.of(clusters[j])
    prove is_cluster(bars, one) and is_cluster(bars, other)
    prove one.intersection(other).has_all(set)
    rigid_sets_merge(bars, one, other)
    same_set_same_list(clusters[i], clusters[j])
  }

  covered_once(clusters, set)
}
