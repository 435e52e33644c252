// Facts about locked sets, which don't depend on how they're found.

import ../bars { Bar }
import ../counting {
  Nodes, are_nodes, holds, holds_all, holds_each, is_basis, is_cluster, is_rigid_set, is_sparse,
  joins, lists_cluster, without_distance,
}
import ../uniqueness {
  Choice, braces, covering, covers_locked_sets, divides, is_essential_distance, is_locked, is_side,
  lists_locked_set, snaps_at,
}
import ./braced {
  braced_set_has_cover, cover_avoids_essential, keeps_distances, locked_set_is_braced, stays_braced,
}
import ./exchange { lone_node_is_in_no_rigid_set }
import ./lists_and_sets { covered_once, same_set_same_list }
import ./rigid_sets { cluster_swallows, rigid_sets_merge }

// Whether a set is locked depends only on the distances in it, and more of them do no harm.
pub proof fn stays_locked(bars: [Bar], set: Nodes, others: [Bar], same: Nodes) {
  require is_locked(bars, set),
    keeps_distances(bars, others, set),
    set.has_all(same),
    same.has_all(set)
  claim is_locked(others, same)

  if set.size() > 3 {
    prove every lost: Bar { not snaps_at(others, same, lost) } by {
      stays_braced(without_distance(bars, lost), set, without_distance(others, lost), same)
    }

    prove every a: Int {
      every b: Int {
        every side: Nodes {
          if is_side(others, same, a, b, side) { not divides(same, a, b, side) }
        }
      }
    }
  }
}

pub proof fn rigid_set_is_inside(bars: [Bar], outer: Nodes, set: Nodes) {
  require is_sparse(bars),
    every bar in bars { bar.a != bar.b },
    holds_all(outer, bars),
    is_rigid_set(bars, set)
  claim outer.has_all(set)

  prove every node: Int {
    if set.has(node) and not outer.has(node) { false }
  } by {
    lone_node_is_in_no_rigid_set(bars, set, node)
  }
}

pub proof fn locked_set_is_inside(bars: [Bar], outer: Nodes, set: Nodes) {
  require holds_all(outer, bars), is_locked(bars, set), set.size() >= 2
  claim outer.has_all(set)

  locked_set_is_braced(bars, set)
  prove every choice: Choice {
    if braces(choice.bars, bars, set) { outer.has_all(set) }
  } by {
    rigid_set_is_inside(choice.bars, outer, set)
  }
}

pub spec fn is_cover_without(basis: [Bar], lost: [Bar], set: Nodes, cover: Nodes) -> Bool {
  is_rigid_set(basis, cover) and cover.has_all(set) and every bar in lost { not holds(cover, bar) }
}

// Each essential distance is avoided by a rigid set around this one, and what those share is rigid.
pub proof fn cover_avoids_all_essential(basis: [Bar], bars: [Bar], set: Nodes, lost: [Bar]) {
  require is_basis(basis, bars), is_locked(bars, set), set.size() >= 4
  require every bar in lost { basis.has(bar) and is_essential_distance(basis, bars, bar) }
  claim any cover: Nodes { is_cover_without(basis, lost, set, cover) }
  decreases lost.size

  if lost.last() is some(last) {
    spec earlier = lost[..lost.size - 1]
    cover_avoids_all_essential(basis, bars, set, earlier)
    cover_avoids_essential(basis, bars, set, last)
    prove every one: Nodes {
      every other: Nodes {
        if is_cover_without(basis, earlier, set, one)
            and is_rigid_set(basis, other)
            and other.has_all(set)
            and not holds(other, last) {
          is_cover_without(basis, lost, set, one.intersection(other))
        }
      }
    } by {
      prove one.intersection(other).has_all(set)
      rigid_sets_merge(basis, one, other)
    }
  } else {
    braced_set_has_cover(basis, bars, set)
  }
}

pub spec fn are_clusters(bars: [Bar], node_count: Size, clusters: [List<Int>]) -> Bool {
  clusters.strictly_sorted((x, y) => x < y) and every nodes in clusters {
    are_nodes(nodes, node_count) and lists_cluster(bars, node_count, nodes)
  }
}

pub proof fn rigid_set_is_in_listed_cluster(
  bars: [Bar],
  node_count: Size,
  clusters: [List<Int>],
  set: Nodes,
  inner: Nodes,
) {
  require is_sparse(bars), every bar in bars { bar.a != bar.b }, is_rigid_set(bars, set)
  require are_clusters(bars, node_count, clusters), holds_each(clusters, bars)
  require set.has_all(inner)
  claim covering(clusters, inner) >= 1

  if bars.first_where(each => holds(set, each)) is some(bar)
      and clusters.first_where(each => holds(SpecSet.of(each), bar)) is some(nodes) {
    cluster_swallows(bars, SpecSet.of(nodes), set, bar)
  }
}

pub proof fn clusters_cover_once(bars: [Bar], node_count: Size, clusters: [List<Int>], set: Nodes) {
  require is_sparse(bars), are_clusters(bars, node_count, clusters), set.size() >= 2
  claim covering(clusters, set) <= 1

  prove every j in 0..clusters.size {
    every i in 0..j {
      if SpecSet.of(clusters[i]).has_all(set) and SpecSet.of(clusters[j]).has_all(set) { false }
    }
  } by {
    spec one = SpecSet.of(clusters[i])
    spec other = SpecSet.of(clusters[j])
    prove is_cluster(bars, one) and is_cluster(bars, other)
    prove one.intersection(other).has_all(set)
    rigid_sets_merge(bars, one, other)
    same_set_same_list(clusters[i], clusters[j])
  }

  covered_once(clusters, set)
}

pub proof fn one_cluster_covers(
  basis: [Bar],
  bars: [Bar],
  node_count: Size,
  clusters: [List<Int>],
  set: Nodes,
) {
  require is_basis(basis, bars), is_locked(bars, set), set.size() >= 2
  require are_clusters(basis, node_count, clusters), holds_each(clusters, basis)
  claim covering(clusters, set) == 1

  locked_set_is_braced(bars, set)
  braced_set_has_cover(basis, bars, set)
  clusters_cover_once(basis, node_count, clusters, set)
  prove every cover: Nodes {
    if is_rigid_set(basis, cover) and cover.has_all(set) { covering(clusters, set) >= 1 }
  } by {
    rigid_set_is_in_listed_cluster(basis, node_count, clusters, cover, set)
  }
}

// Each of our sets lies in one of theirs, which our bars lock too, so it can be no larger.
pub proof fn locked_sets_agree(bars: [Bar], others: [Bar], ours: [List<Int>], theirs: [List<Int>]) {
  require every bar in bars { joins(others, bar.a, bar.b) }
  require every bar in others { joins(bars, bar.a, bar.b) }
  require every nodes in ours { lists_locked_set(bars, nodes) }
  require every nodes in theirs { lists_locked_set(others, nodes) }
  require covers_locked_sets(others, theirs)
  claim every nodes in ours { theirs.has(nodes) } by {
    spec set = SpecSet.of(nodes)
    prove covering(theirs, set) == 1
    if theirs.first_where(each => SpecSet.of(each).has_all(set)) is some(same) {
      stays_locked(others, SpecSet.of(same), bars, SpecSet.of(same))
      same_set_same_list(nodes, same)
    }
  }
}
