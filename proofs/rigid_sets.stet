// Facts about rigid sets and clusters, which depend only on counting bars.

import ../bars { Bar }
import ../counting {
  Nodes, fixes, held, holds, holds_all, is_cluster, is_connected, is_overbraced_set, is_rigid_set,
  is_separate, is_sparse,
}
import ./lists_and_sets { has_two, strict_subset_is_smaller }

pub proof fn held_grows(bars: [Bar], inner: Nodes, outer: Nodes) {
  require outer.has_all(inner)
  claim held(bars, inner) <= held(bars, outer)
}

// Two rigid sets that share two nodes are rigid together, and so is what they share.
pub proof fn rigid_sets_merge(bars: [Bar], one: Nodes, other: Nodes) {
  require is_sparse(bars), is_rigid_set(bars, one), is_rigid_set(bars, other)
  require one.intersection(other).size() >= 2
  claim is_rigid_set(bars, one.union(other)), is_rigid_set(bars, one.intersection(other))

  prove held(bars, one) + held(bars, other)
    <= held(bars, one.union(other)) + held(bars, one.intersection(other))
}

pub proof fn cluster_swallows(bars: [Bar], cluster: Nodes, set: Nodes, bar: Bar) {
  require is_sparse(bars), is_cluster(bars, cluster), is_rigid_set(bars, set)
  require holds(cluster, bar), holds(set, bar), bar.a != bar.b
  claim cluster.has_all(set)

  has_two(cluster.intersection(set), bar.a, bar.b)
  rigid_sets_merge(bars, cluster, set)
}

pub proof fn rigid_set_is_in_cluster(bars: [Bar], set: Nodes) {
  require is_rigid_set(bars, set)
  claim any cluster: Nodes { is_cluster(bars, cluster) and cluster.has_all(set) }
  decreases bars.size - held(bars, set)

  prove every larger: Nodes {
    if is_rigid_set(bars, larger) and larger.has_all(set) and not set.has_all(larger) {
      any cluster: Nodes { is_cluster(bars, cluster) and cluster.has_all(set) }
    }
  } by {
    strict_subset_is_smaller(set, larger)
    rigid_set_is_in_cluster(bars, larger)
  }
}

// Nodes that no bar joins to a set can at least slide, so together they're two bars short of rigid.
pub proof fn separate_nodes_add_freedom(bars: [Bar], set: Nodes, larger: Nodes) {
  require is_sparse(bars), every bar in bars { bar.a != bar.b }
  require is_separate(bars, set), set.size() >= 2, larger.has_all(set)
  claim set.has_all(larger) or held(bars, larger) <= 2 * larger.size() - 5

  if not set.has_all(larger) {
    spec rest = larger.difference(set)
    strict_subset_is_smaller(set, larger)
    prove larger.intersection(set).has_all(set) and set.has_all(larger.intersection(set))
    prove held(bars, larger) <= held(bars, set) + held(bars, rest)
    if bars.first_where(each => holds(rest, each)) is some(bar) { has_two(rest, bar.a, bar.b) }
  }
}

// A rigid set is all in one piece, so a bar inside one joins no pieces.
pub proof fn fixed_bars_connect_nothing(bars: [Bar], fixed: [Bar], node_count: Int) {
  require is_sparse(bars), every bar in bars { bar.a != bar.b }
  require every bar in fixed { fixes(bars, bar) }
  claim if is_connected(bars + fixed, node_count) { is_connected(bars, node_count) }

  prove every set: Nodes {
    if is_separate(bars, set) { is_separate(bars + fixed, set) }
  } by {
    prove every rigid: Nodes {
      if is_rigid_set(bars, rigid) { set.has_all(rigid) or not rigid.has_any(set) }
    } by {
      rigid_set_is_one_piece(bars, rigid, set)
    }
  }
}

proof fn rigid_set_is_one_piece(bars: [Bar], rigid: Nodes, set: Nodes) {
  require is_sparse(bars), every bar in bars { bar.a != bar.b }
  require is_rigid_set(bars, rigid), is_separate(bars, set)
  claim set.has_all(rigid) or not rigid.has_any(set)

  spec inside = rigid.intersection(set)
  spec outside = rigid.difference(set)

  // No bar crosses between the parts, and two parts by themselves hold too few bars to be rigid.
  prove held(bars, rigid) <= held(bars, inside) + held(bars, outside)
  if bars.first_where(each => holds(inside, each)) is some(bar) { has_two(inside, bar.a, bar.b) }
  prove inside.size() == 0 or outside.size() == 0
}

pub spec fn ends(bar: Bar) -> Nodes { SpecSet<Int>().with_key(bar.a).with_key(bar.b) }

// A bar fixes its own length.
pub proof fn ends_are_rigid(bars: [Bar], bar: Bar) {
  require is_sparse(bars), bars.has(bar), bar.a != bar.b
  claim is_rigid_set(bars, ends(bar)), fixes(bars, bar)
}

// A further bar leaves each distance fixed, and fixes its own.
pub proof fn fixed_stays_fixed(bars: [Bar], added: Bar) {
  require is_sparse(bars + [added]), added.a != added.b
  claim every bar: Bar {
    if fixes(bars, bar) { fixes(bars + [added], bar) }
  }

  claim fixes(bars + [added], added)

  ends_are_rigid(bars + [added], added)
}

// A rigid set has no room for later bars, so they can't make a smaller one inside it.
pub proof fn overbraced_set_stays(bars: [Bar], later: [Bar], bar: Bar, set: Nodes) {
  require is_sparse(bars + later), is_overbraced_set(bars, bar, set), bar.a != bar.b
  claim is_overbraced_set(bars + later, bar, set)

  prove every other: Nodes {
    if is_rigid_set(bars + later, other) and holds(other, bar) { other.has_all(set) }
  } by {
    // What the two sets share is rigid, and was so before the later bars came.
    spec shared = set.intersection(other)
    has_two(shared, bar.a, bar.b)
    rigid_sets_merge(bars + later, set, other)
    held_grows(later, shared, set)
  }
}

// Only a set of two or more nodes can hold a bar.
pub proof fn held_is_limited(bars: [Bar], set: Nodes) {
  require is_sparse(bars), every bar in bars { bar.a != bar.b }
  claim held(bars, set) <= max(2 * set.size() - 3, 0)
}

pub proof fn new_node_has_room(bars: [Bar], first: Bar, second: Bar) {
  spec added = [first, second]
  spec node = first.a

  require is_sparse(bars), second.a == node, first.b != second.b, first.b != node, second.b != node
  require every bar in bars { bar.a != bar.b and bar.a != node and bar.b != node }

  claim is_sparse(bars + added)

  prove every set: Nodes {
    if set.size() >= 2 { held(bars + added, set) <= 2 * set.size() - 3 }
  } by {
    prove held(bars, set) == held(bars, set.without(node))
    held_is_limited(bars, set.without(node))
    if set.has(first.b) and set.has(second.b) { has_two(set.without(node), first.b, second.b) }
  }
}

// A rigid set has a bar at each of its nodes.
pub proof fn lone_node_is_in_no_rigid_set(bars: [Bar], set: Nodes, node: Int) {
  require is_sparse(bars), every bar in bars { bar.a != bar.b and bar.a != node and bar.b != node }
  require set.has(node)
  claim not is_rigid_set(bars, set)

  prove held(bars, set) == held(bars, set.without(node))

  if bars.first_where(each => holds(set, each)) is some(bar) {
    has_two(set.without(node), bar.a, bar.b)
  }
}

pub proof fn rigid_set_is_inside(bars: [Bar], outer: Nodes, set: Nodes) {
  require is_sparse(bars),
    every bar in bars { bar.a != bar.b },
    holds_all(outer, bars),
    is_rigid_set(bars, set)
  claim outer.has_all(set)

  prove every node: Int {
    if set.has(node) and not outer.has(node) { false }
  } by {
    lone_node_is_in_no_rigid_set(bars, set, node)
  }
}
