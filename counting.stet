// What rigidity means, in terms of counting bars. The claims are written in these terms, and none
// of this is compiled.

import ./bars { Bar, connects }

pub type Nodes = SpecSet<Int>

pub spec fn first_nodes(count: Size) -> Nodes {
  claim result.size() == count, every node: Int { result.has(node) == (0 <= node < count) }
  decreases count

  if count == 0 { SpecSet<Int>() } else { first_nodes(count - 1).with_key(count - 1) }
}

pub spec fn holds(set: Nodes, bar: Bar) -> Bool { set.has(bar.a) and set.has(bar.b) }

pub spec fn held(bars: [Bar], set: Nodes) -> Int { bars.count(bar => holds(set, bar)) }

// Whether no set of k nodes, for k of two or more, holds over 2k - 3 of these bars.
pub spec fn is_sparse(bars: [Bar]) -> Bool {
  every set: Nodes {
    if set.size() >= 2 { held(bars, set) <= 2 * set.size() - 3 }
  }
}

// By Laman's theorem, a set holds its shape exactly when it has all the sparse bars that it may.
pub spec fn is_rigid_set(bars: [Bar], set: Nodes) -> Bool {
  set.size() >= 2 and held(bars, set) == 2 * set.size() - 3
}

// Whether a set is rigid, and lies in no larger rigid set.
pub spec fn is_cluster(bars: [Bar], set: Nodes) -> Bool {
  is_rigid_set(bars, set) and every larger: Nodes {
    if is_rigid_set(bars, larger) and larger.has_all(set) { set.has_all(larger) }
  }
}

// Whether a list has the nodes of a cluster in ascending order, or just a node that has no bars.
pub spec fn lists_cluster(bars: [Bar], node_count: Int, nodes: [Int]) -> Bool {
  if nodes.size == 1 {
    0 <= nodes[0] < node_count and every bar in bars { bar.a != nodes[0] and bar.b != nodes[0] }
  } else {
    is_ascending(nodes) and is_cluster(bars, SpecSet.of(nodes))
  }
}

// Whether these are all the clusters, once each and in ascending order.
pub spec fn lists_every_cluster(bars: [Bar], node_count: Int, clusters: [List<Int>]) -> Bool {
  clusters.strictly_sorted((x, y) => x < y) and every nodes: List<Int> {
    clusters.has(nodes) == lists_cluster(bars, node_count, nodes)
  }
}

// Whether each bar is in one of the clusters.
pub spec fn holds_each(clusters: [List<Int>], bars: [Bar]) -> Bool {
  every bar in bars {
    any nodes in clusters { nodes.has(bar.a) and nodes.has(bar.b) }
  }
}

// The positions of the clusters that have a node.
pub spec fn positions_with(clusters: [List<Int>], node: Int) -> [Int] {
  last = clusters.last() else return []
  positions_with(clusters[..clusters.size - 1], node)
    + if last.has(node) { [clusters.size - 1] } else { [] }
}

pub spec fn is_ascending(nodes: [Int]) -> Bool { nodes.strictly_sorted((x, y) => x < y) }

// Whether a node can move while a rigid set stays still.
pub spec fn is_loose(bars: [Bar], set: Nodes, node: Int) -> Bool {
  every larger: Nodes {
    if is_rigid_set(bars, larger) and larger.has_all(set) { not larger.has(node) }
  }
}

// Whether no bar joins a set to the other nodes.
pub spec fn is_separate(bars: [Bar], set: Nodes) -> Bool {
  every bar in bars { set.has(bar.a) == set.has(bar.b) }
}

// Whether the nodes can't be split in two with no bar between the parts.
pub spec fn is_connected(bars: [Bar], node_count: Int) -> Bool {
  every set: Nodes {
    if is_separate(bars, set) {
      every node in 0..node_count { set.has(node) == set.has(0) }
    }
  }
}

// Whether the bars already fix the distance between the ends of another.
pub spec fn fixes(bars: [Bar], bar: Bar) -> Bool {
  any set: Nodes { is_rigid_set(bars, set) and holds(set, bar) }
}

// Taking bars in order, each is accepted unless those accepted before it already fix its length.
pub spec fn accepted_of(given: [Bar]) -> [Bar] {
  last = given.last() else return []
  earlier = accepted_of(given[..given.size - 1])
  if fixes(earlier, last) { earlier } else { earlier + [last] }
}

// The other bars, in order.
pub spec fn redundant_of(given: [Bar]) -> [Bar] {
  last = given.last() else return []
  earlier = given[..given.size - 1]
  redundant_of(earlier) + if fixes(accepted_of(earlier), last) { [last] } else { [] }
}

// Taking candidates in order, each is chosen unless the bars and those chosen before it already fix
// its length.
pub spec fn chosen_from(bars: [Bar], candidates: [Bar]) -> [Bar] {
  claim every bar in result { candidates.has(bar) }

  last = candidates.last() else return []
  earlier = chosen_from(bars, candidates[..candidates.size - 1])
  if fixes(bars + earlier, last) { earlier } else { earlier + [last] }
}

// Whether a set is rigid and has both ends of a bar, and lies inside every other such set.
pub spec fn is_overbraced_set(bars: [Bar], bar: Bar, set: Nodes) -> Bool {
  is_rigid_set(bars, set) and holds(set, bar) and every other: Nodes {
    if is_rigid_set(bars, other) and holds(other, bar) { other.has_all(set) }
  }
}

pub spec fn joins(bars: [Bar], a: Int, b: Int) -> Bool {
  any bar in bars { connects(bar, a, b) }
}

// Whether some node has one of these bars to each end of another bar.
pub spec fn has_common_neighbor(bars: [Bar], bar: Bar) -> Bool {
  any middle: Int { joins(bars, middle, bar.a) and joins(bars, middle, bar.b) }
}

// Whether a bar joins two different nodes of a framework.
pub spec fn fits(bar: Bar, node_count: Int) -> Bool {
  0 <= bar.a < node_count and 0 <= bar.b < node_count and bar.a != bar.b
}

// Whether these are all nodes of a framework.
pub spec fn are_nodes(nodes: [Int], node_count: Int) -> Bool {
  every node in nodes { 0 <= node < node_count }
}

// The bars that are left when every copy of one distance is lost.
pub spec fn without_distance(bars: [Bar], lost: Bar) -> [Bar] {
  bars.filter(bar => not connects(bar, lost.a, lost.b))
}

// Whether the other accepted bars fix all the spare ones, so that none of those can stand in for
// this one.
pub spec fn is_essential(accepted: [Bar], spare: [Bar], bar: Bar) -> Bool {
  every other in spare { fixes(without_distance(accepted, bar), other) }
}

// Whether a list is sparse, and has only distances that these bars have.
pub spec fn is_choice(chosen: [Bar], bars: [Bar]) -> Bool {
  is_sparse(chosen) and every bar in chosen { bar.a != bar.b and joins(bars, bar.a, bar.b) }
}

// Whether a choice of the bars fixes them all, as the accepted ones do.
pub spec fn is_basis(chosen: [Bar], bars: [Bar]) -> Bool {
  is_choice(chosen, bars) and every bar in bars { bar.a != bar.b and fixes(chosen, bar) }
}

pub spec fn marked(is_marked: [Bool]) -> Nodes {
  claim if is_marked.size <= Size.max_items() {
    every node: Int { result.has(node) == (is_marked.get(node) == true) }
  }

  first_nodes(min(is_marked.size, Size.max_items())).filter(node => is_marked.get(node) == true)
}

pub spec fn holds_all(set: Nodes, bars: [Bar]) -> Bool {
  every bar in bars { holds(set, bar) }
}

// Whether a set has only nodes of a framework.
pub spec fn is_within(set: Nodes, node_count: Int) -> Bool {
  every node: Int {
    if set.has(node) { 0 <= node < node_count }
  }
}
