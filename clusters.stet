// Splits a framework into its rigid clusters, and finds the hinges between them.

import ./bars { Link, links_by_node }
import ./counting { is_sparse }
import ./pebbles { Game }

// A node that several clusters share, and their positions in the list of clusters.
pub data Hinge { node: Int, clusters: List<Int> }

// Returns the clusters. They're sorted, so that the list doesn't show what order the bars came in.
pub fn find_clusters(take game: Game) -> List<List<Int>> {
  proved require is_sparse(game.accepted)

  bars = copy game.accepted
  links = links_by_node(game.node_count(), bars)
  var clusters = List<List<Int>>(), is_placed = List.filled(bars.size, false)
  for index, bar in bars {
    if is_placed[index] { continue }
    game.reach_ends(bar.a, bar.b)
    grow_cluster(edit game, links, edit is_placed)
    clusters.push(game.reached_nodes())
  }

  for node, own_links in links {
    if own_links.is_empty() { clusters.push([node]) }
  }

  clusters.sort()
  clusters
}

// Grows the rigid set that the game has reached into a whole cluster, and marks its bars as placed.
//
// No single node cuts a cluster in two, so we can skip the neighbors of one member and still find
// all the rest. We skip the busiest, or a hinge would be searched once for each of its clusters.
fn grow_cluster(edit game: Game, links: [List<Link>], edit is_placed: [Bool]) {
  proved require game.has_rigid_set()
  claim game.has_rigid_set(), game.follows(old game), game.accepted == old game.accepted

  var skipped = game.reached_node(0), at = 1
  while at < game.reached_count() {
    invariant game.has_rigid_set(), game.follows(old game), game.accepted == old game.accepted

    var node = game.reached_node(at)
    if links[node].size > links[skipped].size { swap(edit node, edit skipped) }
    for link in links[node] {
      invariant game.has_rigid_set(), game.follows(old game), game.accepted == old game.accepted

      if game.absorb(link.neighbor) { is_placed[link.bar] = true }
    }

    at += 1
  }
}

// Returns the nodes that are in more than one of the clusters, in ascending order.
pub fn find_hinges(node_count: Size, clusters: [List<Int>]) -> List<Hinge> {
  var hinges = List.filled_by(node_count, node => Hinge { node, clusters: [] })
  for index, cluster in clusters {
    for node in cluster { hinges[node].clusters.push(index) }
  }

  hinges.retain(hinge => hinge.clusters.size >= 2)
  hinges
}
