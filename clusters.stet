// Splits a framework into its rigid clusters, and finds the hinges between them.

part proofs/clusters

import ./bars { Bar, Link, are_links_of, has_links_for, links_by_node }
import ./counting {
  Nodes, held, holds, holds_each, is_ascending, is_cluster, is_loose, is_rigid_set, is_sparse,
  lists_cluster, lists_every_cluster, positions_with,
}
import ./nodes { sort_distinct }
import ./pebbles { Game }
import ./proofs/lists_and_sets { same_set_same_list, strict_subset_is_smaller }
import ./proofs/rigid_sets { cluster_swallows, rigid_sets_merge }

// A node that several clusters share, and their positions in the list of clusters.
pub data Hinge { node: Int, clusters: List<Int> }

// Returns the clusters. They're sorted, so that the list doesn't show what order the bars came in.
internal fn find_clusters(take game: Game) -> List<List<Int>> {
  proved require is_sparse(game.accepted)
  claim lists_every_cluster(old game.accepted, (old game).node_count(), result)
  claim holds_each(result, old game.accepted)
  claim every nodes in result {
    every node in nodes { 0 <= node < (old game).node_count() }
  }

  bars = copy game.accepted
  links = links_by_node(game.node_count(), bars)

  // Each bar is in exactly one cluster, so each that isn't placed yet starts a new one.
  var clusters = List<List<Int>>(), is_placed = List.filled(bars.size, false)
  for index, bar in bars {
    invariant every nodes in clusters { nodes.size >= 2 and lists_cluster(bars, links.size, nodes) }

    // No cluster is listed twice.
    invariant clusters.all_distinct(nodes => nodes)

    // None has a node that's missing.
    invariant every nodes in clusters {
      every node in nodes { 0 <= node < links.size }
    }

    invariant every i, each in bars {
      is_placed[i] == any nodes in clusters { holds(SpecSet.of(nodes), each) }
    }

    // So by the end, every bar is in a listed cluster.
    invariant every i in 0..index { is_placed[i] }

    if is_placed[index] { continue }
    game.reach_ends(bar.a, bar.b)
    grow_cluster(edit game, links, edit is_placed)
    clusters.push(game.reached_nodes())
  }

  proof placed_bars_cover_clusters(bars, links.size, clusters)

  // A node without bars is a cluster of its own.
  for node, own_links in links {
    invariant every nodes in clusters {
      lists_cluster(bars, links.size, nodes) and (nodes.size >= 2 or nodes[0] < node)
    }

    // Only the lone nodes from here on are still to be listed.
    invariant every nodes: List<Int> {
      if lists_cluster(bars, links.size, nodes) and (nodes.size != 1 or nodes[0] < node) {
        clusters.has(nodes)
      }
    }

    if own_links.is_empty() { clusters.push([node]) }
  }

  sort_distinct(edit clusters)
  clusters
}

// Grows the rigid set that the game has reached into a whole cluster, and marks its bars as placed.
//
// No single node cuts a cluster in two, so we can skip the neighbors of one member and still find
// all the rest. We skip the busiest, or a hinge would be searched once for each of its clusters.
fn grow_cluster(edit game: Game, links: [List<Link>], edit is_placed: [Bool]) {
  spec bars = old game.accepted
  spec seed = (old game).reached()

  proved require game.has_rigid_set(), is_placed.size == bars.size
  proved require links.size == game.node_count(),
    are_links_of(links, bars),
    has_links_for(links, bars)
  claim game.follows(old game), game.accepted == bars, is_cluster(bars, game.reached())
  claim every index, bar in bars {
    is_placed[index] == ((old is_placed)[index] or holds(game.reached(), bar))
  }

  var skipped = game.reached_node(0), at = 1
  while at < game.reached_count() {
    invariant game.has_rigid_set(), game.follows(old game), game.accepted == bars
    invariant game.reached().has(skipped), at <= game.reached_count()
    invariant every done in 0..at {
      game.member(done) == skipped
        or are_settled(bars, seed, is_placed, game.reached(), links[game.member(done)])
    }

    decreases links.size - at

    var node = game.reached_node(at)
    if links[node].size > links[skipped].size { swap(edit node, edit skipped) }
    spec before = game
    spec placed_before = is_placed
    for i, link in links[node] {
      invariant game.has_rigid_set(), game.follows(before), game.accepted == bars
      invariant only_marks_inside(bars, game.reached(), placed_before, is_placed)
      invariant are_settled(bars, seed, is_placed, game.reached(), links[node][..i])

      if game.absorb(link.neighbor) { is_placed[link.bar] = true }
      proof loose_from_seed(bars, seed, game.reached(), link.neighbor)
    }

    at += 1
  }

  prove every node in game.reached().keys() {
    any done in 0..at { game.member(done) == node }
  }

  proof settled_set_is_cluster(bars, seed, is_placed, game.reached(), links, skipped)
}

pub spec fn lists_every_hinge(clusters: [List<Int>], node_count: Int, hinges: [Hinge]) -> Bool {
  hinges.strictly_sorted((x, y) => x.node < y.node)
    and (every hinge in hinges {
      hinge.clusters.size >= 2 and hinge.clusters == positions_with(clusters, hinge.node)
    })
    and every node in 0..node_count {
      if positions_with(clusters, node).size >= 2 {
        any hinge in hinges { hinge.node == node }
      }
    }
}

// Returns the nodes that are in more than one of the clusters, in ascending order.
internal fn find_hinges(node_count: Size, clusters: [List<Int>]) -> List<Hinge> {
  proved require every cluster in clusters {
    is_ascending(cluster) and every node in cluster { 0 <= node < node_count }
  }

  claim lists_every_hinge(clusters, node_count, result)

  var hinges = List.filled_by(node_count, node => Hinge { node, clusters: [] })
  for index, cluster in clusters {
    invariant hinges.size == node_count,
      every node, hinge in hinges {
        hinge.node == node and hinge.clusters == positions_with(clusters[..index], node)
      }

    for at, member in cluster {
      invariant hinges.size == node_count,
        every node, hinge in hinges {
          hinge.node == node
            and hinge.clusters
              == positions_with(clusters[..index], node)
                + if cluster[..at].has(node) { [index] } else { [] }
        }

      hinges[member].clusters.push(index)
    }
  }

  hinges.retain(hinge => hinge.clusters.size >= 2)
  hinges
}
