// Picks out a small part of a set, beside some nodes that it has just lost.

part proofs/windows

import ./bars { Bar, Link, are_links_of, has_links_for }
import ./counting { Nodes, are_nodes, is_ascending }
import ./nodes { membership }
import ./proofs/links { are_mutual, links_are_mutual }
import ./proofs/rims { is_rim }
import ./queue { Queue }

// Some of a set's nodes. The rim has each of them that has a bar to the rest of the set.
pub data Window { nodes: List<Int>, rim: List<Int> }

pub spec fn Window.is_on(self, bars: [Bar], set: Nodes) -> Bool {
  is_ascending(@nodes)
    and is_ascending(@rim)
    and 4 <= @rim.size <= @nodes.size
    and set.has_all(SpecSet.of(@nodes))
    and is_rim(bars, set, SpecSet.of(@nodes), SpecSet.of(@rim))
}

// Returns a window on about this many of a set's nodes, or none if it finds fewer than four.
internal fn window_beside(
  links: [List<Link>],
  set: [Int],
  lost: [Int],
  size: Size,
  bars: ProofOnly<List<Bar>>,
) -> Window? {
  proved require are_links_of(links, bars), has_links_for(links, bars)
  proved require is_ascending(set), are_nodes(set, links.size), are_nodes(lost, links.size)
  claim if result is some(window) { window.is_on(bars, SpecSet.of(set)) }
  claim if result is some(window) { window.nodes.size <= set.size }

  proof links_are_mutual(links, bars)
  is_member = membership(links.size, set)
  near = nearest_members(links, is_member, lost, size)
  nodes = set.filter(node => near.has(node))
  window = Window { rim: rim_among(nodes, links, is_member, near), nodes }
  if window.rim.size < 4 { return none }

  // A caller's build needs this step (slow/prove-as-user.sh).
  proof links_show_rim(links, bars, SpecSet.of(set), window)
  window
}

// The rim takes the farthest four too, since a split only keeps locked sets of four or more.
fn rim_among(nodes: [Int], links: [List<Link>], is_member: [Bool], near: Queue) -> List<Int> {
  proved require are_mutual(links), is_member.size == links.size
  proved require is_ascending(nodes), are_nodes(nodes, links.size)
  claim is_ascending(result), result.size <= nodes.size, every node in result { nodes.has(node) }
  claim every node in nodes {
    every link in links[node] {
      if is_member[link.neighbor] { near.nodes.has(link.neighbor) or result.has(node) }
    }
  }

  farthest = near.nodes.last_items(4)
  nodes.filter(node => farthest.has(node) or leads_out(links[node], is_member, near))
}

fn leads_out(own_links: [Link], is_member: [Bool], near: Queue) -> Bool {
  proved require every link in own_links { link.neighbor < is_member.size }

  own_links.any(link => is_member[link.neighbor] and not near.has(link.neighbor))
}

// Walks outward from the lost nodes until it has come to enough members.
fn nearest_members(links: [List<Link>], is_member: [Bool], lost: [Int], count: Size) -> Queue {
  proved require are_mutual(links), is_member.size == links.size, are_nodes(lost, links.size)

  var near = Queue.new(links.size)
  for at in 0..lost.size + count {
    node = lost.get(at) else near.nodes.get(at - lost.size) else break

    // A hub's neighbors would fill the window, and they needn't be near at all.
    if links[node].size > count / 2 { continue }
    for link in links[node] {
      if is_member[link.neighbor] { near.add(link.neighbor) }
    }

    if near.nodes.size >= count { break }
  }

  near
}
