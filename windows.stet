// Picks out a small part of a set, beside some nodes that it has just lost.

import ./bars { Link }
import ./nodes { membership }
import ./queue { Queue }

// Some of a set's nodes. The rim has each of them that has a bar to the rest of the set.
pub data Window { nodes: List<Int>, rim: List<Int> }

// Returns a window on about this many of a set's nodes, or none if it finds fewer than four.
internal fn window_beside(links: [List<Link>], set: [Int], lost: [Int], size: Size) -> Window? {
  is_member = membership(links.size, set)
  near = nearest_members(links, is_member, lost, size)
  nodes = set.filter(node => near.has(node))

  // The rim takes the farthest four too, since a split only keeps locked sets of four or more.
  farthest = near.nodes.last_items(4)
  rim = nodes.filter(node => farthest.has(node) or leads_out(links[node], is_member, near))
  if rim.size < 4 { none } else { Window { nodes, rim } }
}

fn leads_out(own_links: [Link], is_member: [Bool], near: Queue) -> Bool {
  own_links.any(link => is_member[link.neighbor] and not near.has(link.neighbor))
}

// Walks outward from the lost nodes until it has come to enough members.
fn nearest_members(links: [List<Link>], is_member: [Bool], lost: [Int], count: Size) -> Queue {
  var near = Queue.new(links.size)
  for at in 0..lost.size + count {
    node = lost.get(at) else near.nodes.get(at - lost.size) else break

    // A hub's neighbors would fill the window, and they needn't be near at all.
    if links[node].size > count / 2 { continue }
    for link in links[node] {
      if is_member[link.neighbor] { near.add(link.neighbor) }
    }

    if near.nodes.size >= count { break }
  }

  near
}
