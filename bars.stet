// The bars that a framework is made of.

// A fixed distance between two nodes, which are numbered from 0. It has no direction.
pub data Bar { a: Int, b: Int }

// One of a node's bars, by its position in the list of bars, and the node at its other end.
pub data Link { bar: Size, neighbor: Size }

pub spec fn connects(bar: Bar, a: Int, b: Int) -> Bool {
  (bar.a == a and bar.b == b) or (bar.a == b and bar.b == a)
}

// Whether each link is one of these bars.
pub spec fn are_links_of(links: [List<Link>], bars: [Bar]) -> Bool {
  every node, own in links {
    every link in own {
      link.bar < bars.size and connects(bars[link.bar], node, link.neighbor)
    }
  }
}

// Whether each of these bars is among the links of both its ends.
pub spec fn has_links_for(links: [List<Link>], bars: [Bar]) -> Bool {
  every index, bar in bars {
    has_link(links, bar.a, index) and has_link(links, bar.b, index)
  }
}

pub spec fn has_link(links: [List<Link>], node: Int, index: Int) -> Bool {
  links.get(node) is some(own) and any link in own { link.bar == index }
}

// Returns the links of each node.
internal fn links_by_node(node_count: Size, bars: [Bar]) -> List<List<Link>> {
  proved require every bar in bars { 0 <= bar.a < node_count and 0 <= bar.b < node_count }
  claim result.size == node_count, are_links_of(result, bars), has_links_for(result, bars)

  var links = List.filled(node_count, List<Link>())
  for index, bar in bars {
    links[bar.a].push(Link { bar: index, neighbor: bar.b })
    links[bar.b].push(Link { bar: index, neighbor: bar.a })
  }

  links
}
