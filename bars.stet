// The bars that a framework is made of.

// A fixed distance between two nodes, which are numbered from 0. It has no direction.
pub data Bar { a: Int, b: Int }

// One of a node's bars, by its position in the list of bars, and the node at its other end.
pub data Link { bar: Size, neighbor: Size }

// Returns the links of each node.
pub fn links_by_node(node_count: Size, bars: [Bar]) -> List<List<Link>> {
  var links = List.filled(node_count, List<Link>())
  for index, bar in bars {
    links[bar.a].push(Link { bar: index, neighbor: bar.b })
    links[bar.b].push(Link { bar: index, neighbor: bar.a })
  }

  links
}
