// Why a window's links are enough to find its rim.

part of windows

proof fn links_show_rim(links: [List<Link>], bars: [Bar], set: Nodes, window: Window) {
  require are_links_of(links, bars), has_links_for(links, bars), are_nodes(window.nodes, links.size)
  require is_ascending(window.nodes), every node in window.nodes { set.has(node) }
  require is_ascending(window.rim), every node in window.rim { window.nodes.has(node) }
  require 4 <= window.rim.size <= window.nodes.size
  require every node in window.nodes {
    every link in links[node] {
      if set.has(link.neighbor) { window.nodes.has(link.neighbor) or window.rim.has(node) }
    }
  }

  claim window.is_on(bars, set)

  links_are_mutual(links, bars)
}
