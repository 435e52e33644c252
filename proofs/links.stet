// Terms and facts for the walks that follow links.

import ../bars { Bar, Link, are_links_of, has_links_for }
import ../queue { Queue }

pub spec fn leads_to(links: [List<Link>], node: Int, neighbor: Int) -> Bool {
  links.get(node) is some(own) and any link in own { link.neighbor == neighbor }
}

// Whether each link has one that leads back.
pub spec fn are_mutual(links: [List<Link>]) -> Bool {
  every node, own in links {
    every link in own { leads_to(links, link.neighbor, node) }
  }
}

// Whether the queue has every neighbor of its first few nodes.
pub spec fn has_neighbors(queue: Queue, links: [List<Link>], count: Int) -> Bool {
  every at, node in queue.nodes {
    if at < count and links.get(node) is some(own) {
      every link in own { queue.nodes.has(link.neighbor) }
    }
  }
}

pub proof fn links_are_mutual(links: [List<Link>], bars: [Bar]) {
  require are_links_of(links, bars), has_links_for(links, bars)
  claim are_mutual(links),
    every bar in bars {
      leads_to(links, bar.a, bar.b) and leads_to(links, bar.b, bar.a)
    }
}
