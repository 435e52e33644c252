// What rigidity means, in terms of counting bars. The claims are written in these terms, and none
// of this is compiled.

import ./bars { Bar }

pub type Nodes = SpecSet<Int>

pub spec fn holds(set: Nodes, bar: Bar) -> Bool { set.has(bar.a) and set.has(bar.b) }

pub spec fn held(bars: [Bar], set: Nodes) -> Int { bars.count(bar => holds(set, bar)) }

// Whether no set of k nodes, for k of two or more, holds over 2k - 3 of these bars.
pub spec fn is_sparse(bars: [Bar]) -> Bool {
  every set: Nodes {
    if set.size() >= 2 { held(bars, set) <= 2 * set.size() - 3 }
  }
}

// Whether a bar joins two different nodes of a framework.
pub spec fn fits(bar: Bar, node_count: Int) -> Bool {
  0 <= bar.a < node_count and 0 <= bar.b < node_count and bar.a != bar.b
}
