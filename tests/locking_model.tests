// A slow model of locking, for small frameworks. It takes away each distance and each two nodes in
// turn. A set is a number that has one bit for each node.

import rigidity { Bar, Framework, Locking }
import ./model { has, holds, members }

pub fn model_locking(node_count: Size, bars: [Bar]) -> Locking {
  locking_of((1 << node_count) - 1, bars)
}

pub fn model_locked_sets(node_count: Size, bars: [Bar]) -> List<List<Int>> {
  // A set's number is higher than that of any set inside it.
  var largest = List<Int>()
  for set in reverse 0..1 << node_count {
    if members(set).size < 4 or largest.any(other => (other & set) == set) { continue }
    if locking_of(set, bars) is :locked { largest.push(set) }
  }

  largest.map(members).sorted()
}

pub fn model_located(node_count: Size, bars: [Bar], anchors: [Int]) -> List<Int> {
  var known = 0
  for anchor in anchors { known |= 1 << anchor }
  if members(known).size < 3 { return members(known) }

  pairs = anchors.flat_map(a => anchors.filter(b => a < b).map(b => Bar { a, b }))
  var largest = 0
  for set in reverse 0..1 << node_count {
    if (set & known) != known or members(set).size <= members(largest).size { continue }
    if locking_of(set, bars + pairs) is :locked { largest = set }
  }

  members(largest)
}

fn locking_of(set: Int, given: [Bar]) -> Locking {
  nodes = members(set)
  bars = given.filter(bar => holds(set, bar))
  if nodes.size <= 3 {
    are_joined = nodes.all(a => nodes.all(b => a == b or bars.any(bar => is_between(bar, a, b))))
    return if are_joined { :locked } else { :flexes }
  }

  if not is_rigid(nodes, bars) { return :flexes }
  for at, a in nodes {
    for b in nodes[at + 1..] {
      if not is_connected(set - (1 << a) - (1 << b), bars) { return :folds(a, b) }
    }
  }

  for lost in bars {
    rest = bars.filter(bar => not is_between(bar, lost.a, lost.b))
    if not is_rigid(nodes, rest) { return :snaps(lost) }
  }

  :locked
}

fn is_between(bar: Bar, a: Int, b: Int) -> Bool { bar == Bar { a, b } or bar == Bar { a: b, b: a } }

fn is_rigid(nodes: [Int], bars: [Bar]) -> Bool {
  renumbered = bars.map(bar => Bar {
    a: nodes.count(node => node < bar.a),
    b: nodes.count(node => node < bar.b),
  })

  Framework.of(nodes.size, renumbered).is_rigid()
}

fn is_connected(set: Int, bars: [Bar]) -> Bool {
  var reached = 1 << members(set)[0]
  while bars.first_where(bar => holds(set, bar) and has(reached, bar.a) != has(reached, bar.b))
      is some(next) {
    reached |= (1 << next.a) | (1 << next.b)
  }

  reached == set
}
