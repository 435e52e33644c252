// Frameworks for the other tests to use.

import random
import rigidity { Bar, Framework }

pub fn bars_of(pairs: [(Int, Int)]) -> List<Bar> { pairs.map(((a, b)) => Bar { a, b }) }

pub fn framework_of(node_count: Size, pairs: [(Int, Int)]) -> Framework {
  Framework.of(node_count, bars_of(pairs))
}

pub fn square() -> Framework { framework_of(4, [(0, 1), (1, 2), (2, 3), (3, 0)]) }

// Two triangles that share node 2.
pub fn bow_tie() -> Framework {
  framework_of(5, [(0, 1), (1, 2), (2, 0), (2, 3), (3, 4), (4, 2)])
}

// Joins each of the nodes 0 to 2 to each of 3 to 5. It's rigid, though it has no triangle.
pub fn utility_graph() -> Framework {
  Framework.of(6, List.filled_by(9, i => Bar { a: i / 3, b: 3 + i % 3 }))
}

// Two triangles that share the side 1-3.
pub fn braced_square() -> Framework { framework_of(4, [(0, 1), (1, 2), (2, 3), (3, 0), (1, 3)]) }

// The same, with each bar given again the other way round.
pub fn doubled_square() -> Framework {
  bars = copy braced_square().accepted()
  Framework.of(4, bars + bars.map(bar => Bar { a: bar.b, b: bar.a }))
}

// Two triangles, with a bar from each corner of one to a corner of the other.
pub fn prism() -> Framework {
  framework_of(6, [(1, 0), (1, 2), (2, 0), (3, 4), (4, 5), (5, 3), (0, 3), (1, 4), (2, 5)])
}

// Joins every two of the nodes 0 to 3, and every two of 2 to 5, except for 2 and 3 themselves.
pub fn open_book() -> Framework {
  framework_of(6, [(0, 1), (0, 2), (0, 3), (1, 2), (1, 3), (2, 4), (2, 5), (3, 4), (3, 5), (4, 5)])
}

// Every bar that these nodes could have.
pub fn all_bars(node_count: Size) -> List<Bar> {
  var bars = List<Bar>()
  for b in 0..node_count {
    for a in 0..b { bars.push(Bar { a, b }) }
  }

  bars
}

// A bar between every two of the four nodes from this one on, in ascending order.
pub fn full_four(first: Int) -> List<Bar> {
  [(0, 1), (0, 2), (0, 3), (1, 2), (1, 3), (2, 3)].map(((a, b)) => Bar {
    a: first + a,
    b: first + b,
  })
}

// The bars of every graph that these nodes could make.
pub fn graphs_of(node_count: Size) -> List<List<Bar>> {
  var graphs: List<List<Bar>> = [[]]
  for bar in all_bars(node_count) { graphs.append(graphs.map(bars => bars + [bar])) }
  graphs
}

// Bars between nodes that are picked at random, so some may be repeated.
pub fn random_bars(node_count: Size, count: Size, seed: Int) -> List<Bar> {
  var rng = random.new(seed)
  List.filled_by(count, _ => {
    a = rng.below(node_count)
    Bar { a, b: (a + 1 + rng.below(node_count - 1)) % node_count }
  })
}

// Small groups of nodes, in which most pairs have a bar. They overlap at random, which makes for
// many more folds and locked sets than random bars do.
pub fn patchwork(node_count: Size, seed: Int) -> List<Bar> {
  var rng = random.new(seed), bars = List<Bar>()
  var ring = List.filled_by(node_count, node => Int(node))
  rng.shuffle(edit ring)
  for _ in 0..1 + node_count / 5 + rng.below(node_count / 3) {
    first = rng.below(node_count)
    var group = List.filled_by(6, i => ring[(first + i) % node_count])
    rng.shuffle(edit group)
    for pair in all_bars(4) {
      if rng.chance(0.93) { bars.push(Bar { a: group[pair.a], b: group[pair.b] }) }
    }
  }

  bars + random_bars(node_count, rng.below(4), seed)
}

// The same distances in another order, with some turned round and some repeated.
pub fn rearranged(bars: [Bar], seed: Int) -> List<Bar> {
  var rng = random.stream(seed, 2)
  var mixed = bars + bars.filter(_ => rng.chance(0.3))
  rng.shuffle(edit mixed)
  mixed.map(bar => if rng.chance(0.5) { bar } else { Bar { a: bar.b, b: bar.a } })
}
