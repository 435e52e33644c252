import random
import rigidity { Bar, Framework }
import ./shapes { bars_of, bow_tie, framework_of, graphs_of, random_bars, square, utility_graph }

expect square().suggested_bars() == bars_of([(1, 3)])
expect bow_tie().suggested_bars() == bars_of([(0, 3)])
expect utility_graph().suggested_bars().is_empty()

test "nodes without bars are tied into a strip of triangles" {
  expect Framework.new(0).suggested_bars().is_empty()
  expect Framework.new(1).suggested_bars().is_empty()
  expect Framework.new(4).suggested_bars() == bars_of([(0, 1), (1, 2), (0, 2), (2, 3), (1, 3)])
}

test "two separate triangles take three bars" {
  framework = framework_of(6, [(0, 1), (1, 2), (2, 0), (3, 4), (4, 5), (5, 3)])
  expect framework.suggested_bars() == bars_of([(2, 3), (1, 3), (2, 4)])
}

test "the suggestions stiffen every graph of five nodes" {
  for bars in graphs_of(5) { expect_stiffens(Framework.of(5, bars), 0) }
}

test "the suggestions stiffen larger graphs, in any order" (count: u8, seed: u32) {
  expect_stiffens(Framework.of(80, random_bars(80, count, seed)), seed)
}

fn expect_stiffens(take framework: Framework, seed: Int) {
  var suggested = framework.suggested_bars(), rng = random.new(seed)
  rng.shuffle(edit suggested)
  for bar in suggested {
    freedom = framework.freedom()
    expect framework.add_bar(bar.a, bar.b) == :accepted
    expect framework.freedom() == freedom - 1
  }

  expect framework.is_rigid()
}

test "in a connected framework, a suggestion's ends have a neighbor in common" (seed: u32) {
  var rng = random.new(seed)
  var bars = List.filled_by(39, i => Bar { a: i + 1, b: rng.below(i + 1) })
  bars.append(random_bars(40, rng.below(50), seed))
  rng.shuffle(edit bars)
  expect_common_neighbors(40, bars)
}

test "a suggestion's ends have a neighbor in common in every connected graph of five nodes" {
  connected = graphs_of(5).filter(bars => is_connected(5, bars))
  expect connected.size == 728
  for bars in connected { expect_common_neighbors(5, bars) }
}

fn is_connected(node_count: Size, bars: [Bar]) -> Bool {
  var reached = Set.of([0])
  for _ in 0..node_count {
    for bar in bars {
      if reached.has(bar.a) or reached.has(bar.b) { reached.extend([bar.a, bar.b]) }
    }
  }

  reached.size == node_count
}

fn expect_common_neighbors(node_count: Size, bars: [Bar]) {
  joined = Set.of(bars.flat_map(bar => [(bar.a, bar.b), (bar.b, bar.a)]))
  for bar in Framework.of(node_count, bars).suggested_bars() {
    expect joined.any(((a, middle)) => a == bar.a and joined.has((middle, bar.b)))
  }
}

test "asking for an overbraced set changes no suggestion" {
  pairs = [(1, 3), (6, 2), (6, 5), (4, 5), (6, 3), (5, 1), (2, 1), (4, 6), (4, 1)]
  var framework = framework_of(7, pairs)
  before = framework.suggested_bars()
  expect framework.overbraced_set(0, 5) is none
  expect framework.suggested_bars() == before
}

test "the suggestions depend only on the accepted bars" (seed: u32) {
  var framework = Framework.new(20)
  for i, bar in random_bars(20, 90, seed) {
    if i % 2 == 0 {
      _ = framework.add_bar(bar.a, bar.b)
    } else {
      _ = framework.overbraced_set(bar.a, bar.b)
    }

    expect framework.suggested_bars() == Framework.of(20, framework.accepted()).suggested_bars()
  }
}
