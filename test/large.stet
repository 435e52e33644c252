// Times each call on large frameworks of several shapes, and checks the counts that are known.
// Its argument is the number of nodes along the side of a square mesh.

import rigidity { Bar, Framework }
import ../support/bar_lists { shuffled, strip }
import ../support/rows { print_row }

data Shape { name: Text, bars: List<Bar>, freedom: Int, cluster_count: Int }

fn shapes(side: Size) -> List<Shape> {
  n = side * side
  grid = mesh(side, [(1, 0), (0, 1)])
  triangles = mesh(side, [(1, 0), (0, 1), (1, 1)])
  sensors = mesh(side, [(1, 0), (0, 1), (1, 1), (-1, 1), (2, 0), (0, 2)])
  chain = List.filled_by(n - 1, i => Bar { a: i, b: i + 1 })
  star = List.filled_by(n - 1, i => Bar { a: 0, b: i + 1 })
  two_hubs = List.filled_by(2 * (n - 2), i => Bar { a: i % 2, b: 2 + i / 2 })
  [
    Shape { name: "no bars", bars: [], freedom: 2 * n - 3, cluster_count: n },
    bare("chain", n, chain),
    bare("star", n, star),
    bare("two hubs", n, two_hubs),
    bare("grid", n, grid),
    bare("grid, shuffled", n, shuffled(grid)),
    whiskers(n),
    rigid("triangles", triangles),
    rigid("triangles, shuffled", shuffled(triangles)),
    rigid("sensors", sensors),
    rigid("sensors, shuffled", shuffled(sensors)),
  ]
}

// A shape in which each bar is a cluster of its own.
fn bare(name: Str, node_count: Size, bars: [Bar]) -> Shape {
  Shape { name, bars, freedom: 2 * node_count - 3 - bars.size, cluster_count: bars.size }
}

fn rigid(name: Str, bars: [Bar]) -> Shape { Shape { name, bars, freedom: 0, cluster_count: 1 } }

// A long strip of triangles, with the other nodes each hanging from one of its own, in random
// order. The strip's three free pebbles have to go back and forth along it.
fn whiskers(node_count: Size) -> Shape {
  loose = node_count / 2
  length = node_count - loose
  hanging = List.filled_by(loose, i => Bar { a: i, b: length + i })
  Shape {
    name: "whiskers",
    bars: strip(length) + shuffled(hanging),
    freedom: loose,
    cluster_count: loose + 1,
  }
}

// Joins each node of a square mesh to those at these offsets, row by row.
fn mesh(side: Size, offsets: [(Int, Int)]) -> List<Bar> {
  var bars = List<Bar>()
  for node in 0..side * side {
    for (right, down) in offsets {
      (x, y) = (node % side + right, node / side + down)
      if 0 <= x < side and y < side { bars.push(Bar { a: node, b: y * side + x }) }
    }
  }

  bars
}

// Returns whether the answers were right.
fn measure(node_count: Size, shape: Shape) -> Bool {
  start = Clock.monotonic()
  framework = Framework.of(node_count, shape.bars)
  built = Clock.monotonic()
  clusters = framework.clusters()
  split = Clock.monotonic()
  suggested = framework.suggested_bars()
  end = Clock.monotonic()

  columns = [shape.bars.size, (built - start).ms(), (split - built).ms(), (end - split).ms()]
  print_row(shape.name, columns)
  framework.freedom() == shape.freedom
    and clusters.size == shape.cluster_count
    and suggested.size == shape.freedom
}

fn main() -> u8 {
  side = Env.args().first()?.to_int() else 100
  if side < 2 {
    Log.line("the side has to be at least 2")
    return 2
  }

  print_row("{side * side} nodes", ["bars", "build ms", "clusters ms", "suggest ms"])
  for shape in shapes(side) {
    if not measure(side * side, shape) {
      Log.line("wrong answer for {shape.name}")
      return 1
    }
  }

  0
}
