// Lists of bars that both the tests in tests/ and the timing scripts in test/ use.

import random
import rigidity { Bar }

// A strip of triangles, in which each node has a bar to the next two.
pub fn strip(count: Size) -> List<Bar> {
  List.filled_by(2 * count - 3, i => Bar { a: i / 2, b: i / 2 + 1 + i % 2 })
}

// A full table, in which each node is measured to every earlier one, latest first.
pub fn table_to_earlier(count: Size) -> List<Bar> {
  var bars = List<Bar>()
  for a in 0..count {
    for b in reverse 0..a { bars.push(Bar { a, b }) }
  }

  bars
}

// A strip, and then a full table that gives the strip's distances again.
pub fn table_after_strip(count: Size) -> List<Bar> {
  var bars = strip(count)
  for a in 0..count {
    for b in reverse a + 1..count { bars.push(Bar { a, b }) }
  }

  bars
}

// Where the sensors are in each bay, which is 10 long, and the square of their range.
pub data Layout { spots: List<(Int, Int)>, range_squared: Int }

pub const eight_to_a_bay = Layout {
  spots: [(0, 2), (3, 14), (4, 2), (4, 12), (5, 16), (6, 8), (7, 3), (7, 15)],
  range_squared: 64,
}

// Joins every two sensors that are in range, which is under two bays.
pub fn corridor(layout: Layout, count: Size) -> List<Bar> {
  per_bay = layout.spots.size
  points = List.filled_by(count, node => {
    (x, y) = layout.spots[node % per_bay]
    (node / per_bay * 10 + x, y)
  })

  var bars = List<Bar>()
  for a, (x, y) in points {
    for b in a + 1..min(a + 3 * per_bay, count) {
      square = (x - points[b].0).pow(2) + (y - points[b].1).pow(2)
      if square <= layout.range_squared { bars.push(Bar { a, b }) }
    }
  }

  bars
}

// Each bar, followed by the same the other way round.
pub fn from_both_ends(bars: [Bar]) -> List<Bar> {
  bars.flat_map(bar => [bar, Bar { a: bar.b, b: bar.a }])
}

pub fn ten_times_each(bars: [Bar]) -> List<Bar> { bars.flat_map(bar => List.filled(10, bar)) }

// The same bars, with a new number for each node.
pub fn renumbered(bars: [Bar], numbers: [Int]) -> List<Bar> {
  bars.map(bar => Bar { a: numbers[bar.a], b: numbers[bar.b] })
}

pub fn all_nodes(count: Size) -> List<Int> { List.filled_by(count, node => Int(node)) }

// This draws from a copy of the generator, so the same arguments always give the same order.
pub fn shuffled<T: Owned>(take items: List<T>, source: random.Rng = random.new(1)) -> List<T> {
  var rng = copy source
  rng.shuffle(edit items)
  items
}
