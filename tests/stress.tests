// Checks locking against the geometry itself, with no counting of bars and no search for folds.
//
// A stress gives each bar a tension, so that the forces balance at every node. By the theorems of
// Connelly and of Gortler, Healy and Thurston, k points in general position, for k of four or more,
// have one shape only just when the matrix of a random stress has rank k - 3. As in geometry.tests,
// the points are random, the arithmetic is modulo a large prime, and the seeds are fixed.

import random
import rigidity { Bar, Framework }
import ./model { holds, members }
import ./shapes { all_bars, graphs_of, patchwork, random_bars }

const prime = 2_147_483_647

// Subtracts from each row what follows from those above it, going by the first few columns, and
// returns the rows that are then zero there.
fn dependent_rows(take rows: List<List<Int>>, width: Size) -> List<List<Int>> {
  for at in 0..rows.size {
    above = copy rows[at]
    pivot = above[..width].find_where(value => value != 0) else continue
    for edit row in rows[at + 1..] {
      factor = row[pivot]
      if factor == 0 { continue }
      for i, value in above {
        row[i] = (row[i] * above[pivot] - value * factor).floor_mod(prime)
      }
    }
  }

  rows.filter(row => row[..width].all(value => value == 0))
}

// Returns a tension for each bar. A row has the forces on the nodes, and then the tensions that
// cause them.
fn random_stress(node_count: Size, bars: [Bar], seed: Int) -> List<Int> {
  var rng = random.stream(seed, 1)
  width = 2 * node_count
  coordinates = List.filled_by(width, _ => rng.below(prime))
  var rows = List.filled(bars.size, List.filled(width + bars.size, 0))
  for at, bar in bars {
    rows[at][width + at] = 1
    for axis in 0..2 {
      difference = coordinates[2 * bar.a + axis] - coordinates[2 * bar.b + axis]
      rows[at][2 * bar.a + axis] = difference.floor_mod(prime)
      rows[at][2 * bar.b + axis] = (-difference).floor_mod(prime)
    }
  }

  var stress = List.filled(bars.size, 0)
  for balanced in dependent_rows(rows, width) {
    weight = rng.below(prime)
    for at, tension in balanced[width..] { stress[at] = (stress[at] + weight * tension) % prime }
  }

  stress
}

fn stress_rank(node_count: Size, bars: [Bar], seed: Int) -> Int {
  var matrix = List.filled(node_count, List.filled(node_count, 0))
  for at, tension in random_stress(node_count, bars, seed) {
    for (a, b) in [(bars[at].a, bars[at].b), (bars[at].b, bars[at].a)] {
      matrix[a][a] = (matrix[a][a] + tension) % prime
      matrix[a][b] = (matrix[a][b] - tension).floor_mod(prime)
    }
  }

  node_count - dependent_rows(matrix, node_count).size
}

// The largest sets of four or more nodes that have one shape only.
fn unique_shapes(node_count: Size, bars: [Bar], seed: Int) -> List<List<Int>> {
  var largest = List<Int>()
  for set in reverse 0..1 << node_count {
    if members(set).size < 4 or largest.any(other => (other & set) == set) { continue }
    rank = stress_rank(node_count, bars.filter(bar => holds(set, bar)), seed)
    if rank == members(set).size - 3 { largest.push(set) }
  }

  largest.map(members).sorted()
}

test "a graph of four to six nodes is locked exactly when it has one shape" {
  node_count = each(4..=6)
  for seed, bars in graphs_of(node_count) {
    is_locked = Framework.of(node_count, bars).locking() is :locked
    expect is_locked == (stress_rank(node_count, bars, seed) == node_count - 3)
  }
}

test "a larger graph is locked exactly when it has one shape" {
  var locked_count = 0
  for seed in 0..100 {
    bars = random_bars(24, 50 + seed / 2, seed)
    is_locked = Framework.of(24, bars).locking() is :locked
    expect is_locked == (stress_rank(24, bars, seed) == 21)
    locked_count += Int(is_locked)
  }

  expect 20 <= locked_count <= 80  // The samples have plenty of each kind.
}

test "the locked sets are the largest sets that have one shape" {
  seed = each(0..60)
  bars = patchwork(10, seed)
  expect Framework.of(10, bars).locked_sets() == unique_shapes(10, bars, seed)
}

test "the located nodes are the largest set that has one shape with the anchors" {
  seed = each(0..60)
  bars = patchwork(10, seed)
  expect Framework.of(10, bars).located_nodes([0, 1, 2, 3, 4])
    == unique_shapes(10, all_bars(5) + bars, seed)[0]
}
