// Checks the answers against the geometry itself, with no counting of bars.
//
// A bar is one linear condition on its ends' velocities, and is redundant if that follows from the
// conditions before it. The nodes are at random points, and the arithmetic is modulo a large prime.
// The seeds are fixed, since random points have a tiny chance of not being in general position.

import random
import rigidity { Bar, Framework }
import ./shapes { all_bars, random_bars }

const prime = 2_147_483_647
const node_count = 24

// Each row is zero in the pivot columns of the rows before it.
type Row { pivot: Size, values: List<Int> }
type Conditions { coordinates: List<Int>, rows: List<Row> = [] }

fn Conditions.of(bars: [Bar], seed: Int) -> Conditions {
  var rng = random.stream(seed, 1)
  var conditions = Conditions { coordinates: List.filled_by(2 * node_count, _ => rng.below(prime)) }
  for bar in bars { _ = conditions.add(bar) }
  conditions
}

// Returns whether the bar's condition is a new one.
fn Conditions.add(edit self, bar: Bar) -> Bool {
  row = @remainder(bar) else return false
  @rows.push(row)
  true
}

fn Conditions.fixes(self, bar: Bar) -> Bool { @remainder(bar) is none }

// Returns what's left of a bar's condition after eliminating the rows, unless that's nothing.
fn Conditions.remainder(self, bar: Bar) -> Row? {
  var values = List.filled(2 * node_count, 0)
  for axis in 0..2 {
    difference = @coordinates[2 * bar.a + axis] - @coordinates[2 * bar.b + axis]
    values[2 * bar.a + axis] = difference.floor_mod(prime)
    values[2 * bar.b + axis] = (-difference).floor_mod(prime)
  }

  for row in @rows {
    factor = values[row.pivot]
    if factor == 0 { continue }
    for i, other in row.values {
      values[i] = (values[i] * row.values[row.pivot] - other * factor).floor_mod(prime)
    }
  }

  Row { pivot: try values.find_where(value => value != 0), values }
}

fn sample(seed: Int) -> List<Bar> { random_bars(node_count, 25 + seed, seed) }

test "a bar is accepted exactly when it stops a motion" {
  seed = each(0..40)
  var framework = Framework.new(node_count), conditions = Conditions.of([], seed)
  for bar in sample(seed) {
    expect (framework.add_bar(bar.a, bar.b) is :accepted) == conditions.add(bar)
    expect framework.freedom() == 2 * node_count - conditions.rows.size - 3
  }
}

test "two nodes share a cluster exactly when their distance can't change" {
  seed = each(0..40)
  clusters = Framework.of(node_count, sample(seed)).clusters()
  conditions = Conditions.of(sample(seed), seed)
  for pair in all_bars(node_count) {
    sharing = clusters.count(nodes => nodes.has(pair.a) and nodes.has(pair.b))
    expect sharing == Int(conditions.fixes(pair))
  }
}

test "a redundant bar can stand in for any accepted bar of its overbraced set, and no other" {
  seed = each(20..30)
  var framework = Framework.of(node_count, sample(seed))
  spare = framework.redundant().last() else panic("the sample has no redundant bar")
  nodes = framework.overbraced_set(spare.a, spare.b) else panic("a redundant bar has no set")
  for lost in framework.accepted() {
    rest = Conditions.of(framework.accepted().filter(bar => bar != lost) + [spare], seed)
    expect rest.fixes(lost) == (nodes.has(lost.a) and nodes.has(lost.b))
  }
}

test "the suggested bars stop every motion but sliding and turning" {
  seed = each(0..40)
  var conditions = Conditions.of(sample(seed), seed)
  for bar in Framework.of(node_count, sample(seed)).suggested_bars() { expect conditions.add(bar) }
  expect conditions.rows.size == 2 * node_count - 3
}

test "a candidate is suggested exactly when it stops a motion, and no motion is left at the end" {
  (seed, count) = (each(0..20), each(5, 60))
  candidates = random_bars(node_count, count, seed + 100)
  var conditions = Conditions.of(sample(seed), seed), useful = List<Bar>()
  for candidate in candidates {
    if conditions.add(candidate) { useful.push(candidate) }
  }

  suggested = Framework.of(node_count, sample(seed)).suggested_bars_from(candidates)
  expect suggested[..useful.size] == useful
  for bar in suggested[useful.size..] { expect conditions.add(bar) }
  expect conditions.rows.size == 2 * node_count - 3
}
