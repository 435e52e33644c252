// Corridors whose layout repeats. In some, each bay only comes loose once the one before it has.

import random
import rigidity { Bar, Framework }
import ./shapes { bars_of, from_both_ends, rearranged, shuffled }
import ./work { run_within }

// Where the sensors are in each bay, which is 10 long, and the square of their range.
data Layout { spots: List<(Int, Int)>, range_squared: Int }

const eight_to_a_bay = Layout {
  spots: [(0, 2), (3, 14), (4, 2), (4, 12), (5, 16), (6, 8), (7, 3), (7, 15)],
  range_squared: 64,
}

// Joins every two sensors that are in range, which is under two bays.
fn corridor(layout: Layout, count: Size) -> List<Bar> {
  per_bay = layout.spots.size
  points = List.filled_by(count, node => {
    (x, y) = layout.spots[node % per_bay]
    (node / per_bay * 10 + x, y)
  })

  var bars = List<Bar>()
  for a, (x, y) in points {
    for b in a + 1..min(a + 3 * per_bay, count) {
      square = (x - points[b].0).pow(2) + (y - points[b].1).pow(2)
      if square <= layout.range_squared { bars.push(Bar { a, b }) }
    }
  }

  bars
}

test "a corridor of three bays has five locked sets" {
  bars = corridor(eight_to_a_bay, 24)
  framework = Framework.of(24, bars)
  expect bars.size == 54 and framework.is_rigid() and framework.locking() == :folds(2, 6)
  expect framework.essential_bars() == bars_of([(0, 2), (0, 6)])
  expect framework.locked_sets()
    == [[1, 3, 4, 5, 7], [2, 5, 6, 8], [9, 11, 12, 13, 15], [10, 13, 14, 16], [17, 19, 20, 21, 23]]
}

// The locked sets that a corridor with eight to a bay comes apart into, from one bay to its end.
fn sets_of_bays(first: Size, bay_count: Size) -> List<List<Int>> {
  var sets = List<List<Int>>()
  for bay in first..bay_count {
    sets.push([1, 3, 4, 5, 7].map(spot => 8 * bay + spot))
    if bay < bay_count - 1 { sets.push([2, 5, 6, 8].map(spot => 8 * bay + spot)) }
  }

  sets
}

test "a corridor of 2,000 sensors, shuffled and given from both ends, is quick to ask about" {
  bars = shuffled(from_both_ends(corridor(eight_to_a_bay, 2000)), 1)
  framework = Framework.of(2000, bars)
  expect bars.size == 9988
  expect run_within(2s, () => framework.locked_sets()) == sets_of_bays(0, 250)
  expect run_within(2s, () => framework.located_nodes([0, 1, 2])) == [0, 1, 2, 5, 6, 8]
  expect run_within(2s, () => framework.locking()) == :folds(2, 6)
  expect run_within(2s, () => framework.essential_bars()).is_empty()
}

test "one more bar halfway along a corridor locks the bays before it, and none after" {
  bars = corridor(eight_to_a_bay, 2000) + [Bar { a: 998, b: 999 }]
  framework = Framework.of(2000, if each(true, false) { shuffled(bars, 1) } else { bars })
  first_half = List.filled_by(1001, node => Int(node))
  var sets: List<List<Int>> = [[1, 3, 4, 5, 7], [2] + first_half[5..]]
  sets.append(sets_of_bays(125, 250))

  expect sets.size == 251
  expect framework.locked_sets() == sets
  expect framework.located_nodes([0, 1, 2]) == first_half
}

// The width leaves each sensor a handful of neighbors, so that the corridor is barely locked. About
// one of these in a hundred comes apart a bay at a time.
fn random_layout(seed: Int) -> Layout {
  var rng = random.new(seed)
  per_bay = 3 + rng.below(18)
  range_squared = 30 + rng.below(110)
  width = per_bay * range_squared * (25 + rng.below(40)) / 1000
  spots = List.filled_by(per_bay, _ => (Int(rng.below(10)), Int(rng.below(width))))
  Layout { spots: spots.sorted(), range_squared }
}

// Renumbers the sensors, and shuffles, turns and repeats the bars. Neither may make it slow to find
// the locked sets, or change them.
fn expect_quick_in_any_order(layout: Layout, seed: Int) {
  var numbers = List.filled_by(1000, node => Int(node)), rng = random.new(seed)
  rng.shuffle(edit numbers)
  bars = corridor(layout, 1000)
  renumbered = bars.map(bar => Bar { a: numbers[bar.a], b: numbers[bar.b] })
  plain = Framework.of(1000, bars)
  mixed = Framework.of(1000, rearranged(renumbered, seed))

  sets = run_within(500ms, () => plain.locked_sets())
  expect run_within(500ms, () => mixed.locked_sets())
    == sets.map(nodes => nodes.map(node => numbers[node]).sorted()).sorted()
}

test "any repeating corridor is quick to lock" (seed: u32) {
  expect_quick_in_any_order(random_layout(seed), seed)
}

test "those that come apart a bay at a time are as quick" {
  // These took the longest, of 160,000 layouts, if each split searched the whole corridor.
  seed = each(111_329, 120_434, 150_859, 19_701, 121_915, 41_296, 82_363, 3802, 19_147, 39_601)
  expect_quick_in_any_order(random_layout(seed), seed)
}
