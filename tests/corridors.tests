// Corridors whose layout repeats. In some, each bay only comes loose once the one before it has.

import random
import rigidity { Bar, Framework }
import ../support/bar_lists {
  Layout, all_nodes, corridor, eight_to_a_bay, from_both_ends, renumbered, shuffled,
}
import ./shapes { bars_of, rearranged }
import ./work { run_within }

test "a corridor of three bays has five locked sets" {
  bars = corridor(eight_to_a_bay, 24)
  framework = Framework.of(24, bars)
  expect bars.size == 54 and framework.is_rigid() and framework.locking() == :folds(2, 6)
  expect framework.essential_bars() == bars_of([(0, 2), (0, 6)])
  expect framework.locked_sets()
    == [[1, 3, 4, 5, 7], [2, 5, 6, 8], [9, 11, 12, 13, 15], [10, 13, 14, 16], [17, 19, 20, 21, 23]]
}

// The locked sets that a corridor with eight to a bay comes apart into, from one bay to its end.
fn sets_of_bays(first: Size, bay_count: Size) -> List<List<Int>> {
  var sets = List<List<Int>>()
  for bay in first..bay_count {
    sets.push([1, 3, 4, 5, 7].map(spot => 8 * bay + spot))
    if bay < bay_count - 1 { sets.push([2, 5, 6, 8].map(spot => 8 * bay + spot)) }
  }

  sets
}

test "a corridor of 2,000 sensors, shuffled and given from both ends, is quick to ask about" {
  bars = shuffled(from_both_ends(corridor(eight_to_a_bay, 2000)))
  framework = Framework.of(2000, bars)
  expect bars.size == 9988
  expect run_within(2s, () => framework.locked_sets()) == sets_of_bays(0, 250)
  expect run_within(2s, () => framework.located_nodes([0, 1, 2])) == [0, 1, 2, 5, 6, 8]
  expect run_within(2s, () => framework.locking()) == :folds(2, 6)
  expect run_within(2s, () => framework.essential_bars()).is_empty()
}

test "one more bar halfway along a corridor locks the bays before it, and none after" {
  bars = corridor(eight_to_a_bay, 2000) + [Bar { a: 998, b: 999 }]
  framework = Framework.of(2000, if each(true, false) { shuffled(bars) } else { bars })
  first_half = all_nodes(1001)
  var sets: List<List<Int>> = [[1, 3, 4, 5, 7], [2] + first_half[5..]]
  sets.append(sets_of_bays(125, 250))

  expect sets.size == 251
  expect framework.locked_sets() == sets
  expect framework.located_nodes([0, 1, 2]) == first_half
}

// The width leaves each sensor a handful of neighbors, so that the corridor is barely locked. About
// one of these in a hundred comes apart a bay at a time.
fn random_layout(seed: Int) -> Layout {
  var rng = random.new(seed)
  per_bay = 3 + rng.below(18)
  range_squared = 30 + rng.below(110)
  width = per_bay * range_squared * (25 + rng.below(40)) / 1000
  spots = List.filled_by(per_bay, _ => (Int(rng.below(10)), Int(rng.below(width))))
  Layout { spots: spots.sorted(), range_squared }
}

// Renumbers the sensors, and shuffles, turns and repeats the bars. Neither may make it slow to find
// the locked sets, or change them.
fn expect_quick_in_any_order(layout: Layout, seed: Int) {
  numbers = shuffled(all_nodes(1000), random.new(seed))
  bars = corridor(layout, 1000)
  plain = Framework.of(1000, bars)
  mixed = Framework.of(1000, rearranged(renumbered(bars, numbers), seed))

  sets = run_within(500ms, () => plain.locked_sets())
  expect run_within(500ms, () => mixed.locked_sets())
    == sets.map(nodes => nodes.map(node => numbers[node]).sorted()).sorted()
}

test "any repeating corridor is quick to lock" (seed: u32) {
  expect_quick_in_any_order(random_layout(seed), seed)
}

test "those that come apart a bay at a time are as quick" {
  // These took the longest, of 160,000 layouts, if each split searched the whole corridor.
  seed = each(111_329, 120_434, 150_859, 19_701, 121_915, 41_296, 82_363, 3802, 19_147, 39_601)
  expect_quick_in_any_order(random_layout(seed), seed)
}
