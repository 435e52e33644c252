// Distances that are given more than once.

import rigidity { Bar, Framework }
import ./shapes { bars_of, framework_of, from_both_ends, shuffled }
import ./work { run_within }

fn strip(count: Size) -> List<Bar> {
  List.filled_by(2 * count - 3, i => Bar { a: i / 2, b: i / 2 + 1 + i % 2 })
}

// Each node is measured to every earlier one, latest first, from both ends.
fn table_from_both_ends(count: Size) -> List<Bar> {
  var bars = List<Bar>()
  for a in 1..count {
    for b in reverse 0..a { bars.push(Bar { a, b }) }
  }

  from_both_ends(bars)
}

fn table_after_strip(count: Size) -> List<Bar> {
  var bars = strip(count)
  for a in 0..count {
    for b in reverse a + 1..count { bars.push(Bar { a, b }) }
  }

  bars
}

test "a repeat is redundant, and keeps its first copy from being essential" {
  framework = framework_of(3, [(0, 1), (1, 2), (2, 0), (1, 0)])
  expect framework.redundant() == bars_of([(1, 0)])
  expect framework.essential_bars() == bars_of([(1, 2), (2, 0)])
}

test "repeats are listed in their turn and as given, and have overbraced sets" {
  var framework = Framework.of(4, table_from_both_ends(4))
  expect framework.accepted() == bars_of([(1, 0), (2, 1), (2, 0), (3, 2), (3, 1)])
  expect framework.redundant() == bars_of([(0, 1), (1, 2), (0, 2), (2, 3), (1, 3), (3, 0), (0, 3)])
  expect framework.overbraced_set(0, 1) == [0, 1]
  expect framework.overbraced_set(0, 3) == [0, 1, 2, 3]
}

test "a strip with each bar given ten times, shuffled, is quick" {
  bars = shuffled(strip(2000).flat_map(bar => List.filled(10, bar)), 1)
  framework = run_within(50ms, () => Framework.of(2000, bars))
  expect framework.freedom() == 0 and framework.redundant().size == 9 * 3997
  expect run_within(50ms, () => framework.essential_bars()).is_empty()
  expect run_within(300ms, () => framework.locking()) == :folds(1, 2)
  expect run_within(50ms, () => framework.locked_sets()).is_empty()
  expect run_within(50ms, () => framework.located_nodes([0, 1, 2])) == [0, 1, 2]
}

test "a full table with repeats is quick" {
  bars = if each(true, false) { table_from_both_ends(600) } else { table_after_strip(600) }
  all = List.filled_by(600, node => Int(node))
  framework = run_within(200ms, () => Framework.of(600, bars))
  expect framework.freedom() == 0
  expect run_within(200ms, () => framework.essential_bars()).is_empty()
  expect run_within(200ms, () => framework.locking()) == :locked
  expect run_within(200ms, () => framework.locked_sets()) == [all]
  expect run_within(200ms, () => framework.located_nodes([0, 1, 2])) == all
}
