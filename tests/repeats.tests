// Distances that are given more than once.

import rigidity { Bar, Framework }
import ../support/bar_lists {
  all_nodes, from_both_ends, shuffled, strip, table_after_strip, table_to_earlier, ten_times_each,
}
import ./shapes { all_bars, bars_of, framework_of, patchwork, random_bars, rearranged }
import ./work { enough_for, run_within }

test "a repeat is redundant, and keeps its first copy from being essential" {
  framework = framework_of(3, [(0, 1), (1, 2), (2, 0), (1, 0)])
  expect framework.redundant() == bars_of([(1, 0)])
  expect framework.essential_bars() == bars_of([(1, 2), (2, 0)])
}

test "repeats are listed in their turn and as given, and have overbraced sets" {
  var framework = Framework.of(4, from_both_ends(table_to_earlier(4)))
  expect framework.accepted() == bars_of([(1, 0), (2, 1), (2, 0), (3, 2), (3, 1)])
  expect framework.redundant() == bars_of([(0, 1), (1, 2), (0, 2), (2, 3), (1, 3), (3, 0), (0, 3)])
  expect framework.overbraced_set(0, 1) == [0, 1]
  expect framework.overbraced_set(0, 3) == [0, 1, 2, 3]
}

test "a copy of a redundant bar has that bar's set, and a copy of an accepted one has its ends" {
  var framework = framework_of(4, [(0, 1), (1, 2), (2, 3), (3, 0), (0, 2), (1, 3)])
  expect framework.add_bar(3, 1) == :redundant([0, 1, 2, 3])
  expect framework.add_bar(2, 0) == :redundant([0, 2])
  expect framework.redundant() == bars_of([(1, 3), (3, 1), (2, 0)])
}

test "distances to nodes that are 64 apart aren't taken for repeats" {
  pairs = [(0, 1), (0, 65), (129, 0), (64, 65), (0, 64), (0, 63), (65, 0), (0, 129)]
  framework = framework_of(130, pairs)
  expect framework.freedom() == 251
  expect framework.redundant() == bars_of([(65, 0), (0, 129)])
  expect framework.essential_bars() == bars_of([(0, 1), (64, 65), (0, 64), (0, 63)])
}

test "a strip with each bar given ten times, shuffled, is quick" {
  bars = shuffled(ten_times_each(strip(2000)))
  framework = run_within(50ms, () => Framework.of(2000, bars))
  expect framework.freedom() == 0 and framework.redundant().size == 9 * 3997
  expect run_within(50ms, () => framework.essential_bars()).is_empty()
  expect run_within(300ms, () => framework.locking()) == :folds(1, 2)
  expect run_within(50ms, () => framework.locked_sets()).is_empty()
  expect run_within(50ms, () => framework.located_nodes([0, 1, 2])) == [0, 1, 2]
}

test "a full table with repeats is quick" {
  bars = if each(true, false) {
    from_both_ends(table_to_earlier(600))
  } else {
    table_after_strip(600)
  }

  all = all_nodes(600)
  framework = run_within(200ms, () => Framework.of(600, bars))
  expect framework.freedom() == 0
  expect run_within(200ms, () => framework.essential_bars()).is_empty()
  expect run_within(200ms, () => framework.locking()) == :locked
  expect run_within(200ms, () => framework.locked_sets()) == [all]
  expect run_within(200ms, () => framework.located_nodes([0, 1, 2])) == all
}

type Shape = strip | band | full_table | patchwork | random_bars
type Repeating = at_once | afterward | backward | all_mixed

fn bars_with_repeats(shape: Shape, repeating: Repeating, seed: Int) -> List<Bar> {
  bars = match shape {
    :strip => strip(600)
    :band => all_bars(400).filter(bar => bar.b - bar.a <= 3)
    :full_table => table_to_earlier(120)
    :patchwork => patchwork(300, seed)
    :random_bars => random_bars(300, 700, seed)
  }

  match repeating {
    :at_once => from_both_ends(bars)
    :afterward => bars + rearranged(bars, seed)
    :backward => bars + bars.reversed()
    :all_mixed => rearranged(bars + bars + bars, seed)
  }
}

fn without_repeats(bars: [Bar]) -> List<Bar> {
  var pairs = Set<(Int, Int)>(), firsts = List<Bar>()
  for bar in bars {
    if pairs.add((min(bar.a, bar.b), max(bar.a, bar.b))) { firsts.push(bar) }
  }

  firsts
}

type Call = build | suggest_from | essential_bars | locking | locked_sets | located_nodes

fn make_call(call: Call, framework: Framework, bars: [Bar]) {
  match call {
    :build => _ = Framework.of(framework.node_count(), bars)
    :suggest_from => _ = Framework.new(framework.node_count()).suggested_bars_from(bars)
    :essential_bars => _ = framework.essential_bars()
    :locking => _ = framework.locking()
    :locked_sets => _ = framework.locked_sets()
    :located_nodes => _ = framework.located_nodes([0, 1, 2])
  }
}

test "repeats add only a little work for each bar of the list, in any call" {
  shape = each(Shape.all)
  repeating = each(Repeating.all)
  bars = bars_with_repeats(shape, repeating, each(1..=2))
  firsts = without_repeats(bars)
  node_count = 1 + (bars.map(bar => max(bar.a, bar.b)).max() else 0)
  plain = Framework.of(node_count, firsts)
  repeated = Framework.of(node_count, bars)

  call = each(Call.all)
  limit = enough_for(() => make_call(call, plain, firsts)) + 1us * bars.size / 10
  run_within(limit, () => make_call(call, repeated, bars))
}

test "an accepted bar takes little work to add again, or to ask about" (seed: u32) {
  whole = Framework.of(1000, strip(1000))
  again = rearranged(whole.accepted(), seed)
  spare = run_within(1us * again.size, () => {
    var framework = copy whole
    for bar in again {
      _ = framework.add_bar(bar.a, bar.b)
      _ = framework.overbraced_set(bar.a, bar.b)
    }

    copy framework.redundant()
  })

  expect spare == again
}
