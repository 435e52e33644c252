// Limits the work of building a framework, and of asking about it. A test counts CPU time in steps,
// so these limits don't depend on the machine.

import random
import rigidity { Bar, Framework }
import ../support/bar_lists { shuffled }
import ./shapes { all_bars }
import ./work { run_within }

test "every distance among 1,000 sensors, in random order, is taken in well under a second" {
  bars = shuffled(all_bars(1000))
  framework = run_within(500ms, () => Framework.of(1000, bars))
  expect framework.is_rigid() and framework.redundant().size == 499_500 - 1997
}

test "the essential bars are as quick to find among every distance" {
  bars = shuffled(all_bars(1000))
  framework = Framework.of(1001, bars + [Bar { a: 1000, b: 7 }])
  expect run_within(500ms, () => framework.essential_bars()) == [Bar { a: 1000, b: 7 }]
}

test "a long strip isn't searched again from its start for each redundant bar" {
  framework = Framework.of(1000, all_bars(1000).filter(bar => bar.b - bar.a <= 6))
  expect run_within(2ms, () => framework.essential_bars()).is_empty()
}

test "10,000 candidates for 2,000 sensors with 4,000 distances take well under a second" {
  // The sensors are in rows of 40, and each is in range of those up to three steps away.
  near_pairs = all_bars(2000).filter(bar => {
    (bar.a / 40 - bar.b / 40).abs() + (bar.a % 40 - bar.b % 40).abs() <= 3
  })

  in_range = shuffled(near_pairs)
  framework = Framework.of(2000, in_range[..4000])
  candidates = in_range[4000..14_000]
  suggested = run_within(200ms, () => framework.suggested_bars_from(candidates))
  expect suggested.size == framework.freedom()
}

type GroupCount = Int where 1 <= it <= 4

// Splits the nodes into groups, in each of which most pairs have a bar and a few have two. If the
// groups are hinged, each shares a node with the next.
fn dense_bars(node_count: Size, group_count: GroupCount, is_hinged: Bool, seed: Int) -> List<Bar> {
  var rng = random.new(seed), bars = List<Bar>()
  for group in 0..group_count {
    first = group * node_count / group_count
    end = min((group + 1) * node_count / group_count + Int(is_hinged), node_count)
    for pair in all_bars(end - first) {
      (a, b) = (first + pair.a, first + pair.b)
      if rng.chance(0.8) { bars.push(Bar { a, b }) }
      if rng.chance(0.1) { bars.push(Bar { a: b, b: a }) }
    }
  }

  shuffled(bars, rng)
}

test "a dense framework takes under a microsecond a bar, in any order" (
  group_count: GroupCount,
  is_hinged: Bool,
  is_nearest_first: Bool,
  seed: u32,
) {
  var bars = dense_bars(400, group_count, is_hinged, seed)
  if is_nearest_first { bars.sort_by_int(bar => (bar.a - bar.b).abs()) }
  framework = run_within(1us * bars.size, () => Framework.of(400, bars))
  expect framework.clusters().size == group_count
  expect framework.freedom() == (group_count - 1) * if is_hinged { 1 } else { 3 }
}
