// Times each call on a corridor whose layout repeats, and on lists that repeat their distances, and
// checks the answers. Its argument is the number of nodes, and a table has a fifth as many.

import rigidity { Bar, Framework }
import ../support/bar_lists {
  all_nodes, corridor, eight_to_a_bay, from_both_ends, renumbered, shuffled, strip,
  table_after_strip, table_to_earlier, ten_times_each,
}
import ../support/rows { print_row }

data Case { name: Text, node_count: Size, bars: List<Bar>, essential_count: Int, set_count: Int }

fn cases(count: Size) -> List<Case> {
  bays = renumbered(corridor(eight_to_a_bay, count), shuffled(all_nodes(count)))
  set_count = count / 4 - 1
  side = count / 5
  [
    folding("corridor", count, shuffled(bays), 2, set_count),
    folding("corridor, both ends", count, shuffled(from_both_ends(bays)), 0, set_count),
    folding("strip", count, shuffled(strip(count)), 2 * count - 3, 0),
    folding("strip, ten times", count, shuffled(ten_times_each(strip(count))), 0, 0),
    full_table("table", side, table_to_earlier(side)),
    full_table("table, both ends", side, from_both_ends(table_to_earlier(side))),
    full_table("table after a strip", side, table_after_strip(side)),
  ]
}

// A case that's rigid, but folds.
fn folding(name: Str, node_count: Size, bars: [Bar], essential_count: Int, set_count: Int) -> Case {
  Case { name, node_count, bars, essential_count, set_count }
}

fn full_table(name: Str, node_count: Size, take bars: List<Bar>) -> Case {
  Case { name, node_count, bars, essential_count: 0, set_count: 1 }
}

// Returns whether the answers were right.
fn measure(case: Case) -> Bool {
  var times: List<MonotonicTime> = [Clock.monotonic()]
  framework = Framework.of(case.node_count, case.bars)
  times.push(Clock.monotonic())
  essential = framework.essential_bars()
  times.push(Clock.monotonic())
  locking = framework.locking()
  times.push(Clock.monotonic())
  sets = framework.locked_sets()
  times.push(Clock.monotonic())

  // Anchors in one locked set locate just that, and leave the rest to come apart.
  home: List<Int> = sets.first() else [0, 1, 2]
  located = framework.located_nodes(home[..3])
  times.push(Clock.monotonic())

  columns = [Int(case.bars.size)] + List.filled_by(5, i => (times[i + 1] - times[i]).ms())
  print_row(case.name, columns)
  framework.freedom() == 0
    and framework.redundant().size == case.bars.size - (2 * case.node_count - 3)
    and essential.size == case.essential_count
    and (if case.set_count == 1 { locking is :locked } else { locking is :folds(_, _) })
    and sets.size == case.set_count
    and located == home
}

fn main() -> u8 {
  count = Env.args().first()?.to_int() else 10_000
  if count < 24 or count % 8 != 0 {
    Log.line("a corridor has to have three or more whole bays of eight sensors")
    return 2
  }

  print_row("{count} nodes, in ms", [
    "bars", "build", "essential", "locking", "locked sets", "located",
  ])
  for case in cases(count) {
    if not measure(case) {
      Log.line("wrong answer for {case.name}")
      return 1
    }
  }

  0
}
