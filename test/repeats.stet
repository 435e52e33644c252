// Times each call on a corridor whose layout repeats, and on lists that repeat their distances, and
// checks the answers. Its argument is the number of nodes, and a table has a fifth as many.

import random
import rigidity { Bar, Framework }

data Case { name: Text, node_count: Size, bars: List<Bar>, essential_count: Int, set_count: Int }

fn cases(count: Size) -> List<Case> {
  var numbers = List.filled_by(count, node => Int(node)), rng = random.new(1)
  rng.shuffle(edit numbers)
  bays = corridor(count).map(bar => Bar { a: numbers[bar.a], b: numbers[bar.b] })
  set_count = count / 4 - 1
  ten_times = strip(count).flat_map(bar => List.filled(10, bar))

  side = count / 5
  var to_earlier = List<Bar>(), to_later = List<Bar>()
  for a in 0..side {
    for b in reverse 0..a { to_earlier.push(Bar { a, b }) }
    for b in reverse a + 1..side { to_later.push(Bar { a, b }) }
  }

  [
    shuffled("corridor", count, bays, 2, set_count),
    shuffled("corridor, both ends", count, from_both_ends(bays), 0, set_count),
    shuffled("strip", count, strip(count), 2 * count - 3, 0),
    shuffled("strip, ten times", count, ten_times, 0, 0),
    full_table("table", side, to_earlier),
    full_table("table, both ends", side, from_both_ends(to_earlier)),
    full_table("table after a strip", side, strip(side) + to_later),
  ]
}

fn shuffled(
  name: Str,
  node_count: Size,
  take bars: List<Bar>,
  essential_count: Int,
  set_count: Int,
) -> Case {
  var rng = random.new(1)
  rng.shuffle(edit bars)
  Case { name, node_count, bars, essential_count, set_count }
}

fn full_table(name: Str, node_count: Size, take bars: List<Bar>) -> Case {
  Case { name, node_count, bars, essential_count: 0, set_count: 1 }
}

// Each bay is 10 long, and has eight sensors. Every two that are at most 8 apart have a bar.
fn corridor(count: Size) -> List<Bar> {
  spots = [(0, 2), (3, 14), (4, 2), (4, 12), (5, 16), (6, 8), (7, 3), (7, 15)]
  points = List.filled_by(count, node => (node / 8 * 10 + spots[node % 8].0, spots[node % 8].1))
  var bars = List<Bar>()
  for a, (x, y) in points {
    for b in a + 1..min(a + 8, count) {
      if (x - points[b].0).pow(2) + (y - points[b].1).pow(2) <= 64 { bars.push(Bar { a, b }) }
    }
  }

  bars
}

fn strip(count: Size) -> List<Bar> {
  List.filled_by(2 * count - 3, i => Bar { a: i / 2, b: i / 2 + 1 + i % 2 })
}

fn from_both_ends(bars: [Bar]) -> List<Bar> {
  bars.flat_map(bar => [bar, Bar { a: bar.b, b: bar.a }])
}

// Returns whether the answers were right.
fn measure(case: Case) -> Bool {
  var times: List<MonotonicTime> = [Clock.monotonic()]
  framework = Framework.of(case.node_count, case.bars)
  times.push(Clock.monotonic())
  essential = framework.essential_bars()
  times.push(Clock.monotonic())
  locking = framework.locking()
  times.push(Clock.monotonic())
  sets = framework.locked_sets()
  times.push(Clock.monotonic())

  // Anchors in one locked set locate just that, and leave the rest to come apart.
  home: List<Int> = sets.first() else [0, 1, 2]
  located = framework.located_nodes(home[..3])
  times.push(Clock.monotonic())

  columns = [Int(case.bars.size)] + List.filled_by(5, i => (times[i + 1] - times[i]).ms())
  print_row(case.name, columns.map(number => "{number}"))
  framework.freedom() == 0
    and framework.redundant().size == case.bars.size - (2 * case.node_count - 3)
    and essential.size == case.essential_count
    and (if case.set_count == 1 { locking is :locked } else { locking is :folds(_, _) })
    and sets.size == case.set_count
    and located == home
}

fn print_row(name: Str, columns: [Text]) {
  Console.print(name.pad_end(20) + columns.map(column => column.pad_start(12)).join(""))
}

fn main() -> u8 {
  count = Env.args().first()?.to_int() else 10_000
  if count < 24 or count % 8 != 0 {
    Log.line("a corridor has to have three or more whole bays of eight sensors")
    return 2
  }

  print_row("{count} nodes, in ms", [
    "bars", "build", "essential", "locking", "locked sets", "located",
  ])
  for case in cases(count) {
    if not measure(case) {
      Log.line("wrong answer for {case.name}")
      return 1
    }
  }

  0
}
