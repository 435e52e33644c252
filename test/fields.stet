// Times the questions about locking and the suggestions from candidates on fields of sensors, and
// checks that their answers agree. Its argument is the number of sensors.

import random
import rigidity { Bar, Framework }
import ../support/bar_lists { all_nodes, shuffled, strip }
import ../support/rows { print_row }

data Field { name: Text, bars: List<Bar> }

fn fields(count: Size) -> List<Field> {
  [
    Field { name: "square", bars: nearest_pairs(count, 1.0, 5 * count) },
    Field { name: "thin square", bars: nearest_pairs(count, 1.0, 3 * count) },
    Field { name: "corridor", bars: nearest_pairs(count, F64(count) / 4.0, 5 * count) },
    Field { name: "wheel", bars: wheel(count) },
    Field { name: "zipper", bars: zipper(count) },
  ]
}

// Scatters sensors over a rectangle whose width is 1, and joins the nearest pairs in random order.
fn nearest_pairs(count: Size, length: F64, bar_count: Size) -> List<Bar> {
  var rng = random.new(1), pairs = List<(F64, Bar)>()
  points = List.filled_by(count, _ => (rng.float() * length, rng.float()))
  for b, (x, y) in points {
    for a, (other_x, other_y) in points[..b] {
      square = (x - other_x) * (x - other_x) + (y - other_y) * (y - other_y)
      if square < 20.0 * length / F64(count) { pairs.push((square, Bar { a, b })) }
    }
  }

  pairs.sort_by(pair => pair.0)
  shuffled(pairs[..bar_count].map(pair => pair.1), rng)
}

// A rim with a spoke to each node. Each search for a fold has to go right round.
fn wheel(count: Size) -> List<Bar> {
  List.filled_by(count - 1, i => Bar { a: 0, b: i + 1 })
    + List.filled_by(count - 1, i => Bar { a: i + 1, b: (i + 1) % (count - 1) + 1 })
}

// A locked strip with a row of teeth along it. Each tooth is two triangles, and shares a node with
// the strip and with each tooth beside it. It only folds once the one before it is gone, so the
// teeth have to be peeled off one at a time. The bars are in random order.
fn zipper(count: Size) -> List<Bar> {
  teeth = count / 5
  length = count - 2 * teeth - 1
  var bars = List<Bar>()
  for b in 0..length {
    for a in max(b - 6, 0)..b { bars.push(Bar { a, b }) }
  }

  for tooth in 0..teeth {
    first = length + 2 * tooth
    bars.push(Bar { a: first, b: first + 1 })
    for tip in [tooth * length / teeth, first + 2] {
      bars.extend([Bar { a: first, b: tip }, Bar { a: first + 1, b: tip }])
    }
  }

  shuffled(bars)
}

// Returns whether the answers agree with each other.
fn measure(count: Size, field: Field) -> Bool {
  framework = Framework.of(count, field.bars)
  anchors = all_nodes(200)

  // It takes no time to say that a field flexes, so that question is put to a rigid one.
  braced = Framework.of(count, field.bars + framework.suggested_bars())

  var times: List<MonotonicTime> = [Clock.monotonic()]
  essential = framework.essential_bars()
  times.push(Clock.monotonic())
  is_locked = braced.locking() is :locked
  times.push(Clock.monotonic())
  sets = framework.locked_sets()
  times.push(Clock.monotonic())
  few = framework.located_nodes(anchors[..3])
  times.push(Clock.monotonic())
  many = framework.located_nodes(anchors)
  times.push(Clock.monotonic())

  columns = List.filled_by(5, i => (times[i + 1] - times[i]).ms()) + [sets.size, many.size]
  print_row("{field.name}, {field.bars.size} bars", columns)
  is_locked == braced.locked_sets().any(nodes => nodes.size == count)
    and sets.all(nodes => not essential.any(bar => nodes.has(bar.a) and nodes.has(bar.b)))
    and Set.of(many).has_all(Set.of(few + anchors))
}

// Two distances for each sensor have been measured, and five more could be.
data Survey { name: Text, bars: List<Bar>, candidates: List<Bar> }

fn surveys(count: Size) -> List<Survey> {
  square = nearest_pairs(count, 1.0, 7 * count)
  corridor = nearest_pairs(count, F64(count) / 4.0, 7 * count)

  // These are already bars, so they need no search.
  back_and_forth = List.filled_by(5 * count, i => {
    a = i / 2 % (count / 2 - 1) + i % 2 * (count / 2)
    Bar { a, b: a + 1 }
  })

  // The first copy of each of these fetches the strip's free pebbles from its other half.
  longer = back_and_forth.map(bar => Bar { a: bar.a, b: min(bar.a + 3, count - 1) })

  [
    Survey { name: "square", bars: square[..2 * count], candidates: square[2 * count..] },
    Survey { name: "corridor", bars: corridor[..2 * count], candidates: corridor[2 * count..] },
    Survey { name: "strip, repeats", bars: strip(count), candidates: back_and_forth },
    Survey { name: "strip", bars: strip(count), candidates: longer },
  ]
}

// Returns whether the suggestions are those that adding the candidates one by one leads to.
fn measure_survey(count: Size, survey: Survey) -> Bool {
  var framework = Framework.of(count, survey.bars)
  start = Clock.monotonic()
  suggested = framework.suggested_bars_from(survey.candidates)
  time = Clock.monotonic() - start

  var chosen = List<Bar>()
  for bar in survey.candidates {
    if framework.add_bar(bar.a, bar.b) is :accepted { chosen.push(bar) }
  }

  columns = [survey.candidates.size, time.ms(), chosen.size, framework.freedom()]
  print_row("{survey.name}, {survey.bars.size} bars", columns)
  suggested == chosen + framework.suggested_bars()
}

fn main() -> u8 {
  count = Env.args().first()?.to_int() else 2000
  if count < 200 {
    Log.line("a field has to have at least 200 sensors")
    return 2
  }

  headings: List<Text> = ["essential", "locking", "locked sets", "3 anchors", "200 anchors"]
  print_row("{count} sensors, in ms", headings + ["sets found", "located"])
  for field in fields(count) {
    if not measure(count, field) {
      Log.line("wrong answer for {field.name}")
      return 1
    }
  }

  print_row("{count} sensors", ["candidates", "ms", "chosen", "others"])
  for survey in surveys(count) {
    if not measure_survey(count, survey) {
      Log.line("wrong suggestions for {survey.name}")
      return 1
    }
  }

  0
}
