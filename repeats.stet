// Tells which bars repeat a distance, in a fixed time for each, so that no repeat costs a search.

import ./bars { Bar }

// A set of pairs of nodes. Each mask stands for one node's pairs with 64 others, which keeps a full
// table small enough for the processor's cache. A Set of its bars takes five times as long.
type Distances { masks: Map<(Int, Int), u64> = Map() }

fn key_of(a: Int, b: Int) -> (Int, Int) { (min(a, b), max(a, b).floor_div(64)) }

fn bit_of(a: Int, b: Int) -> u64 { u64(1) << max(a, b).floor_mod(64) }

// Adds a bar's distance, and returns whether it's new.
fn Distances.add(edit self, bar: Bar) -> Bool {
  edit mask = @masks.get_or_insert(key_of(bar.a, bar.b), 0)
  bit = bit_of(bar.a, bar.b)
  is_new = (mask & bit) == 0
  mask |= bit
  is_new
}

// Returns the first bar of each distance that isn't among the known ones.
internal fn new_distances(bars: [Bar], known: [Bar] = []) -> List<Bar> {
  var seen = Distances {}, firsts = List<Bar>()
  for bar in known { _ = seen.add(bar) }
  for bar in bars {
    if seen.add(bar) { firsts.push(bar) }
  }

  firsts
}

// Reads one list of bars from its start, but only as far as it's asked about.
pub type Repeats { seen: Distances, pub readonly read_count: Size }

internal fn Repeats.new() -> Repeats { Repeats { seen: Distances {}, read_count: 0 } }

// Returns whether a bar that hasn't been read yet has the distance of an earlier one.
internal fn Repeats.is_repeat(edit self, bars: [Bar], at: Size) -> Bool {
  for skipped in @read_count..at { _ = @seen.add(bars[skipped]) }
  @read_count = at + 1
  not @seen.add(bars[at])
}
