// Tells which bars repeat a distance, in a fixed time for each, so that no repeat costs a search.

import ./bars { Bar, connects }
import ./counting { joins }

// The ends of a bar in ascending order. Two bars are copies just when they have the same Distance.
data Distance { low: Int, high: Int }

fn distance_of(bar: Bar) -> Distance {
  Distance { low: min(bar.a, bar.b), high: max(bar.a, bar.b) }
}

// A large set of distances. Each mask stands for those from one node to 64 others, which keeps a
// full table small enough for the processor's cache. A plain Set takes five times as long.
type Distances { masks: Map<(Int, Int), u64> = Map() }

fn key_of(distance: Distance) -> (Int, Int) { (distance.low, distance.high >> 6) }

fn bit_of(distance: Distance) -> u64 { u64(1) << (distance.high & 63) }

spec fn Distances.has(self, bar: Bar) -> Bool {
  @masks.get(key_of(distance_of(bar))) is some(mask) and (mask & bit_of(distance_of(bar))) != 0
}

spec fn Distances.are_those_of(self, bars: [Bar]) -> Bool {
  every bar: Bar { @has(bar) == joins(bars, bar.a, bar.b) }
}

// Adds a bar's distance, and returns whether it's new.
fn Distances.add(edit self, bar: Bar) -> Bool {
  claim result == not (old self).has(bar)
  claim every other: Bar {
    @has(other) == ((old self).has(other) or connects(bar, other.a, other.b))
  }

  distance = distance_of(bar)
  edit mask = @masks.get_or_insert(key_of(distance), 0)
  bit = bit_of(distance)
  is_new = (mask & bit) == 0
  mask |= bit
  is_new
}

fn Distances.of(bars: [Bar]) -> Distances {
  claim result.are_those_of(bars)

  var distances = Distances {}
  for at, bar in bars {
    invariant distances.are_those_of(bars[..at])

    _ = distances.add(bar)
  }

  distances
}

// Drops every copy of the excluded bars, whichever way round. Other repeats stay.
internal fn without_copies_of(bars: [Bar], excluded: [Bar]) -> List<Bar> {
  claim result == bars.filter(bar => not joins(excluded, bar.a, bar.b))

  // Callers only exclude accepted distances, which are too few to gain from masks. They may
  // come in many copies, so no second list is made of them.
  var dropped = Set<Distance>()
  dropped.reserve(min(excluded.size, bars.size))
  for at, bar in excluded {
    invariant every other: Bar {
      dropped.has(distance_of(other)) == joins(excluded[..at], other.a, other.b)
    }

    dropped.add(distance_of(bar))
  }

  bars.filter(bar => not dropped.has(distance_of(bar)))
}

// Returns the first copy of each distance, unless one of the known bars already has it.
internal fn first_copies(bars: [Bar], known: [Bar] = []) -> List<Bar> {
  claim every bar in result { bars.has(bar) and not joins(known, bar.a, bar.b) }
  claim every bar in bars { joins(known, bar.a, bar.b) or joins(result, bar.a, bar.b) }
  claim every at, bar in result { not joins(result[..at], bar.a, bar.b) }

  if bars.is_empty() { return [] }
  var seen = Distances.of(known), firsts = List<Bar>()
  for bar in bars {
    invariant seen.are_those_of(known + firsts)

    if seen.add(bar) { firsts.push(bar) }
  }

  firsts
}

// Reads one list of bars from its start, but only as far as it's asked about.
pub type Repeats { seen: Distances, pub readonly read_count: Size }

internal fn Repeats.new() -> Repeats { Repeats { seen: Distances {}, read_count: 0 } }

pub spec fn Repeats.is_reading(self, bars: [Bar]) -> Bool {
  @read_count <= bars.size and @seen.are_those_of(bars[..@read_count])
}

// Returns whether a bar that hasn't been read yet has the distance of an earlier one.
internal fn Repeats.is_repeat(edit self, bars: [Bar], at: Size) -> Bool {
  proved require @is_reading(bars), @read_count <= at < bars.size
  claim @is_reading(bars), @read_count == at + 1
  claim result == joins(bars[..at], bars[at].a, bars[at].b)

  for skipped in @read_count..at {
    invariant @seen.are_those_of(bars[..skipped])

    _ = @seen.add(bars[skipped])
  }

  @read_count = at + 1
  not @seen.add(bars[at])
}
