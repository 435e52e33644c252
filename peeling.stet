// Peels pieces off a large set that comes apart a little at a time.
//
// A corridor may lose one bay in each round, and splitting all of it for each bay would take cubic
// time. So this splits just a window, which is a few nodes beside those that were last lost. A
// scaffold on the window's rim stands in for everything outside, so whatever comes off the window
// comes off the whole set too. Peeling may miss some pieces, which a later round then finds.

part proofs/peeling

import ./bars { Bar, Link, are_links_of, has_links_for, links_by_node }
import ./counting { Nodes, are_nodes, fits, holds_all, is_ascending }
import ./nodes { has_each, membership, other_nodes }
import ./proofs/braced { keeps_distances }
import ./proofs/links { are_mutual }
import ./proofs/lists_and_sets { strict_subset_is_smaller }
import ./proofs/locked_sets { stays_locked }
import ./proofs/rims { in_view, is_rim, locked_rim_will_do, rim_serves_subset }
import ./queue { Queue }
import ./scaffold { scaffold_bars, scaffold_locks_nodes }
import ./splitting { are_pieces, bars_among, is_piece, refines, split }
import ./uniqueness { covering, covers, is_locked }

// These sizes only affect the time. The first window has a few bays of a narrow corridor.
const first_window_size = 32

// If nothing comes off a window, the next is this many times as large. At this rate, the windows
// that were too small add only about a third to the nodes that are split.
const window_growth = 4

// A piece that's no larger than a few windows costs little more to split whole.
const small_piece_size = 4 * first_window_size

// Some of a set's nodes. The rim has each of them that has a bar to the rest of the set.
data Window { nodes: List<Int>, rim: List<Int> }

spec fn Window.is_on(self, bars: [Bar], set: Nodes) -> Bool {
  is_ascending(@nodes)
    and is_ascending(@rim)
    and 4 <= @rim.size <= @nodes.size
    and set.has_all(SpecSet.of(@nodes))
    and is_rim(bars, set, SpecSet.of(@nodes), SpecSet.of(@rim))
}

// Splits a set, and peels any piece that's still large and has most of it.
internal fn split_and_peel(node_count: Size, bars: [Bar], nodes: [Int]) -> List<List<Int>>? {
  proved require is_piece(nodes, node_count), holds_all(SpecSet.of(nodes), bars)
  proved require every bar in bars { fits(bar, node_count) }
  claim match result {
    some(pieces) =>
      are_pieces(pieces, node_count, nodes.size - 1) and refines(bars, [nodes], pieces)
    none => is_locked(bars, SpecSet.of(nodes))
  }

  var pieces = try split(node_count, bars, nodes)

  // A piece can only be halved a few times, so the rounds are quick enough for one that has been.
  large = max(nodes.size / 2, small_piece_size)
  at = pieces.find_where(piece => piece.size > large) else return pieces
  rest = take_piece(edit pieces, at)
  pieces + peel(node_count, bars, rest, other_nodes(nodes, rest))
}

// Splits more pieces off a set that has just lost some nodes, for as long as each loss leads to
// another nearby.
fn peel(
  node_count: Size,
  bars: [Bar],
  take rest: List<Int>,
  take lost: List<Int>,
) -> List<List<Int>> {
  proved require is_piece(rest, node_count), are_nodes(lost, node_count)
  proved require every bar in bars { fits(bar, node_count) }
  claim are_pieces(result, node_count, old rest.size), refines(bars, [old rest], result)

  links = links_by_node(node_count, bars)
  var peeled = List<List<Int>>(), size: Size = first_window_size

  // A window on over half of the set would save little, since the next round splits all of it.
  while size <= rest.size / 2 {
    invariant is_piece(rest, node_count), rest.size <= old rest.size
    invariant are_nodes(lost, node_count), size > 0
    invariant are_pieces(peeled, node_count, old rest.size)
    invariant refines(bars, [old rest], peeled + [rest])
    decreases (rest.size, rest.size - size)

    if window_beside(links, rest, lost, size, proof_only(bars)) is some(window)
        and split_window(node_count, bars, window, proof_only(rest)) is some((attached, others)) {
      spec before = rest
      lost = other_nodes(window.nodes, attached)
      rest = other_nodes(rest, lost)
      prove is_left_of(rest, before, window, attached)
      proof last_refines(bars, old rest, peeled, before, others, rest)
      peeled.append(others)
      size = first_window_size
    } else {
      size *= window_growth
    }
  }

  peeled + [rest]
}

// Splits a window with its rim locked, which is the most that the bars outside could do for it.
// Returns the piece that has the rim, and the others, or none if the whole window is locked.
fn split_window(
  node_count: Size,
  bars: [Bar],
  window: Window,
  set: ProofOnly<List<Int>>,
) -> (List<Int>, List<List<Int>>)? {
  proved require is_piece(set, node_count), window.is_on(bars, SpecSet.of(set))
  proved require window.nodes.size <= set.size
  proved require every bar in bars { fits(bar, node_count) }
  claim if result is some((attached, others)) {
    are_pieces(others, node_count, set.size) and every rest: List<Int> {
      if is_left_of(rest, set, window, attached) {
        4 <= rest.size < set.size and refines(bars, [set], others + [rest])
      }
    }
  }

  joined = scaffold_bars(window.rim) + bars_among(node_count, bars, window.nodes)
  var pieces = try split(node_count, joined, window.nodes)
  proof scaffold_locks_nodes(joined, node_count, window.rim)

  // The rim is a locked set, so just one piece has it.
  prove covering(pieces, SpecSet.of(window.rim)) == 1
  at = pieces.find_where(piece => has_each(piece, window.rim)) else panic("a locked rim was split")
  attached = take_piece(edit pieces, at)
  proof window_splits_set(bars, joined, node_count, set, window, attached, pieces)
  (attached, pieces)
}

fn take_piece(edit pieces: List<List<Int>>, at: Size) -> List<Int> {
  proved require at < pieces.size
  claim result == (old pieces)[at], every piece in pieces { (old pieces).has(piece) }
  claim every set: Nodes {
    covering(old pieces, set) == covering(pieces + [result], set)
  }

  pieces.remove(at)
}

// Returns a window on about this many of a set's nodes, or none if it finds fewer than four.
fn window_beside(
  links: [List<Link>],
  set: [Int],
  lost: [Int],
  size: Size,
  bars: ProofOnly<List<Bar>>,
) -> Window? {
  proved require are_links_of(links, bars), has_links_for(links, bars)
  proved require is_ascending(set), are_nodes(set, links.size), are_nodes(lost, links.size)
  claim if result is some(window) { window.is_on(bars, SpecSet.of(set)) }
  claim if result is some(window) { window.nodes.size <= set.size }

  is_member = membership(links.size, set)
  near = nearest_members(links, is_member, lost, size)
  nodes = set.filter(node => near.has(node))
  window = Window { rim: rim_among(nodes, links, is_member, near), nodes }
  if window.rim.size < 4 { return none }

  // A caller's build needs this step (slow/prove-as-user.sh).
  proof links_show_rim(links, bars, SpecSet.of(set), window)
  window
}

// The rim takes the farthest four too, since a split only keeps locked sets of four or more.
fn rim_among(nodes: [Int], links: [List<Link>], is_member: [Bool], near: Queue) -> List<Int> {
  proved require are_mutual(links), is_member.size == links.size
  proved require is_ascending(nodes), are_nodes(nodes, links.size)
  claim is_ascending(result), result.size <= nodes.size, every node in result { nodes.has(node) }
  claim every node in nodes {
    every link in links[node] {
      if is_member[link.neighbor] { near.nodes.has(link.neighbor) or result.has(node) }
    }
  }

  farthest = near.nodes.last_items(4)
  nodes.filter(node => farthest.has(node) or leads_out(links[node], is_member, near))
}

fn leads_out(own_links: [Link], is_member: [Bool], near: Queue) -> Bool {
  proved require every link in own_links { link.neighbor < is_member.size }

  own_links.any(link => is_member[link.neighbor] and not near.has(link.neighbor))
}

// Walks outward from the lost nodes until it has come to enough members.
fn nearest_members(links: [List<Link>], is_member: [Bool], lost: [Int], count: Size) -> Queue {
  proved require are_mutual(links), is_member.size == links.size, are_nodes(lost, links.size)

  var near = Queue.new(links.size)
  for at in 0..lost.size + count {
    node = lost.get(at) else near.nodes.get(at - lost.size) else break

    // A hub's neighbors would fill the window, and they needn't be near at all.
    if links[node].size > count / 2 { continue }
    for link in links[node] {
      if is_member[link.neighbor] { near.add(link.neighbor) }
    }

    if near.nodes.size >= count { break }
  }

  near
}
