// Why the pieces that come off a window come off the whole set too.

part of peeling

// Whether a list has just a set's nodes that are outside a window or stay attached to its rim.
spec fn is_left_of(rest: [Int], set: [Int], window: Window, attached: [Int]) -> Bool {
  is_ascending(rest) and every node: Int {
    rest.has(node) == (set.has(node) and (attached.has(node) or not window.nodes.has(node)))
  }
}

// Only one piece has the rim, so that has all that a locked set from outside has in the window.
proof fn set_stays_in_one_piece(
  bars: [Bar],
  joined: [Bar],
  whole: Nodes,
  window: Window,
  attached: List<Int>,
  others: [List<Int>],
  set: Nodes,
) {
  spec inside = SpecSet.of(window.nodes)
  spec rim = SpecSet.of(window.rim)

  require window.is_on(bars, whole), keeps_distances(bars, joined, inside)
  require is_locked(joined, rim), rim.size() >= 4, covers(attached, rim)
  require refines(joined, [window.nodes], others + [attached])
  require is_locked(bars, set), set.size() >= 4, whole.has_all(set), not covers(window.nodes, set)

  claim covers(attached, set.intersection(inside))

  spec near = in_view(set, inside, rim)

  // A caller's build needs this step (slow/prove-as-user.sh).
  rim_serves_subset(bars, whole, set, inside, rim)
  locked_rim_will_do(bars, joined, set, inside, rim)
  prove covers(window.nodes, near) and near.has_all(rim) and near.size() >= 4
  prove covering(others, rim) == 0
  prove covering(others, near) == 0
}

proof fn window_splits_set(
  bars: [Bar],
  joined: [Bar],
  node_count: Size,
  whole: List<Int>,
  window: Window,
  attached: List<Int>,
  others: [List<Int>],
) {
  spec inside = SpecSet.of(window.nodes)
  spec rim = SpecSet.of(window.rim)

  require is_piece(whole, node_count), is_piece(attached, node_count)
  require window.is_on(bars, SpecSet.of(whole)), keeps_distances(bars, joined, inside)
  require is_locked(joined, rim), rim.size() >= 4, covers(attached, rim)
  require refines(joined, [window.nodes], others + [attached]), attached.size < window.nodes.size

  claim every rest: List<Int> {
    if is_left_of(rest, whole, window, attached) { 4 <= rest.size < whole.size }
  } by {
    prove SpecSet.of(rest).has_all(rim) and not SpecSet.of(attached).has_all(inside)
    strict_subset_is_smaller(SpecSet.of(rest), SpecSet.of(whole))
  }

  claim every rest: List<Int> {
    if is_left_of(rest, whole, window, attached) { refines(bars, [whole], others + [rest]) }
  } by {
    prove every set: Nodes {
      if set.size() >= 3 { covering(others + [rest], set) <= covering([whole], set) }
    } by {
      // Within the window, the rest takes the place of the attached piece.
      prove covering(others + [attached], set) <= covering([window.nodes], set)
    }

    prove every set: Nodes {
      if set.size() >= 4 and is_locked(bars, set) and covers(whole, set) {
        covering(others + [rest], set) >= 1
      }
    } by {
      if covers(window.nodes, set) {
        stays_locked(bars, set, joined, set)
      } else {
        set_stays_in_one_piece(bars, joined, SpecSet.of(whole), window, attached, others, set)
      }
    }
  }
}

proof fn last_refines(
  bars: [Bar],
  whole: List<Int>,
  peeled: [List<Int>],
  last: List<Int>,
  others: [List<Int>],
  rest: List<Int>,
) {
  require refines(bars, [whole], peeled + [last]), refines(bars, [last], others + [rest])
  claim refines(bars, [whole], peeled + others + [rest])
}

// A window's links are enough to find its rim.
proof fn links_show_rim(links: [List<Link>], bars: [Bar], set: Nodes, window: Window) {
  require are_links_of(links, bars), has_links_for(links, bars), are_nodes(window.nodes, links.size)
  require is_ascending(window.nodes), every node in window.nodes { set.has(node) }
  require is_ascending(window.rim), every node in window.rim { window.nodes.has(node) }
  require 4 <= window.rim.size <= window.nodes.size
  require every node in window.nodes {
    every link in links[node] {
      if set.has(link.neighbor) { window.nodes.has(link.neighbor) or window.rim.has(node) }
    }
  }

  claim window.is_on(bars, set)
}
