// Finds the nodes whose positions follow from those of the anchors.

part proofs/located

import ./bars { Bar }
import ./counting { Nodes, are_nodes, fits, holds, is_ascending }
import ./locked { find_locked_sets }
import ./nodes { has_each }
import ./proofs/lists_and_sets { ascending_nodes_differ, covered_once, strict_subset_is_smaller }
import ./proofs/locked_sets { any_lock_will_do, stays_locked }
import ./scaffold { scaffold_bars, scaffold_locks_nodes }
import ./uniqueness {
  covering, covers_locked_sets, is_largest_around, is_located, is_locked, lists_locked_set,
  with_anchors,
}

// Returns the largest locked set that has all the anchors, when every two of them count as joined.
// With fewer than three, it returns just the anchors.
internal fn find_located(node_count: Size, bars: [Bar], given: [Int]) -> List<Int> {
  spec known = SpecSet.of(given)

  proved require are_nodes(given, node_count), every bar in bars { fits(bar, node_count) }
  claim is_located(bars, known, SpecSet.of(result)), is_ascending(result)
  claim are_nodes(result, node_count)

  anchors = ascending_once(given)
  proof ascending_nodes_differ(anchors)
  prove known.size() == anchors.size
  if anchors.size < 3 { return anchors }

  // The anchors are locked together, so a locked set that has three of them has all.
  var joined = scaffold_bars(anchors)
  spec added = joined
  joined.extend(bars)
  sets = find_locked_sets(node_count, joined)
  three = anchors[..3]
  located = sets.first_where(nodes => has_each(nodes, three)) else anchors
  proof {
    scaffold_locks_nodes(joined, node_count, anchors)
    stays_locked(joined, SpecSet.of(anchors), joined, known)
    three_anchors_pick_the_set(joined, node_count, sets, known, SpecSet.of(three))
    fewer_bars_locate_the_same(bars, added, known, SpecSet.of(located))
  }

  located
}

fn ascending_once(nodes: [Int]) -> List<Int> {
  claim is_ascending(result),
    SpecSet.of(result).has_all(SpecSet.of(nodes)),
    SpecSet.of(nodes).has_all(SpecSet.of(result))

  Set.of(nodes).keys().sorted()
}
