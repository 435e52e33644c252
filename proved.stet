// Rules that compare several frameworks or calls. This file is only here for its proofs.

import ./counting { fits, fixes, is_ascending, is_overbraced_set, is_sparse, joins }
import ./proofs/accepted { accepted_only_grows }
import ./proofs/anchors { located_set_only_grows }
import ./proofs/candidates { chosen_only_grows, no_choice_is_larger }
import ./proofs/choices { essential_bar_is_missed }
import ./proofs/exchange { lists_agree, replacement_is_no_smaller, replaces }
import ./proofs/lists_and_sets { same_set_same_list }
import ./proofs/locked_sets { locked_sets_agree, one_cluster_covers }
import ./proofs/rigid_sets { overbraced_set_stays }
import ./rigidity { Bar, BarError, Framework }
import ./uniqueness { covering }

// Whether two frameworks have the same nodes and bars, whatever their order, direction or repeats.
pub spec fn are_same_graph(one: Framework, other: Framework) -> Bool {
  one.node_count() == other.node_count()
    and (every bar in one.all_bars() { joins(other.all_bars(), bar.a, bar.b) })
    and every bar in other.all_bars() { joins(one.all_bars(), bar.a, bar.b) }
}

pub proof fn order_changes_no_freedom(one: Framework, other: Framework) {
  require are_same_graph(one, other)
  claim one.freedom() == other.freedom()

  // One's accepted bars fix all of the other's, so it has no fewer of them.
  either_will_do(one, other)
  replacement_is_no_smaller(one.accepted(), other.accepted(), one.node_count())

  // The same goes the other way round.
  either_will_do(other, one)
  replacement_is_no_smaller(other.accepted(), one.accepted(), one.node_count())
}

pub proof fn order_changes_no_cluster(one: Framework, other: Framework) {
  require are_same_graph(one, other)
  claim if one.clusters() returns ours and other.clusters() returns theirs { ours == theirs }

  either_will_do(one, other)
  either_will_do(other, one)
  if one.clusters() returns ours and other.clusters() returns theirs {
    prove every nodes in ours { theirs.has(nodes) } by {
      lists_agree(one.accepted(), other.accepted(), one.node_count(), nodes)
    }

    // The same goes the other way round, and there's only one way to sort them.
    prove every nodes in theirs { ours.has(nodes) }

    same_members_sorted(ours, theirs, (x, y) => x < y)
  }
}

proof fn either_will_do(one: Framework, other: Framework) {
  require are_same_graph(one, other)
  claim replaces(one.accepted(), other.accepted())
}

// Each call that can edit a framework.
pub type Call = add_node | add_bar(Bar) | overbraced_set(Bar)

// Whatever calls follow a redundant bar, and even if some fail, its set is the one that it came
// with.
pub fn later_calls_keep_the_set(take framework: Framework, bar: Bar, calls: [Call]) -> Bool
    fails BarError {
  claim if fits(bar, (old framework).node_count()) { succeeds and result }

  :redundant(nodes) = framework.add_bar(bar.a, bar.b) else return true
  for call in calls {
    match call {
      :add_node => _ = framework.add_node()
      :add_bar(other) => _ = framework.add_bar(other.a, other.b) catch _ {}
      :overbraced_set(other) => _ = framework.overbraced_set(other.a, other.b) catch _ {}
    }
  }

  has_set(edit framework, bar, nodes, proof_only((old framework).accepted()))
}

// A caller of Framework.of can ask for the set that add_bar would have returned at a bar's turn.
pub fn a_list_keeps_each_set(node_count: Size, given: [Bar], at: Size) -> Bool fails BarError {
  require at < given.size
  claim if every bar in given { fits(bar, node_count) } { succeeds and result }

  var partial = Framework.of(node_count, given[..at]), whole = Framework.of(node_count, given)
  :redundant(nodes) = partial.add_bar(given[at].a, given[at].b) else return true
  proof accepted_only_grows(given, at)
  has_set(edit whole, given[at], nodes, proof_only(partial.accepted()))
}

// Asks for the overbraced set of a bar, which had these nodes when there were only the earlier
// bars.
fn has_set(edit framework: Framework, bar: Bar, nodes: [Int], earlier: ProofOnly<List<Bar>>) -> Bool
    fails BarError {
  proved require earlier.is_prefix_of(framework.accepted()), fits(bar, framework.node_count())
  proved require is_overbraced_set(earlier, bar, SpecSet.of(nodes)), is_ascending(nodes)
  claim succeeds and result

  proof overbraced_set_stays(earlier, framework.accepted()[earlier.size..], bar, SpecSet.of(nodes))
  asked = framework.overbraced_set(bar.a, bar.b) else return false
  proof same_set_same_list(asked, nodes)
  asked == nodes
}

// Adds the suggested bars in the order that any swaps leave them, and returns the freedom after
// each. It counts down to 0.
pub fn freedom_after_each(take framework: Framework, swaps: [(Size, Size)]) -> List<Int>
    fails BarError {
  claim succeeds and result.size == (old framework).freedom()
  claim succeeds and every at, freedom in result { freedom == result.size - at - 1 }

  suggested = framework.suggested_bars()
  var order = copy suggested
  for (one, other) in swaps { order.swap(one, other) }

  var freedoms = List<Int>()
  for at, bar in order {
    invariant framework.accepted() == (old framework).accepted() + order[..at]
    invariant every done, freedom in freedoms { freedom == order.size - done - 1 }

    proof has_room_for_each((old framework).accepted(), suggested, order, at)
    _ = framework.add_bar(bar.a, bar.b)
    freedoms.push(framework.freedom())
  }

  freedoms
}

proof fn has_room_for_each(bars: [Bar], suggested: [Bar], order: [Bar], at: Int) {
  require is_sparse(bars + suggested), is_permutation(order, suggested), 0 <= at < order.size
  claim not fixes(bars + order[..at], order[at])
}

// No suggestion goes to a worse pair than it has to. If some of the best few candidates would each
// remove a freedom, then as many suggestions, from the first on, are among those few.
pub proof fn no_better_candidate_is_passed_over(
  framework: Framework,
  candidates: [Bar],
  few: Size,
  rival: [Bar],
) {
  require few <= candidates.size, every bar in rival { joins(candidates[..few], bar.a, bar.b) }
  require is_sparse(framework.accepted() + rival)
  claim if framework.suggested_bars_from(candidates) returns suggested {
    rival.size <= suggested.size
      and every bar in suggested[..rival.size] { candidates[..few].has(bar) }
  }

  if framework.suggested_bars_from(candidates) returns _ {
    no_choice_is_larger(framework.accepted(), candidates[..few], rival, framework.node_count())
    chosen_only_grows(framework.accepted(), candidates, few)
  }
}

// A bar is listed as essential just when a framework with all the other bars has more freedom.
pub proof fn essential_loss_raises_freedom(whole: Framework, rest: Framework, lost: Bar) {
  require whole.node_count() == rest.node_count()
  require is_permutation(whole.all_bars(), rest.all_bars() + [lost])
  claim if whole.essential_bars() returns essential {
    essential.has(lost) == (rest.freedom() > whole.freedom())
  }

  essential_bar_is_missed(
    whole.accepted(),
    whole.redundant(),
    lost,
    rest.all_bars(),
    rest.accepted(),
    whole.node_count(),
  )
}

pub proof fn order_changes_no_locked_set(one: Framework, other: Framework) {
  require are_same_graph(one, other)
  claim if one.locked_sets() returns ours and other.locked_sets() returns theirs { ours == theirs }

  if one.locked_sets() returns ours and other.locked_sets() returns theirs {
    locked_sets_agree(one.all_bars(), other.all_bars(), ours, theirs)
    locked_sets_agree(other.all_bars(), one.all_bars(), theirs, ours)
    same_members_sorted(ours, theirs, (x, y) => x < y)
  }
}

pub proof fn locked_set_is_in_one_cluster(framework: Framework) {
  claim if framework.locked_sets() returns sets and framework.clusters() returns clusters {
    every nodes in sets { covering(clusters, SpecSet.of(nodes)) == 1 }
  }

  if framework.locked_sets() returns sets and framework.clusters() returns clusters {
    prove every nodes in sets { covering(clusters, SpecSet.of(nodes)) == 1 } by {
      one_cluster_covers(
        framework.accepted(),
        framework.all_bars(),
        framework.node_count(),
        clusters,
        SpecSet.of(nodes),
      )
    }
  }
}

// A node stays located in any framework that has the same distances and anchors, or more.
pub proof fn more_drops_no_located_node(
  one: Framework,
  anchors: [Int],
  other: Framework,
  more_anchors: [Int],
) {
  require every bar in one.all_bars() { joins(other.all_bars(), bar.a, bar.b) }
  require every anchor in anchors { more_anchors.has(anchor) }
  claim if one.located_nodes(anchors) returns ours
      and other.located_nodes(more_anchors) returns theirs {
    every node in ours { theirs.has(node) }
  }

  if one.located_nodes(anchors) returns ours and other.located_nodes(more_anchors) returns theirs {
    located_set_only_grows(
      one.all_bars(),
      SpecSet.of(anchors),
      SpecSet.of(ours),
      other.all_bars(),
      SpecSet.of(more_anchors),
      SpecSet.of(theirs),
    )
  }
}

// The anchors may be reordered and repeated too.
pub proof fn order_changes_no_located_node(
  one: Framework,
  anchors: [Int],
  other: Framework,
  same_anchors: [Int],
) {
  require are_same_graph(one, other)
  require every anchor in anchors + same_anchors {
    anchors.has(anchor) and same_anchors.has(anchor)
  }

  claim if one.located_nodes(anchors) returns ours
      and other.located_nodes(same_anchors) returns theirs {
    ours == theirs
  }

  more_drops_no_located_node(one, anchors, other, same_anchors)
  more_drops_no_located_node(other, same_anchors, one, anchors)
  if one.located_nodes(anchors) returns ours and other.located_nodes(same_anchors) returns theirs {
    same_set_same_list(ours, theirs)
  }
}
