// Tells whether a framework of fixed-length bars holds its shape in the plane.
//
// The answers are for nodes in general position, where they depend only on which nodes are joined.

pub module

must not panic
must terminate

import ./bars
import ./bodies { Bodies }
import ./suggestions { suggest_bars }
import ./clusters { find_clusters, find_hinges, lists_every_hinge }
import ./counting {
  accepted_of, are_nodes, chosen_from, first_nodes, fits, fixes, has_common_neighbor, held,
  holds_all, holds_each, is_ascending, is_basis, is_connected, is_essential, is_overbraced_set,
  is_rigid_set, is_sparse, lists_every_cluster, redundant_of,
}
import ./essential { find_essential_bars, find_essential_ignoring_repeats }
import ./folds { find_folds }
import ./located { find_located }
import ./locked { find_locked_sets }
import ./pebbles { Game }
import ./proofs/braced {
  folds_take_two_nodes, locked_whole_is_rigid, repeats_change_no_fold, small_rigid_set_is_locked,
  snaps_at_essential,
}
import ./proofs/candidates { candidates_follow_bars }
import ./proofs/rigid_sets { fixed_bars_connect_nothing, fixed_stays_fixed }
import ./repeats { Repeats, first_copies }
import ./uniqueness {
  covers_locked_sets, is_essential_distance, is_located, is_locked, is_lowest_fold,
  lists_locked_set, never_folds, snaps_at,
}

pub type Bar = bars.Bar
pub type Hinge = clusters.Hinge

// Why a bar can't be part of a framework, or a node can't be an anchor.
pub type BarError = no_such_node(Int) | same_node(Int)

BarError is Shown {
  fn text(self) -> Text {
    match self {
      :no_such_node(node) => "the framework has no node {node}"
      :same_node(node) => "a bar can't join node {node} to itself"
    }
  }
}

// Whether this is the error for a bar. It names the first end that's missing, if either is.
pub spec fn is_error_for(error: BarError, bar: Bar, node_count: Int) -> Bool {
  match error {
    :no_such_node(node) => [bar.a, bar.b].first_where(end => end < 0 or end >= node_count) == node
    :same_node(node) => bar.a == node and bar.b == node and 0 <= node < node_count
  }
}

// A redundant bar comes with the nodes of the overbraced set responsible, in ascending order.
pub type Verdict = accepted | redundant(List<Int>)

// Whether the distances allow one shape only, or else the first of these reasons why they don't.
pub type Locking =
  | locked
  | flexes           // It isn't rigid.
  | folds(Int, Int)  // The loss of these two nodes would disconnect it.
  | snaps(Bar)       // It wouldn't be rigid without this distance.

// Nodes that are numbered from 0, and the bars between them.
pub type Framework { game: Game, spare: List<Bar> }
  claim is_sparse(@game.accepted)
  claim every bar in @game.accepted + @spare { fixes(@game.accepted, bar) }
  claim every bar in @spare { fits(bar, @game.node_count()) }

pub spec fn Framework.all_bars(self) -> [Bar] { @game.accepted + @spare }

// Returns a framework that has no bars yet.
pub fn Framework.new(node_count: Size = 0) -> Framework {
  claim result.node_count() == node_count, result.all_bars().is_empty()

  Framework { game: Game.new(node_count), spare: [] }
}

// Returns a framework with these bars, added in order. It fails with the first bad bar's error.
pub fn Framework.of(node_count: Size, given: [Bar]) -> Framework fails BarError {
  claim fails == any bar in given { not fits(bar, node_count) }
  claim if fails error {
    given.first_where(each => not fits(each, node_count)) is some(bar)
      and is_error_for(error, bar, node_count)
  }

  claim if succeeds {
    result.node_count() == node_count and is_permutation(result.all_bars(), given)
  }

  claim if succeeds {
    result.accepted() == accepted_of(given) and result.redundant() == redundant_of(given)
  }

  var framework = Framework.new(node_count), bodies = Bodies.new(node_count)
  var repeats = Repeats.new()
  for at, bar in given {
    invariant framework.node_count() == node_count,
      is_permutation(framework.all_bars(), given[..at])
    invariant bodies.node_count() == node_count,
      bodies.are_below(at),
      bodies.are_rigid(framework.accepted())

    framework.check_ends(bar.a, bar.b)

    // No overbraced set is returned here, so a bar that's known to be redundant needs no search.
    var is_redundant = bodies.holds(bar) or repeats.is_repeat(given, at)
    if not is_redundant and not framework.game.gather(bar.a, bar.b) {
      bodies.add(framework.game, at)
      is_redundant = true
    }

    framework.record(bar, is_redundant)
  }

  framework
}

pub fn Framework.node_count(self) -> Size { @game.node_count() }

// Each bar that was added is in one of these two lists, in the order that they came.
pub fn Framework.accepted(self) -> [Bar] { @game.accepted }

pub fn Framework.redundant(self) -> [Bar] { @spare }

// Adds a node that has no bars, and returns its number.
pub fn Framework.add_node(edit self) -> Int {
  claim result == old @node_count(), @node_count() == result + 1
  claim @accepted() == old @accepted(), @redundant() == old @redundant()

  @game.add_node()
  @node_count() - 1
}

// Adds a bar. It's redundant if the earlier bars already fix the distance between its ends.
pub fn Framework.add_bar(edit self, a: Int, b: Int) -> Verdict fails BarError {
  spec bar = Bar { a, b }

  claim fails == not fits(bar, @node_count()), @node_count() == old @node_count()
  claim if fails error {
    is_error_for(error, bar, @node_count()) and identical(self, old self)
  }

  claim if succeeds {
    match result {
      :accepted => not fixes(old @accepted(), bar)
        and @accepted() == old @accepted() + [bar]
        and @redundant() == old @redundant()
      :redundant(nodes) => is_overbraced_set(@accepted(), bar, SpecSet.of(nodes))
        and is_ascending(nodes)
        and are_nodes(nodes, @node_count())
        and @accepted() == old @accepted()
        and @redundant() == old @redundant() + [bar]
    }
  }

  @check_ends(a, b)
  overbraced = @game.overbraced_set(a, b)
  @record(Bar { a, b }, is_redundant: overbraced is not none)
  match take overbraced {
    some(nodes) => :redundant(nodes)
    none => :accepted
  }
}

// Returns the smallest rigid set that has both nodes, which a bar between them would overbrace, or
// none if their distance is still free. For a redundant bar, it's the set that add_bar returned.
// This only edits the framework to move its pebbles, which changes no answer.
pub fn Framework.overbraced_set(edit self, a: Int, b: Int) -> List<Int>? fails BarError {
  spec bar = Bar { a, b }

  claim fails == not fits(bar, @node_count()), @node_count() == old @node_count()
  claim @accepted() == old @accepted(), @redundant() == old @redundant()
  claim if fails error {
    is_error_for(error, bar, @node_count()) and identical(self, old self)
  }

  claim if succeeds {
    match result {
      some(nodes) => is_overbraced_set(@accepted(), bar, SpecSet.of(nodes))
        and is_ascending(nodes)
        and are_nodes(nodes, @node_count())
      none => not fixes(@accepted(), bar)
    }
  }

  @check_ends(a, b)
  @game.overbraced_set(a, b)
}

// Counts the independent ways that the framework can flex. Sliding or turning the whole isn't one.
pub fn Framework.freedom(self) -> Int {
  claim result >= 0
  claim result + @accepted().size == max(2 * @node_count() - 3, 0)

  prove held(@accepted(), first_nodes(@node_count())) == @accepted().size
  if @node_count() < 2 { 0 } else { 2 * @node_count() - 3 - @accepted().size }
}

pub fn Framework.is_rigid(self) -> Bool {
  claim result == (@node_count() < 2 or is_rigid_set(@accepted(), first_nodes(@node_count())))

  @freedom() == 0
}

// Returns the largest sets of nodes that hold their shape. Two of them share at most one node, and
// a node without bars is a cluster of its own. Each is in ascending order, and so is the list.
pub fn Framework.clusters(self) -> List<List<Int>> {
  claim lists_every_cluster(@accepted(), @node_count(), result)
  claim holds_each(result, @accepted())
  claim every nodes in result { are_nodes(nodes, @node_count()) }

  find_clusters(@game)
}

// Returns the nodes that are in more than one cluster, in ascending order.
pub fn Framework.hinges(self) -> List<Hinge> {
  claim if @clusters() returns found { lists_every_hinge(found, @node_count(), result) }
  claim every hinge in result { 0 <= hinge.node < @node_count() }

  find_hinges(@node_count(), @clusters())
}

// Returns new bars that make the framework rigid. Each removes one freedom, whichever of the others
// are added first. In a connected framework, each joins two nodes that have a neighbor in common.
pub fn Framework.suggested_bars(self) -> List<Bar> {
  claim result.size == @freedom()
  claim is_sparse(@accepted() + result), every bar in result { fits(bar, @node_count()) }
  claim if is_connected(@all_bars(), @node_count()) {
    every bar in result { has_common_neighbor(@accepted(), bar) }
  }

  proof fixed_bars_connect_nothing(@accepted(), @redundant(), @node_count())
  suggest_bars(@game)
}

// Returns new bars that make the framework rigid, drawn from candidates that are listed best first.
// Each is taken unless the bars and the candidates taken before it already fix its distance. If
// they leave some freedom, bars that aren't candidates follow, one for each freedom that's left.
// It fails with the first bad candidate's error.
pub fn Framework.suggested_bars_from(self, candidates: [Bar]) -> List<Bar> fails BarError {
  claim fails == any bar in candidates { not fits(bar, @node_count()) }
  claim if fails error {
    candidates.first_where(each => not fits(each, @node_count())) is some(bar)
      and is_error_for(error, bar, @node_count())
  }

  claim if succeeds { chosen_from(@accepted(), candidates).is_prefix_of(result) }
  claim if succeeds {
    result.size == @freedom() and is_sparse(@accepted() + result)
  }

  claim if succeeds {
    every bar in result { fits(bar, @node_count()) }
  }

  // The accepted bars are all accepted again, so any that follow them are candidates.
  proof candidates_follow_bars(@accepted(), candidates)
  trial = Framework.of(@node_count(), @accepted() + candidates)
  trial.accepted()[@accepted().size..] + trial.suggested_bars()
}

// Returns each bar whose loss alone would raise the freedom, in the order that they were added.
pub fn Framework.essential_bars(self) -> List<Bar> {
  claim result == @accepted().filter(bar => is_essential(@accepted(), @redundant(), bar))
  claim every bar in result { fits(bar, @node_count()) }

  find_essential_bars(@game, @spare)
}

// Tells whether the distances allow one shape only, apart from sliding, turning or mirroring the
// whole. It names the lowest pair that it folds at, or the earliest bar that it snaps at.
pub fn Framework.locking(self) -> Locking {
  spec all = first_nodes(@node_count())

  claim (result is :locked) == is_locked(@all_bars(), all), (result is :flexes) == not @is_rigid()
  claim if result is :folds(a, b) {
    is_lowest_fold(@all_bars(), all, a, b) and 0 <= a < b < @node_count()
  }

  claim if result is :snaps(bar) {
    never_folds(@all_bars(), all)
      and fits(bar, @node_count())
      and @accepted().first_where(each => snaps_at(@all_bars(), all, each)) == bar
  }

  prove is_basis(@accepted(), @all_bars()) and holds_all(all, @all_bars())
  proof locked_whole_is_rigid(@accepted(), @all_bars(), all)
  if not @is_rigid() { return :flexes }
  proof if @node_count() <= 3 { small_rigid_set_is_locked(@accepted(), @all_bars(), all) }
  if @node_count() <= 3 { return :locked }

  proof folds_take_two_nodes(@accepted(), @all_bars(), all)
  proof snaps_at_essential(@accepted(), @all_bars(), all)
  distances = first_copies(@accepted() + @spare)
  proof repeats_change_no_fold(@all_bars(), distances, all)
  links = bars.links_by_node(@node_count(), distances)
  found = find_folds(links, 0, proof_only(distances), proof_only(all))
  if found.map(fold => (fold.a, fold.b)).min() is some((a, b)) { return :folds(a, b) }
  if @essential_ignoring_repeats().first() is some(bar) { return :snaps(bar) }
  :locked
}

// Returns each locked set of four or more nodes that lies in no larger one. Two of them share at
// most two nodes. Each is in ascending order, and so is the list.
pub fn Framework.locked_sets(self) -> List<List<Int>> {
  claim every nodes in result { lists_locked_set(@all_bars(), nodes) }
  claim covers_locked_sets(@all_bars(), result)
  claim result.strictly_sorted((x, y) => x < y)
  claim every nodes in result { are_nodes(nodes, @node_count()) }

  find_locked_sets(@node_count(), @accepted() + @spare)
}

// Returns the nodes whose positions follow from the anchors', in ascending order. With three
// anchors or more, that's the largest locked set that has them all, when every two count as joined.
// With fewer, it's just the anchors. A node that's left out may still be pinned down in some other
// way.
pub fn Framework.located_nodes(self, anchors: [Int]) -> List<Int> fails BarError {
  claim fails == not are_nodes(anchors, @node_count())
  claim if fails error {
    error is :no_such_node(node)
      and anchors.first_where(each => each < 0 or each >= @node_count()) == node
  }

  claim if succeeds {
    is_located(@all_bars(), SpecSet.of(anchors), SpecSet.of(result)) and is_ascending(result)
  }

  claim if succeeds { are_nodes(result, @node_count()) }

  for anchor in anchors { @check_node(anchor) }
  find_located(@node_count(), @accepted() + @spare, anchors)
}

// Returns the bars that would be essential if none were repeated.
internal fn Framework.essential_ignoring_repeats(self) -> List<Bar> {
  claim result == @accepted().filter(bar => is_essential_distance(@accepted(), @all_bars(), bar))

  find_essential_ignoring_repeats(@game, @spare)
}

// Lists a bar as redundant or accepted. The search that finds a distance to be free also fetches
// the pebble that will cover its bar.
fn Framework.record(edit self, bar: Bar, is_redundant: Bool) {
  proved require fits(bar, @node_count()), is_redundant == fixes(@accepted(), bar)
  proved require is_redundant or @game.has_free_pebble(bar.b)

  if is_redundant {
    @spare.push(bar)
  } else {
    @game.accept(bar.a, bar.b)
    proof fixed_stays_fixed(old @game.accepted, bar)
  }
}

fn Framework.check_ends(self, a: Int, b: Int) fails BarError {
  @check_node(a)
  @check_node(b)
  if a == b { fail :same_node(a) }
}

fn Framework.check_node(self, node: Int) fails BarError {
  if not (0 <= node < @node_count()) { fail :no_such_node(node) }
}
