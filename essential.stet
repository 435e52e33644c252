// Finds the accepted bars that no redundant bar can stand in for.
//
// A bar is essential if losing it alone would raise the freedom, and a distance is essential if
// losing every copy of it would. The two differ only where a distance was given more than once.

part proofs/essential

import ./bars { Bar, Link, are_links_of, has_links_for, links_by_node }
import ./bodies { Bodies }
import ./counting {
  Nodes, fits, fixes, holds, is_essential, is_overbraced_set, is_sparse, joins, without_distance,
}
import ./pebbles { Game }
import ./proofs/choices { joined_is_fixed }
import ./proofs/lists_and_sets { two_filters_are_one }
import ./repeats { first_copies, without_copies_of }
import ./uniqueness { is_essential_distance }

// Returns the essential bars. A copy can stand in for a bar, so none of these is repeated.
internal fn find_essential_bars(game: Game, spare: [Bar]) -> List<Bar> {
  proved require is_sparse(game.accepted)
  proved require every bar in spare { fits(bar, game.node_count()) and fixes(game.accepted, bar) }
  claim result == game.accepted.filter(bar => is_essential(game.accepted, spare, bar))

  copies = copies_of_accepted(game, spare)
  distances = find_essential_ignoring_repeats(game, spare)
  proof only_copies_back_up_more(game.accepted, spare, distances, copies)
  without_copies_of(distances, copies)
}

fn copies_of_accepted(game: Game, bars: [Bar]) -> List<Bar> {
  proved require every bar in bars { fits(bar, game.node_count()) }
  claim result == bars.filter(bar => joins(game.accepted, bar.a, bar.b))

  var copies = List<Bar>()
  for bar in bars {
    if game.has_bar(bar.a, bar.b) { copies.push(bar) }
  }

  copies
}

// Returns the bars that would be essential if none were repeated.
internal fn find_essential_ignoring_repeats(game: Game, spare: [Bar]) -> List<Bar> {
  proved require is_sparse(game.accepted)
  proved require every bar in spare { fits(bar, game.node_count()) and fixes(game.accepted, bar) }
  claim result
    == game.accepted.filter(bar => is_essential_distance(game.accepted, game.accepted + spare, bar))

  others = first_copies(spare, game.accepted)
  prove every bar in game.accepted {
    is_essential(game.accepted, others, bar)
      == is_essential_distance(game.accepted, game.accepted + spare, bar)
  } by {
    repeats_are_ignored(game.accepted, spare, others, bar)
  }

  bars_outside_overbraced_sets(game, others)
}

// A spare bar can stand in for just the accepted bars of its overbraced set, so this returns those
// that are in no such set.
fn bars_outside_overbraced_sets(take game: Game, spare: [Bar]) -> List<Bar> {
  spec accepted = old game.accepted

  proved require is_sparse(accepted)
  proved require every bar in spare { fits(bar, game.node_count()) and fixes(accepted, bar) }
  claim result == accepted.filter(bar => is_essential(accepted, spare, bar))

  links = links_by_node(game.node_count(), game.accepted)
  var is_backed_up = List.filled(game.accepted.size, false), bodies = Bodies.new(game.node_count())

  // Later bars tend to have larger sets, so starting from the last saves the most searches.
  order = spare.reversed()
  for at, bar in order {
    // No marked bar is essential, and none of the spare bars so far can stand in for another.
    invariant are_marks_right(accepted, spare, order[..at], bodies, is_backed_up)

    prove spare.has(bar) and order[..at + 1] == order[..at] + [bar]
    proof if bodies.holds(bar) {
      skipped_bar_keeps_marks(accepted, spare, order[..at], bodies, is_backed_up, bar)
    }

    // A body is rigid by the marked bars alone, so a search inside one would mark nothing new.
    if bodies.holds(bar) { continue }
    _ = game.gather(bar.a, bar.b)
    mark_reached_bars(game, links, edit is_backed_up)
    spec before = bodies
    bodies.add(game, at)
    prove every other in accepted {
      fixes(without_distance(accepted, other), bar) == not holds(game.reached(), other)
        and if before.are_rigid(without_distance(accepted, other))
            and not holds(game.reached(), other) {
              bodies.are_rigid(without_distance(accepted, other))
            }
    } by {
      overbraced_set_settles(accepted, bar, game.reached(), before, bodies, other)
    }
  }

  var essential = List<Bar>()
  for index, bar in game.accepted {
    if not is_backed_up[index] { essential.push(bar) }
  }

  essential
}

// Marks each bar whose ends the game has both reached.
fn mark_reached_bars(game: Game, links: [List<Link>], edit is_marked: [Bool]) {
  proved require links.size == game.node_count(), is_marked.size == game.accepted.size
  proved require are_links_of(links, game.accepted), has_links_for(links, game.accepted)
  claim every index, bar in game.accepted {
    is_marked[index] == ((old is_marked)[index] or holds(game.reached(), bar))
  }

  for at in 0..game.reached_count() {
    invariant only_marks_reached(game, old is_marked, is_marked)
    invariant every done in 0..at { marks_reached(game, links[game.member(done)], is_marked) }

    own = links[game.reached_node(at)]
    for i, link in own {
      invariant only_marks_reached(game, old is_marked, is_marked)
      invariant every done in 0..at { marks_reached(game, links[game.member(done)], is_marked) }
      invariant marks_reached(game, own[..i], is_marked)

      if game.has_reached(link.neighbor) { is_marked[link.bar] = true }
    }
  }

  prove every node in game.reached().keys() {
    any done in 0..game.reached_count() { game.member(done) == node }
  }
}
