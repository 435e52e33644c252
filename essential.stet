// Finds the accepted bars that no redundant bar can stand in for.

import ./bars { Bar, Link, links_by_node, sorted_ends }
import ./bodies { Bodies }
import ./pebbles { Game }

// A spare bar can stand in for just the accepted bars of its overbraced set, so this returns those
// that are in no such set.
internal fn find_essential(take game: Game, spare: [Bar]) -> List<Bar> {
  links = links_by_node(game.node_count(), game.accepted)
  var is_backed_up = List.filled(game.accepted.size, false), bodies = Bodies.new(game.node_count())

  // Later bars tend to have larger sets, so starting from the last saves the most searches.
  for at, bar in spare.reversed() {
    // A body is rigid by the marked bars alone, so a search inside one would mark nothing new.
    if bodies.holds(bar) { continue }
    _ = game.gather(bar.a, bar.b)
    mark_reached_bars(game, links, edit is_backed_up)
    bodies.add(game, at)
  }

  var essential = List<Bar>()
  for index, bar in game.accepted {
    if not is_backed_up[index] { essential.push(bar) }
  }

  essential
}

// Returns the accepted bars that would be essential if no bar were repeated.
internal fn find_essential_distances(game: Game, spare: [Bar]) -> List<Bar> {
  accepted = Set.of(game.accepted.map(sorted_ends))
  find_essential(game, spare.filter(bar => not accepted.has(sorted_ends(bar))))
}

// Marks each bar whose ends the game has both reached.
fn mark_reached_bars(game: Game, links: [List<Link>], edit is_marked: [Bool]) {
  for at in 0..game.reached_count() {
    for link in links[game.reached_node(at)] {
      if game.has_reached(link.neighbor) { is_marked[link.bar] = true }
    }
  }
}
