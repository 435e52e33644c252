// Why the bars that are left unmarked are just the essential ones.

part of essential

// Whether the marked bars aren't essential, and the bodies and the bars that are done need no
// other.
spec fn are_marks_right(
  accepted: [Bar],
  spare: [Bar],
  done: [Bar],
  bodies: Bodies,
  is_marked: [Bool],
) -> Bool {
  is_marked.size == accepted.size and every index, bar in accepted {
    if is_marked[index] {
      not is_essential(accepted, spare, bar)
    } else {
      is_essential(accepted, done, bar) and bodies.are_rigid(without_distance(accepted, bar))
    }
  }
}

proof fn skipped_bar_keeps_marks(
  accepted: [Bar],
  spare: [Bar],
  done: [Bar],
  bodies: Bodies,
  is_marked: [Bool],
  next: Bar,
) {
  require are_marks_right(accepted, spare, done, bodies, is_marked)
  require fits(next, bodies.node_count()), bodies.holds(next)
  claim are_marks_right(accepted, spare, done + [next], bodies, is_marked)
}

// A bar outside an overbraced set isn't needed to fix the spare one, or to keep the new body rigid.
proof fn overbraced_set_settles(
  accepted: [Bar],
  next: Bar,
  set: Nodes,
  before: Bodies,
  after: Bodies,
  bar: Bar,
) {
  spec rest = without_distance(accepted, bar)

  require is_sparse(accepted), accepted.has(bar), bar.a != bar.b
  require is_overbraced_set(accepted, next, set), after.has_added(before, set)

  claim fixes(rest, next) == not holds(set, bar)
  claim if before.are_rigid(rest) and not holds(set, bar) { after.are_rigid(rest) }

  if before.are_rigid(rest) and not holds(set, bar) { after.stay_rigid(before, rest, set) }
}

spec fn only_marks_reached(game: Game, before: [Bool], after: [Bool]) -> Bool {
  every index, bar in game.accepted {
    after.get(index) == before.get(index)
      or (after.get(index) == true and holds(game.reached(), bar))
  }
}

// Whether each of these links is marked if it leads to a node that the game has reached.
spec fn marks_reached(game: Game, links: [Link], is_marked: [Bool]) -> Bool {
  every link in links {
    if game.reached().has(link.neighbor) { is_marked.get(link.bar) == true }
  }
}

// A copy of an accepted bar can stand in for no other.
proof fn repeats_are_ignored(accepted: [Bar], spare: [Bar], others: [Bar], bar: Bar) {
  require is_sparse(accepted),
    accepted.has(bar),
    every each in accepted + spare { each.a != each.b }
  require every each in others { spare.has(each) and not joins(accepted, each.a, each.b) }
  require every each in spare {
    joins(accepted, each.a, each.b) or joins(others, each.a, each.b)
  }

  claim is_essential(accepted, others, bar)
    == is_essential_distance(accepted, accepted + spare, bar)

  joined_is_fixed(without_distance(accepted, bar))
  prove every each in without_distance(accepted + spare, bar) {
    joins(others, each.a, each.b) or fixes(without_distance(accepted, bar), each)
  }
}

// A copy of a bar can stand in for it, since the other accepted bars never fix its distance.
proof fn copy_stands_in(accepted: [Bar], spare: [Bar], bar: Bar) {
  require is_sparse(accepted), accepted.has(bar), every each in accepted { each.a != each.b }
  claim is_essential(accepted, spare, bar)
    == (is_essential_distance(accepted, accepted + spare, bar) and not joins(spare, bar.a, bar.b))

  joined_is_fixed(without_distance(accepted, bar))
}

proof fn only_copies_back_up_more(accepted: [Bar], spare: [Bar], distances: [Bar], copies: [Bar]) {
  require is_sparse(accepted), every bar in accepted { bar.a != bar.b }
  require distances
    == accepted.filter(bar => is_essential_distance(accepted, accepted + spare, bar))
  require copies == spare.filter(bar => joins(accepted, bar.a, bar.b))
  claim distances.filter(bar => not joins(copies, bar.a, bar.b))
    == accepted.filter(bar => is_essential(accepted, spare, bar))

  prove every bar in accepted {
    is_essential(accepted, spare, bar)
      == (is_essential_distance(accepted, accepted + spare, bar)
        and not joins(copies, bar.a, bar.b))
  } by {
    copy_stands_in(accepted, spare, bar)
  }

  two_filters_are_one(
    accepted,
    bar => is_essential_distance(accepted, accepted + spare, bar),
    bar => not joins(copies, bar.a, bar.b),
    bar => is_essential(accepted, spare, bar),
  )
}
