// Why each body stays inside a rigid set.

part of bodies

pub spec fn Bodies.node_count(self) -> Int { @body_of.size }

pub spec fn Bodies.are_below(self, number: Int) -> Bool {
  every own in @body_of {
    if own is some(body) { body < number }
  }
}

// Whether each body lies inside a rigid set.
pub spec fn Bodies.are_rigid(self, bars: [Bar]) -> Bool {
  every own in @body_of {
    if own is some(body) {
      any set: Nodes { is_rigid_set(bars, set) and @is_inside(body, set) }
    }
  }
}

spec fn Bodies.has(self, body: Int, node: Int) -> Bool {
  @body_of.get(node) is some(some(own)) and own == body
}

spec fn Bodies.is_inside(self, body: Int, set: Nodes) -> Bool {
  every node in 0..@body_of.size {
    if @has(body, node) { set.has(node) }
  }
}

spec fn Bodies.shares_two(self, body: Int, set: Nodes) -> Bool {
  any one in 0..@body_of.size {
    any other in 0..@body_of.size {
      one != other and set.has(one) and set.has(other) and @has(body, one) and @has(body, other)
    }
  }
}

// Whether the only change is that some nodes of the set have moved to this body.
spec fn Bodies.only_moves(self, before: Bodies, set: Nodes, body: Int) -> Bool {
  @body_of.size == before.body_of.size and every node, own in @body_of {
    own == before.body_of[node] or (set.has(node) and @has(body, node))
  }
}

proof fn moved_nodes_are_rigid(before: Bodies, after: Bodies, bars: [Bar], set: Nodes, body: Int) {
  require is_sparse(bars), is_rigid_set(bars, set), before.are_rigid(bars)
  require after.only_moves(before, set, body),
    before.are_below(body) or before.shares_two(body, set)
  claim after.are_rigid(bars)

  prove every other: Nodes {
    if is_rigid_set(bars, other)
        and before.is_inside(body, other)
        and before.shares_two(body, set) {
      is_rigid_set(bars, other.union(set)) and after.is_inside(body, other.union(set))
    }
  } by {
    prove other.intersection(set).size() >= 2
    rigid_sets_merge(bars, other, set)
  }
}

// Whether nodes of the set have moved to a new body, or to one that had two of them.
pub spec fn Bodies.has_added(self, before: Bodies, set: Nodes) -> Bool {
  any body: Int {
    @only_moves(before, set, body) and (before.are_below(body) or before.shares_two(body, set))
  }
}

pub proof fn Bodies.stay_rigid(self, before: Bodies, bars: [Bar], set: Nodes) {
  require is_sparse(bars), is_rigid_set(bars, set), before.are_rigid(bars), @has_added(before, set)
  claim @are_rigid(bars)

  prove every body: Int {
    if @only_moves(before, set, body) and (before.are_below(body) or before.shares_two(body, set)) {
      @are_rigid(bars)
    }
  } by {
    moved_nodes_are_rigid(before, self, bars, set, body)
  }
}
