// A slow model for small frameworks. It tries every set of nodes, and knows nothing of pebbles.

import rigidity { Bar, Hinge }

pub type Model { pub node_count: Size, pub accepted: List<Bar> = [] }

pub fn Model.of(node_count: Size, bars: [Bar]) -> Model {
  var model = Model { node_count }
  for bar in bars { _ = model.add_bar(bar) }
  model
}

// Accepts a bar unless that would leave some set of k nodes with over 2k - 3 bars.
pub fn Model.add_bar(edit self, bar: Bar) -> Bool {
  @accepted.push(bar)
  if @node_sets().all(set => @held_by(set) <= 2 * members(set).size - 3) { return true }
  _ = @accepted.pop()
  false
}

// The smallest rigid set that has both ends of a bar.
pub fn Model.overbraced_set(self, bar: Bar) -> List<Int>? {
  @rigid_sets().filter(set => holds(set, bar)).map(members).min_by(nodes => nodes.size)
}

// The rigid sets that lie in no larger one. A single node is rigid too.
pub fn Model.clusters(self) -> List<List<Int>> {
  sets = @rigid_sets() + List.filled_by(@node_count, node => 1 << node)
  sets.filter(set => sets.all(other => other == set or (other & set) != set)).map(members).sorted()
}

pub fn Model.hinges(self) -> List<Hinge> {
  clusters = @clusters()
  indexes = List.filled_by(clusters.size, index => Int(index))
  List
    .filled_by(@node_count, node => Hinge {
      node,
      clusters: indexes.filter(i => clusters[i].has(node)),
    })
    .filter(hinge => hinge.clusters.size > 1)
}

fn Model.rigid_sets(self) -> List<Int> {
  @node_sets().filter(set => @held_by(set) == 2 * members(set).size - 3)
}

// Every set of two or more nodes. A set is a number that has one bit for each node.
fn Model.node_sets(self) -> List<Int> {
  List.filled_by(1 << @node_count, set => Int(set)).filter(set => (set & (set - 1)) != 0)
}

fn Model.held_by(self, set: Int) -> Int { @accepted.count(bar => holds(set, bar)) }

pub fn holds(set: Int, bar: Bar) -> Bool { has(set, bar.a) and has(set, bar.b) }

pub fn has(set: Int, node: Int) -> Bool { ((set >> node) & 1) == 1 }

pub fn members(set: Int) -> List<Int> {
  var nodes = List<Int>(), node = 0
  while (set >> node) > 0 {
    if has(set, node) { nodes.push(node) }
    node += 1
  }

  nodes
}
