// Rules that compare several frameworks or calls. This file is only here for its proofs.

import ./counting { Nodes, fixes, joins }
import ./proofs/exchange { replacement_is_no_smaller, replaces }
import ./rigidity { Bar, Framework }

// Whether two frameworks have the same nodes and bars, whatever their order, direction or repeats.
pub spec fn are_same_graph(one: Framework, other: Framework) -> Bool {
  one.node_count() == other.node_count()
    and (every bar in one.all_bars() { joins(other.all_bars(), bar.a, bar.b) })
    and every bar in other.all_bars() { joins(one.all_bars(), bar.a, bar.b) }
}

pub proof fn order_changes_no_freedom(one: Framework, other: Framework) {
  require are_same_graph(one, other)
  claim one.freedom() == other.freedom()

  either_will_do(one, other)
  either_will_do(other, one)
  replacement_is_no_smaller(one.accepted(), other.accepted(), one.node_count())
  replacement_is_no_smaller(other.accepted(), one.accepted(), one.node_count())
}

proof fn either_will_do(one: Framework, other: Framework) {
  require are_same_graph(one, other)
  claim replaces(one.accepted(), other.accepted())
}
