// Limits the work of building a framework. A test counts CPU time in steps, so these limits don't
// depend on the machine.

import random
import rigidity { Bar, Framework }
import tasks
import ./shapes { all_bars }

fn build_within(limit: Duration, node_count: Size, bars: [Bar]) -> Framework {
  tasks.isolated(limits: tasks.Limits { cpu: :total(limit) }, () => Framework.of(node_count, bars))
}

test "every distance among 1,000 sensors, in random order, is taken in well under a second" {
  var bars = all_bars(1000), rng = random.new(1)
  rng.shuffle(edit bars)
  framework = build_within(500ms, 1000, bars)
  expect framework.is_rigid() and framework.redundant().size == 499_500 - 1997
}
