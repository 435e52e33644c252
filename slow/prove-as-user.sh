#!/bin/sh
# Adds the package to a new program, and proves that. A user's build proves what it needs of the
# package's claims again, and can refuse a proof that passes here.
#
# It takes about two minutes with an empty cache, so the gate doesn't run it. Run it by hand after
# any change to a claim or a proof.
set -eu
package=$(cd "$(dirname "$0")/.." && pwd)
scratch=$(mktemp -d)
trap 'rm -rf "$scratch"' EXIT

cd "$scratch"
stet new user tool empty
cd user
stet add "$package" local/rigidity
rm -f src/main.tests

# Proves a program that makes each kind of call, and whose main begins with these lines.
prove_with() {
  cat >src/main.stet <<END
import local/rigidity { Bar, Framework }

fn main() -> u8 {
$1

  var framework = Framework.of(3, [Bar { a: 0, b: 1 }])
  node = framework.add_node()
  _ = framework.add_bar(1, node)
  _ = framework.overbraced_set(0, node)
  if framework.hinges().size == framework.suggested_bars().size { return 1 }
  if framework.suggested_bars_from([Bar { a: node, b: 0 }]).is_empty() { return 1 }
  if framework.essential_bars().size == framework.locked_sets().size { return 1 }
  if framework.locking() is :folds(a, b) and framework.located_nodes([a, b]).has(0) { return 1 }
  if framework.is_rigid() { 1 } else { 0 }
}
END
  stet prove --thorough
}

prove_with "  // This program claims nothing."
prove_with "  claim never panics
  claim terminates"

# A caller looks up its own data by the nodes in each answer, and proves that they're all there.
cat >src/main.stet <<END
import local/rigidity { Bar, Framework }

fn are_shown(edit framework: Framework, is_shown: [Bool]) -> Bool {
  require is_shown.size == framework.node_count()
  claim never panics

  bars = framework.accepted() + framework.redundant() + framework.suggested_bars()
  added = if framework.add_bar(0, 1) is :redundant(nodes) { nodes } else { List<Int>() }
  asked = framework.overbraced_set(0, 2) else List<Int>()
  drawn = framework.suggested_bars_from([Bar { a: 2, b: 1 }])
  (bars + drawn).all(bar => is_shown[bar.a] and is_shown[bar.b])
    and (added + asked).all(node => is_shown[node])
    and framework.clusters().all(nodes => nodes.all(node => is_shown[node]))
    and framework.hinges().all(hinge => is_shown[hinge.node])
}

fn are_locks_shown(framework: Framework, is_shown: [Bool]) -> Bool {
  require is_shown.size == framework.node_count()
  claim never panics

  is_reason_shown = match framework.locking() {
    :locked | :flexes => true
    :folds(a, b) => is_shown[a] and is_shown[b]
    :snaps(bar) => is_shown[bar.a] and is_shown[bar.b]
  }

  is_reason_shown
    and framework.essential_bars().all(bar => is_shown[bar.a] and is_shown[bar.b])
    and framework.locked_sets().all(nodes => nodes.all(node => is_shown[node]))
    and framework.located_nodes([0, 1, 2]).all(node => is_shown[node])
}

fn main() -> u8 {
  var framework = Framework.of(3, [Bar { a: 0, b: 1 }])
  if not are_locks_shown(framework, [true, true, true]) { return 1 }
  if are_shown(edit framework, [true, true, true]) { 0 } else { 1 }
}
END
stet prove --thorough
