#!/bin/sh
# Adds the package to a new program, and proves that. A user's build proves what it needs of the
# package's claims again, and can refuse a proof that passes here.
set -eu
package=$(cd "$(dirname "$0")/.." && pwd)
scratch=$(mktemp -d)
trap 'rm -rf "$scratch"' EXIT

cd "$scratch"
stet new user tool empty
cd user
stet add "$package" local/rigidity
rm -f src/main.tests

# Proves a program that makes each kind of call, and whose main begins with these lines.
prove_with() {
  cat >src/main.stet <<END
import local/rigidity { Bar, Framework }

fn main() -> u8 {
$1

  var framework = Framework.of(3, [Bar { a: 0, b: 1 }])
  node = framework.add_node()
  _ = framework.add_bar(1, node)
  _ = framework.overbraced_set(0, node)
  if framework.hinges().size == framework.suggested_bars().size { return 1 }
  if framework.is_rigid() { 1 } else { 0 }
}
END
  stet prove --thorough
}

prove_with "  // This program claims nothing."
prove_with "  claim never panics
  claim terminates"
