#!/bin/sh
# Follows README.md's "A first program" from an empty folder, and checks what it prints.
#
# It takes about a minute with an empty cache, so the gate doesn't run it.
set -eu
package=$(cd "$(dirname "$0")/.." && pwd)
scratch=$(mktemp -d)
trap 'rm -rf "$scratch"' EXIT

# Prints the README's block that's marked with this language.
block() {
  sed -n '/^```'"$1"'$/,/^```$/p' "$package/README.md" | sed '/^```/d'
}

cd "$scratch"
eval "$(block sh | sed 's|PATH/TO/THIS/FOLDER|"$package"|')"
block stet >src/main.stet
stet run >printed.txt
block text | diff - printed.txt
