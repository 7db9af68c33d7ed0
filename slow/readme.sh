#!/bin/sh
# Runs the README's example in a new project, as a user would, and compares what it prints.
# Start it in the package's folder. `stet add` takes over a minute the first time.
set -eu

package=$PWD
project=$(mktemp -d)
trap 'rm -rf "$project"' EXIT

# Prints the README's block in this language.
block() { sed -n '/^```'"$1"'$/,/^```$/p' "$package/README.md" | grep -v '^```'; }

cd "$project"
cp "$package/package.stet" .
block stet > main.stet
block text > expected
stet add "$package" net/pacer
stet run main.stet > printed
diff expected printed
