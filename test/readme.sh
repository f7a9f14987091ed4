#!/bin/sh
# Runs README.md's example from a program that has added the package, as a user would.
set -eu

package=$(pwd)
folder=$(mktemp -d)
trap 'rm -r "$folder"' EXIT

# Prints README.md's first or second block of code.
block() {
  awk -v wanted="$1" '/^```/ { fences++; next } fences == 2 * wanted - 1' "$package/README.md"
}

cd "$folder"
mkdir src
cp "$package/package.stet" .
block 1 > src/main.stet
block 2 > expected.txt

stet add "$package" ops/window_gate
stet run src/main.stet > printed.txt
diff expected.txt printed.txt
