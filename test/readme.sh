#!/bin/sh
# Releases and runs README.md's examples from a program that has added the package, as a user would.
# Each is made to promise that it won't panic.
set -eu
. test/support/new_program.sh

# Prints README.md's block of code with this number.
block() {
  awk -v wanted="$1" '/^```/ { fences++; next } fences == 2 * wanted - 1' "$package/README.md"
}

# Each example is followed by a block with what it prints.
examples=$(grep -c '^```stet' "$package/README.md")
for number in $(seq "$examples"); do
  { printf 'must not panic\n\n'; block "$((2 * number - 1))"; } > src/main.stet
  block "$((2 * number))" > expected.txt
  stet release
  out/main > printed.txt
  diff expected.txt printed.txt
done
