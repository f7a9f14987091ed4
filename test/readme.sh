#!/bin/sh
# Releases and runs README.md's examples from a program that has added the package, as a user would.
# Each is made to promise that it won't panic.
set -eu

package=$(pwd)
folder=$(mktemp -d)
trap 'rm -r "$folder"' EXIT

# Prints README.md's block of code with this number.
block() {
  awk -v wanted="$1" '/^```/ { fences++; next } fences == 2 * wanted - 1' "$package/README.md"
}

cd "$folder"
mkdir src
cp "$package/package.stet" .
stet add "$package" ops/window_gate

# Each example is followed by a block with what it prints.
examples=$(grep -c '^```stet' "$package/README.md")
for number in $(seq "$examples"); do
  { printf 'must not panic\n\n'; block "$((2 * number - 1))"; } > src/main.stet
  block "$((2 * number))" > expected.txt
  stet release
  out/main > printed.txt
  diff expected.txt printed.txt
done

# Such a program's lookup may evaluate a gate of its own. Code in this folder can't, since the
# claims on `evaluate` bind its lookups too, so this case isn't in misuse.sh.
cat > src/main.stet <<'END'
import ops/window_gate { Gate, Policy, Reading }

const policy = Policy { metric: "load", threshold: :at_most(1.0), min_samples: 5, required_run: 2 }
const good = Reading { value: 0.5, samples: 5 }

fn main() {
  var gate = Gate.new(policy)
  report = gate.evaluate(1, (_, window) => {
    var trial = Gate.new(policy)
    if trial.evaluate(window + 1, (_, _) => good).streak == 1 { good } else { none }
  })

  Console.print("{report}")
}
END

echo "load, window 1: closed, streak 1 of 2 (0.5 is at most 1)" > expected.txt
stet run src/main.stet > printed.txt
diff expected.txt printed.txt
