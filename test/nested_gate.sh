#!/bin/sh
# Checks that in a user's program, a gate's lookup may evaluate a gate of its own. Code in the
# package's folder can't, since the claims on `evaluate` bind its lookups too. So this case isn't in
# misuse.sh.
set -eu
. test/support/new_program.sh

cat > src/main.stet <<'END'
import ops/window_gate { Gate, Policy, Reading }

const policy = Policy { metric: "load", threshold: :at_most(1.0), min_samples: 5, required_run: 2 }
const good = Reading { value: 0.5, samples: 5 }

fn main() {
  var gate = Gate.new(policy)
  report = gate.evaluate(1, (_, window) => {
    var trial = Gate.new(policy)
    if trial.evaluate(window + 1, (_, _) => good).streak == 1 { good } else { none }
  })

  Console.print("{report}")
}
END

echo "load, window 1: closed, streak 1 of 2 (0.5 is at most 1)" > expected.txt
stet run src/main.stet > printed.txt
diff expected.txt printed.txt
