#!/bin/sh
# Checks that no call of the package stops a program that says `must not panic` from being released.
set -eu
status=0

# The package's own `must not panic` accepts a guard that takes a claim to prove, but a caller's may
# not. So every guard has to be proved by a plain check, in any call that's added later too.
report=$(stet check -v window_gate.stet 2>&1)
if ! printf '%s\n' "$report" | grep -qx 'Guards  *[0-9]* proved, 0 remain'; then
  printf 'FAILED: a plain check should prove every guard\n%s\n\n' "$report" >&2
  status=1
fi

# A generic call is checked again for each lookup, so this program makes every call and prints every
# answer, with lookups of several kinds and numbers that the compiler can't know.
. test/support/new_program.sh

cat > src/main.stet <<'END'
must not panic

import ops/window_gate { Gate, Limit, Policy, Positive, Reading, Rollout, SampleCount, Threshold }

data StoreDown { window: Int }

fn any_number() -> Int { (Env.get("NUMBER") else "").to_int() else 1 }

fn look_up(_metric: Str, window: Int) -> Reading? {
  if window < any_number() { fail StoreDown { window } }
  Reading { value: F64(any_number()), samples: try SampleCount.of(any_number()) }
}

fn use_gate(policy: Policy) {
  var gate = Gate.new(policy)
  Console.print("{gate.record(any_number(), look_up(policy.metric, any_number()))}")
  Console.print("{gate.evaluate(any_number(), look_up)}")
  Console.print("{gate.evaluate(any_number(), (_, _) => none)}")
  Console.print("{gate.streak()} {gate.is_open()} {gate.policy.threshold}")
}

fn use_rollout(policy: Policy) {
  var rollout = Rollout.new([policy], any_number(), any_number(), any_number())
  poll = rollout.poll(any_number(), look_up)
  limited = rollout.poll_with_limit(any_number(), any_number(), look_up)
  Console.print("{poll.reports} {limited.verdict.gates} {poll.verdict == rollout.verdict()}")
  Console.print("{rollout.poll(any_number(), (_, _) => none).verdict}")
  Console.print("{rollout.poll_with_limit(any_number(), none, (_, _) => none).verdict}")

  // This lookup polls a rollout of its own, and hides that poll's failure.
  _ = rollout.poll(any_number(), (metric, window) => {
    var trial = Rollout.new([policy], any_number(), any_number(), any_number())
    _ = trial.poll(window, look_up) catch _ {}
    if trial.verdict().is_ready { look_up(metric, window) } else { none }
  })
}

fn main() {
  limit = Limit.of(F64(any_number())) else return
  count = Positive.of(any_number()) else return
  threshold: Threshold = if any_number() > 0 { :at_most(limit) } else { :at_least(limit) }
  policy = Policy { metric: "load", threshold, min_samples: count, required_run: count }
  use_gate(policy)
  use_rollout(policy) catch e { Console.print("{e}") }
}
END

stet release
out/main
exit $status
