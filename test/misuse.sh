#!/bin/sh
# Checks what the compiler refuses to a caller. No test or proof can, since they have to compile.
set -eu

mkdir -p tmp
folder=$(mktemp -d tmp/misuse.XXXXXX)
trap 'rm -r "$folder"' EXIT
status=0

# Checks a caller whose code is on standard input, and leaves the compiler's words in $report.
check_caller() {
  cat > "$folder/caller.stet" <<END
import io
import web
import window_gate { Gate, Policy, Poll, Reading, Rollout }

const policy = Policy { metric: "load", threshold: :at_most(1.0), min_samples: 5, required_run: 3 }
const good = Reading { value: 0.5, samples: 5 }

port Store {
  query() readonly -> Reading?
  consume() -> Reading?
}

type Queue { readings: List<Reading> = [good] }

Queue is Store {
  fn query(self) -> Reading? { @readings.last() }
  fn consume(edit self) -> Reading? { @readings.pop() }
}

fn main() {
  var gate = Gate.new(policy), other = Gate.new(policy)
$(cat)
}
END
  report=$(stet check "$folder/caller.stet" 2>&1)
}

fail() {
  printf 'FAILED: %s\n%s\n\n' "$1" "$report" >&2
  status=1
}

accepted() {
  check_caller || fail "$1 should be accepted"
}

# The caller has to get just this error, so that a slip in its code can't pass for a refusal.
refused() {
  if check_caller; then
    fail "$2 should be refused"
  elif [ "$(printf '%s\n' "$report" | sed -n 's/.*: error: \([a-z-]*\):.*/\1/p')" != "$1" ]; then
    fail "$2 should be refused with $1 alone"
  fi
}

# A lookup may read, and it may log.

accepted "a lookup that reads a file" <<'END'
  _ = gate.evaluate(1, (_, _) => if io.read("metrics").is_empty() { none } else { good })
END

accepted "a lookup that calls a readonly operation" <<'END'
  with Store = Queue {} { _ = gate.evaluate(1, (_, _) => Store.query()) }
END

accepted "a lookup that reads another gate" <<'END'
  _ = gate.evaluate(1, (_, _) => if other.is_open() { good } else { none })
END

accepted "a lookup that records in a gate of its own" <<'END'
  _ = gate.evaluate(1, (_, _) => {
    var trial = Gate.new(policy)
    if trial.record(1, good).streak == 1 { good } else { none }
  })
END

accepted "a lookup that prints and logs" <<'END'
  _ = gate.evaluate(1, (_, _) => { Console.print("asked"); Log.line("asked"); good })
END

# It may use a rollout or a gate of its own. These would be refused if gate.stet and rollout.stet
# shared one `ask`.

accepted "a gate's lookup that polls a rollout of its own" <<'END'
  _ = gate.evaluate(1, (_, _) => {
    var trial = Rollout.new([policy], first: 1, step: 1, wait: 2)
    if trial.poll(1, (_, _) => good).verdict.is_ready { good } else { none }
  })
END

accepted "a poll's lookup that evaluates a gate of its own" <<'END'
  var rollout = Rollout.new([policy], first: 1, step: 1, wait: 2)
  _ = rollout.poll(1, (_, _) => {
    var trial = Gate.new(policy)
    if trial.evaluate(1, (_, _) => good).streak == 1 { good } else { none }
  })
END

# It can't change the caller's gates or variables, or the outside world.

refused edit-overlap "a lookup that changes its own gate" <<'END'
  _ = gate.evaluate(1, (_, _) => { _ = gate.record(2, good); good })
END

refused capture-edited "a lookup that changes another gate" <<'END'
  _ = gate.evaluate(1, (_, _) => { _ = other.record(2, good); good })
END

refused capture-edited "a lookup that changes the caller's variable" <<'END'
  var readings: List<Reading> = [good]
  _ = gate.evaluate(1, (_, _) => readings.pop())
END

refused effect-not-allowed "a lookup that writes a file" <<'END'
  _ = gate.evaluate(1, (_, _) => { io.save("metrics", "0.5"); good })
END

refused effect-not-allowed "a lookup that changes a store" <<'END'
  with Store = Queue {} { _ = gate.evaluate(1, (_, _) => Store.consume()) }
END

refused effect-not-allowed "a lookup that makes an HTTP request" <<'END'
  _ = gate.evaluate(1, (_, _) => { _ = web.send("https://metrics.example/load"); good })
END

# A caller can read a gate, but can't change the policy that a streak was counted by, or the streak.

accepted "reading a gate, and starting a new one from its policy" <<'END'
  Console.print("{gate.streak()} {gate.is_open()} {gate.last_breach else 0} {gate.policy.threshold}")
  gate = Gate.new(Policy { ..gate.policy, required_run: 1 })
END

refused private-field "lowering the required run" <<'END'
  gate.policy.required_run = 1
END

refused private-field "swapping the threshold" <<'END'
  gate.policy.threshold = :at_least(1.0)
END

refused private-field "replacing the policy" <<'END'
  gate.policy = Policy { ..policy, min_samples: 1 }
END

refused private-field "copying a streak to a gate with another policy" <<'END'
  other = Gate { ..gate, policy: Policy { ..policy, required_run: 1 } }
END

refused private-field "forgetting a breach" <<'END'
  gate.last_breach = none
END

refused private-field "adding a window to the streak" <<'END'
  gate.counted.add(1)
END

# The same goes for a rollout, whose gates are out of the caller's reach.

accepted "a poll that reads a store, and reading a verdict" <<'END'
  var rollout = Rollout.new([policy], first: 1, step: 1, wait: 2)
  with Store = Queue {} { _ = rollout.poll(1, (_, _) => Store.query()) }
  Console.print("{rollout.verdict().gates[0].awaited}")
END

refused effect-not-allowed "a poll that changes a store" <<'END'
  var rollout = Rollout.new([policy], first: 1, step: 1, wait: 2)
  with Store = Queue {} { _ = rollout.poll(1, (_, _) => Store.consume()) }
END

accepted "a plain poll that's taken apart, and fails only as its lookup does" <<'END'
  var rollout = Rollout.new([policy], first: 1, step: 1, wait: 2)
  Poll { reports, verdict } = rollout.poll(1, (_, _) => { _ = io.read("metrics"); good }) catch e {
    return Console.print("{e.reason}")
  }
  Console.print("{reports.size} {verdict}")
END

refused effect-not-allowed "a limited poll that changes a store" <<'END'
  var rollout = Rollout.new([policy], first: 1, step: 1, wait: 2)
  with Store = Queue {} { _ = rollout.poll_with_limit(1, 1, (_, _) => Store.consume()) }
END

refused edit-overlap "a lookup that polls its own rollout" <<'END'
  var rollout = Rollout.new([policy], first: 1, step: 1, wait: 2)
  _ = rollout.poll(1, (_, _) => { _ = rollout.poll(2, (_, _) => good); good })
END

refused private-field "taking a gate out of a rollout" <<'END'
  var rollout = Rollout.new([policy, policy], first: 1, step: 1, wait: 2)
  rollout.tracks.truncate(1)
END

exit $status
