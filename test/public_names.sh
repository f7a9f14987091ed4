#!/bin/sh
# Checks that a user's program gets every public name from the one import, wherever it's declared.
# That includes the spec functions, with which a user can prove claims of their own.
set -eu
. test/support/new_program.sh

cat > src/main.stet <<'END'
import ops/window_gate {
  Gate, GateVerdict, Limit, LimitedPoll, Policy, Poll, PollError, Positive, Reading, Reason, Report,
  Rollout, RolloutError, SampleCount, Standing, Threshold, Verdict, describes, is_after, is_breach,
  is_good, is_sampled, is_step, is_true_reason,
}

fn record(edit gate: Gate, window: Int, reading: Reading?) -> Report {
  spec policy = old gate.policy
  spec is_current = is_after(window, old gate.last_breach)

  claim is_step(old gate, gate, window, reading) and describes(result, gate, window)
  claim is_true_reason(result.reason, old gate, window, reading)
  claim if is_good(policy, reading) and is_current { gate.streak_windows().has(window) }
  claim if is_breach(policy, reading) and (old gate).is_newest(window) { not result.is_open }
  claim if not is_sampled(policy, reading) { gate.streak() == (old gate).streak() }

  gate.record(window, reading)
}

fn main() {
  limit = Limit.of(1.0) else return
  count = Positive.of(1) else return
  samples = SampleCount.of(5) else return
  threshold = Threshold.at_most(limit)
  policy = Policy { metric: "load", threshold, min_samples: count, required_run: count }
  good = Reading { value: 0.5, samples }

  var gate = Gate.new(policy)
  report = Report { policy, window: 1, is_open: true, streak: 1, reason: Reason.advanced(good) }
  Console.print("{record(edit gate, 1, good) == report}")

  gates = [GateVerdict { policy, standing: Standing.clear, streak: 1, awaited: [] }]
  verdict = Verdict { is_ready: true, last_poll_failed: false, has_windows_left: false, gates }
  var rollout = Rollout.new(policies: [policy], first: 1, step: 1, wait: 0)
  poll = rollout.poll(now: 1, lookup: (_, _) => good)
  Console.print("{poll == Poll { reports: [report], verdict }}")
  limited = rollout.poll_with_limit(now: 1, limit: 1, lookup: (_, _) => good)
  Console.print("{limited == LimitedPoll { reports: [], verdict, has_windows_left: false }}")

  Console.print("{report}\n{verdict}")
  Console.print("{RolloutError.all.map(error => error.name)} {PollError.limit_below_one.name}")
}
END

cat > expected.txt <<'END'
true
true
true
load, window 1: open, streak 1 of 1 (0.5 is at most 1)
ready
load: clear, streak 1 of 1
["no_policies", "step_below_one", "negative_wait"] limit_below_one
END

stet prove
stet run src/main.stet > printed.txt
diff expected.txt printed.txt
