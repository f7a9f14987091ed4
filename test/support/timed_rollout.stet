// What the scripts that time a rollout share.
import window_gate { Policy, Reading, Rollout, Verdict }

pub const run = 300_000
pub const time_limit = 10s

const policy = Policy {
  metric: "error_rate",
  threshold: :at_most(0.01),
  min_samples: 100,
  required_run: 3,
}

pub const good = Reading { value: 0.004, samples: 500 }
pub const bad = Reading { value: 0.05, samples: 500 }

pub data WrongVerdict { verdict: Text }
pub data OutOfTime { polls: Int }

pub fn new_rollout(wait: Int = 2) -> Rollout { Rollout.new([policy], first: 1, step: 1, wait) }

pub fn expect_verdict(verdict: Verdict, expected: Str) {
  printed = "{verdict}"
  if printed != expected { fail WrongVerdict { verdict: printed } }
}

pub fn expect_in_time(deadline: MonotonicTime, polls: Int) {
  if Clock.monotonic() > deadline { fail OutOfTime { polls } }
}
