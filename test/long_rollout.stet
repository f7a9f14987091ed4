// Takes a rollout through 300,000 polls, and then catches a new one up in a single poll. That needs
// under a second. If a poll's cost grew with the streak, it would need minutes.
import window_gate { Policy, Poll, Reading, Rollout }

const run = 300_000
const time_limit = 10s

const policy = Policy {
  metric: "error_rate",
  threshold: :at_most(0.01),
  min_samples: 100,
  required_run: 3,
}

const good = Reading { value: 0.004, samples: 500 }
const bad = Reading { value: 0.05, samples: 500 }

data StoreDown {}
data WrongQuestions { now: Int, count: Int }
data WrongVerdict { verdict: Text }
data OutOfTime { now: Int }

fn expect_verdict(poll: Poll, expected: Str) {
  verdict = "{poll.verdict}"
  if verdict != expected { fail WrongVerdict { verdict } }
}

fn look_up_or_fail(window: Int, down_at: Int) -> Reading? {
  if window == down_at { fail StoreDown {} }
  good
}

fn main() {
  deadline = Clock.monotonic() + time_limit
  ready = "ready\nerror_rate: clear, streak 300000 of 3"
  var rollout = Rollout.new([policy], first: 1, step: 1, wait: 2)
  for now in 1..=run {
    // A poll that fails has to be quick too.
    _ = rollout.poll(
      now,
      (_, window) => look_up_or_fail(window, down_at: now),
    ) catch StoreDown {} {}
    poll = rollout.poll(now, (_, _) => good)
    if poll.reports.size != min(now, 3) { fail WrongQuestions { now, count: poll.reports.size } }
    if now == run { expect_verdict(poll, ready) }
    if Clock.monotonic() > deadline { fail OutOfTime { now } }
  }

  // A late breach ends nearly all of that streak.
  breached = rollout.poll(run, (_, window) => if window == run - 1 { bad } else { good })
  expect_verdict(breached, "hold\nerror_rate: closed, streak 1 of 3")

  // After a restart, one poll catches up.
  rollout = Rollout.new([policy], first: 1, step: 1, wait: 2)
  expect_verdict(rollout.poll(run, (_, _) => good), ready)

  // With a wait that's never over, every other window is a gap for the verdict to look at.
  rollout = Rollout.new([policy], first: 1, step: 1, wait: Int.max_value())
  poll = rollout.poll(run, (_, window) => if window % 2 == 0 { good } else { none })
  gaps = List.filled_by(run / 2, at => "{2 * at + 1}").join(", ")
  expect_verdict(poll, "hold\nerror_rate: waiting, streak 150000 of 3 (awaiting {gaps})")
  if Clock.monotonic() > deadline { fail OutOfTime { now: run } }
}
