// Takes a gate through a streak of a million windows. That needs about a second. If each window's
// cost grew with the streak, or with one that has ended, it would need hours.
import window_gate { Gate, Policy, Reading }

const run = 1_000_000
const time_limit = 60s

const good = Reading { value: 0.5, samples: 10 }
const bad = Reading { value: 2.0, samples: 10 }

data WrongReport { expected_streak: Int, report: Text }
data OutOfTime { minute: Int }

// Windows are a minute long, and numbered by their end times in milliseconds.
fn expect_streak(
  edit gate: Gate,
  minute: Int,
  reading: Reading?,
  streak: Int,
  deadline: MonotonicTime,
) {
  report = gate.evaluate(minute * 60_000, (_, _) => reading)
  if report.streak != streak or report.is_open != (streak >= run) {
    fail WrongReport { expected_streak: streak, report: "{report}" }
  }

  if Clock.monotonic() > deadline { fail OutOfTime { minute } }
}

fn main() {
  deadline = Clock.monotonic() + time_limit
  var gate = Gate.new(Policy {
    metric: "load",
    threshold: :at_most(1.0),
    min_samples: 10,
    required_run: run,
  })

  // The gate opens at the last of these, and neither repeats nor missing data move it.
  for minute in 1..=run { expect_streak(edit gate, minute, good, minute, deadline) }
  for minute in 1..=run {
    expect_streak(edit gate, minute, good, run, deadline)
    expect_streak(edit gate, run + minute, none, run, deadline)
  }

  // A late breach leaves the later half, and the earlier half doesn't come back.
  half = run / 2
  expect_streak(edit gate, half, bad, half, deadline)
  for minute in 1..=half { expect_streak(edit gate, minute, good, half, deadline) }

  // Once the long streak has ended, a breach is cheap again.
  for minute in run + 1..=2 * run by 2 {
    expect_streak(edit gate, minute, bad, 0, deadline)
    expect_streak(edit gate, minute + 1, good, 1, deadline)
  }

  // The store corrects a whole streak for the worse, and the tool evaluates it again in order.
  gate = Gate.new(gate.policy)
  for minute in 1..=run { expect_streak(edit gate, minute, good, minute, deadline) }
  for minute in 1..=run {
    expect_streak(edit gate, minute, bad, run - minute, deadline)
  }
}
