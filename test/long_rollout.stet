// Takes a rollout through 300,000 polls, and then catches new ones up in a single poll. That needs
// under a second. If a poll's cost grew with the streak, it would need minutes.
import window_gate { Reading, Rollout }
import ./support/timed_rollout {
  bad, expect_in_time, expect_verdict, good, new_rollout, run, time_limit,
}

const ready = "ready\nerror_rate: clear, streak 300000 of 3"

data StoreDown {}
data WrongQuestions { now: Int, count: Int }

fn look_up_or_fail(window: Int, down_at: Int) -> Reading? {
  if window == down_at { fail StoreDown {} }
  good
}

// Each poll fails once before it succeeds, since one that fails has to be quick too.
fn build_a_long_streak(edit rollout: Rollout, deadline: MonotonicTime) {
  for now in 1..=run {
    _ = rollout.poll(
      now,
      (_, window) => look_up_or_fail(window, down_at: now),
    ) catch StoreDown {} {}
    poll = rollout.poll(now, (_, _) => good)
    if poll.reports.size != min(now, 3) { fail WrongQuestions { now, count: poll.reports.size } }
    if now == run { expect_verdict(poll.verdict, ready) }
    expect_in_time(deadline, polls: now)
  }
}

fn end_the_streak_with_a_late_breach(edit rollout: Rollout) {
  poll = rollout.poll(run, (_, window) => if window == run - 1 { bad } else { good })
  expect_verdict(poll.verdict, "hold\nerror_rate: closed, streak 1 of 3")
}

fn catch_up_in_one_poll() {
  var rollout = new_rollout()
  expect_verdict(rollout.poll(run, (_, _) => good).verdict, ready)
}

// With a wait that's never over, every other window is a gap for the verdict to look at.
fn await_every_other_window() {
  var rollout = new_rollout(wait: Int.max_value())
  poll = rollout.poll(run, (_, window) => if window % 2 == 0 { good } else { none })
  gaps = List.filled_by(run / 2, at => "{2 * at + 1}").join(", ")
  expect_verdict(poll.verdict, "hold\nerror_rate: waiting, streak 150000 of 3 (awaiting {gaps})")
}

fn main() {
  deadline = Clock.monotonic() + time_limit
  var rollout = new_rollout()
  build_a_long_streak(edit rollout, deadline)
  end_the_streak_with_a_late_breach(edit rollout)
  catch_up_in_one_poll()
  await_every_other_window()
  expect_in_time(deadline, polls: run)
}
