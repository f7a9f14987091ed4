// Catches a rollout up by 300,000 limited polls, which needs under a second. If a poll's cost grew
// with the windows that are left, it would need minutes, or never end.
import ./support/timed_rollout {
  bad, expect_in_time, expect_verdict, good, new_rollout, run, time_limit,
}

data WrongPoll { number: Int, questions: Int, has_windows_left: Bool, is_ready: Bool }

// The windows start at 1. Each poll takes up one, and only those after `last_bad` are good.
fn catch_up(now: Int, last_bad: Int, expected: Str) {
  deadline = Clock.monotonic() + time_limit
  var rollout = new_rollout()
  for number in 1..=run {
    poll =
      rollout.poll_with_limit(now, 1, (_, window) => if window > last_bad { good } else { bad })
    questions = poll.reports.size
    is_ready = poll.verdict.is_ready
    if questions > 2 or poll.has_windows_left != (number < now) or is_ready != (number == now) {
      fail WrongPoll { number, questions, has_windows_left: poll.has_windows_left, is_ready }
    }

    expect_in_time(deadline, polls: number)
  }

  expect_verdict(rollout.verdict(), expected)
}

fn main() {
  catch_up(now: run, last_bad: run - 3, "ready\nerror_rate: clear, streak 3 of 3")

  // The streak grows with each poll, and nearly every positive Int is left.
  catch_up(
    now: Int.max_value(),
    last_bad: 0,
    "hold (windows are left)\nerror_rate: clear, streak 300000 of 3",
  )
}
