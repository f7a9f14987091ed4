// A rollout whose polls have no limit, and succeed.
import window_gate { GateVerdict, Policy, PollError, Reading, Rollout, RolloutError, Verdict }
import ./helpers {
  Store, bad, errors, good, largest, new_rollout, poll_asking, poll_store, printed, smallest,
  uptime,
}

// Making a rollout.

test "a rollout with no policies, or a number out of range, is refused" {
  expect Rollout.new([], first: 1, step: 1, wait: 2) fails :no_policies
  expect Rollout.new([errors], first: 1, step: each(0, smallest), wait: 2) fails :step_below_one
  expect Rollout.new([errors], first: 1, step: 1, wait: each(-1, smallest)) fails :negative_wait
}

test "a refused rollout or poll says what's wrong" {
  expect RolloutError.all.map(error => "{error}") == [
    "a rollout needs at least one policy",
    "a rollout's step must be at least 1",
    "a rollout's wait must be at least 0",
  ]

  expect PollError.all.map(error => "{error}") == ["a poll's limit must be at least 1"]
}

// Which windows a poll asks about.

test "windows are a step apart, and with no wait each is asked about once" {
  var rollout = new_rollout(first: 600, step: 300, wait: 0), store = Store {}
  store.put(errors, [600, 900, 1200], good)
  early = poll_asking(edit rollout, 599, store, [])
  expect printed(early.verdict) == "hold / error_rate: closed, streak 0 of 3"
  later = poll_asking(edit rollout, 1250, store, [600, 900, 1200])
  expect printed(later.verdict) == "ready / error_rate: clear, streak 3 of 3"
  expect poll_asking(edit rollout, 700, store, []).verdict == later.verdict
}

test "the first window, the step and the wait can be any size" {
  var rollout = new_rollout(first: smallest, step: largest, wait: largest)
  poll = poll_asking(edit rollout, largest, Store {}, [smallest, -1, largest - 1])
  awaited = "-9223372036854775808, -1, 9223372036854775806"
  expect printed(poll.verdict) == "hold / error_rate: closed, streak 0 of 3 (awaiting {awaited})"
}

test "the largest Int can be a window, and none follows it" {
  var rollout = new_rollout(first: largest - 1, wait: 1)
  _ = poll_asking(edit rollout, largest, Store {}, [largest - 1, largest])
  _ = poll_asking(edit rollout, each(smallest, largest), Store {}, [largest])
}

test "one `now` that's too high gives up windows that haven't happened, and misses their breaches" {
  var rollout = new_rollout(), store = Store {}
  store.put(errors, [1, 2, 3], good)
  ready = poll_store(edit rollout, 1000, store).verdict
  expect printed(ready) == "ready / error_rate: clear, streak 3 of 3 (awaiting 999, 1000)"

  store.put(errors, [4, 5, 6, 7, 8, 9, 10], bad)
  expect poll_asking(edit rollout, 10, store, [999, 1000]).verdict == ready
}

test "a window that's numbered by its end time isn't asked about while it's running" {
  var rollout = new_rollout(first: 60, step: 60, wait: 0), store = Store {}
  store.put(errors, [60, 120, 180], good)
  _ = poll_asking(edit rollout, 1, store, [])
  _ = poll_asking(edit rollout, 61, store, [60])
  _ = poll_asking(edit rollout, 121, store, [120])
  expect printed(poll_asking(edit rollout, 179, store, []).verdict)
    == "hold / error_rate: closed, streak 2 of 3"
  expect printed(poll_asking(edit rollout, 180, store, [180]).verdict)
    == "ready / error_rate: clear, streak 3 of 3"
}

type Seconds = Int where 0 <= it <= 150

test "numbered by end times, windows that start well and finish bad never count" (
  started_at: Seconds,
  pauses: List<Seconds>,
) {
  var rollout = new_rollout(first: started_at + 60, step: 60, wait: each(0, 2))
  var now = Int(started_at)
  for pause in pauses {
    now += pause
    poll = rollout.poll(now, (_, end) => if now < end { good } else { bad })
    expect poll.verdict.gates[0].streak == 0
  }
}

// Data that's late or lost.

test "a gate that opens across a late window waits, and a poll picks up its breach" {
  var rollout = new_rollout(), store = Store {}
  store.put(errors, [1, 2, 4], good)
  first = poll_asking(edit rollout, 4, store, [1, 2, 3, 4])
  expect first.reports[3].is_open
  expect printed(first.verdict) == "hold / error_rate: waiting, streak 3 of 3 (awaiting 3)"

  store.put(errors, [3], bad)
  store.put(errors, [5], good)
  second = poll_asking(edit rollout, 5, store, [3, 4, 5])
  expect second.reports.map(report => report.reason)
    == [:broke_threshold(bad), :already_counted(good), :advanced(good)]
  expect printed(second.verdict) == "hold / error_rate: closed, streak 2 of 3"
}

test "a window is given up once its wait is over" {
  var rollout = new_rollout(), store = Store {}
  store.put(errors, [1, 2, 4], good)
  _ = poll_store(edit rollout, 4, store)
  expect printed(poll_store(edit rollout, 5, store).verdict)
    == "ready / error_rate: clear, streak 3 of 3 (awaiting 5)"

  store.put(errors, [3], bad)
  expect printed(poll_asking(edit rollout, 6, store, [4, 5, 6]).verdict)
    == "ready / error_rate: clear, streak 3 of 3 (awaiting 5, 6)"
}

test "a gap after the run doesn't hold a rollout, until it turns out to be a breach" {
  var rollout = new_rollout(), store = Store {}
  store.put(errors, [1, 2, 3, 5], good)
  store.put(errors, [4], Reading { ..bad, samples: 7 })
  expect printed(poll_store(edit rollout, 5, store).verdict)
    == "ready / error_rate: clear, streak 4 of 3 (awaiting 4)"

  store.put(errors, [4], bad)
  expect printed(poll_asking(edit rollout, 5, store, [4, 5]).verdict)
    == "hold / error_rate: closed, streak 1 of 3"
}

test "a gap before the run doesn't hold a rollout, even if it turns out to be a breach" {
  var rollout = new_rollout(wait: 5), store = Store {}
  store.put(errors, [2, 3, 4], good)
  expect printed(poll_store(edit rollout, 4, store).verdict)
    == "ready / error_rate: clear, streak 3 of 3 (awaiting 1)"

  store.put(errors, [1], bad)
  poll = poll_asking(edit rollout, 4, store, [1, 2, 3, 4])
  expect poll.reports[0].reason == :broke_threshold(bad)
  expect printed(poll.verdict) == "ready / error_rate: clear, streak 3 of 3"
}

test "the run may lie before, between or after the gaps, but not across one" {
  cases: List<(List<Int>, Text)> = [
    ([1, 2, 3, 5, 7], "ready / error_rate: clear, streak 5 of 3 (awaiting 4, 6)"),
    ([1, 3, 4, 5, 7], "ready / error_rate: clear, streak 5 of 3 (awaiting 2, 6)"),
    ([1, 3, 5, 6, 7], "ready / error_rate: clear, streak 5 of 3 (awaiting 2, 4)"),
    ([1, 2, 4, 5, 7], "hold / error_rate: waiting, streak 5 of 3 (awaiting 3, 6)"),
  ]

  for (windows, expected) in cases {
    var rollout = new_rollout(wait: 7), store = Store {}
    store.put(errors, windows, good)
    expect printed(poll_store(edit rollout, 7, store).verdict) == expected
  }
}

test "a window that has no data until it's complete holds the release, and is then judged whole" {
  var rollout = new_rollout(), store = Store {}
  store.put(errors, [1, 2], good)
  expect printed(poll_store(edit rollout, 3, store).verdict)
    == "hold / error_rate: closed, streak 2 of 3 (awaiting 3)"

  store.put(errors, [3], bad)
  expect printed(poll_store(edit rollout, 3, store).verdict)
    == "hold / error_rate: closed, streak 0 of 3"
}

test "after a restart, a rollout that held can be ready, if the store has lost a breach" {
  var rollout = new_rollout(), store = Store {}
  store.put(errors, [1, 2, 3], good)
  store.put(errors, [4], bad)
  held = poll_store(edit rollout, 4, store).verdict
  expect printed(held) == "hold / error_rate: closed, streak 0 of 3"

  store.rows.swap_remove((errors.metric, 4))
  expect poll_asking(edit rollout, 4, store, [3, 4]).verdict == held

  var restarted = new_rollout()
  expect printed(poll_store(edit restarted, 4, store).verdict)
    == "ready / error_rate: clear, streak 3 of 3 (awaiting 4)"
}

// The verdict.

test "a rollout is ready only when every gate is clear" {
  policies = [errors, uptime]
  var rollout = new_rollout(policies, wait: 5), store = Store {}
  store.put(errors, [1, 2, 3, 4], good)
  store.put(uptime, [2], Reading { value: 99.0, samples: 60 })
  first = poll_asking(edit rollout, 4, store, [1, 2, 3, 4], policies: policies)
  expect "{first.verdict}"
    == "hold\nerror_rate: clear, streak 4 of 3\nuptime: closed, streak 0 of 2 (awaiting 3, 4)"
  expect first.verdict == Verdict {
    is_ready: false,
    last_poll_failed: false,
    has_windows_left: false,
    gates: [
      GateVerdict { policy: errors, standing: :clear, streak: 4, awaited: [] },
      GateVerdict { policy: uptime, standing: :closed, streak: 0, awaited: [3, 4] },
    ],
  }

  store.put(errors, [3], bad)
  store.rows.swap_remove((errors.metric, 4))
  store.put(uptime, [3, 4], Reading { value: 100.0, samples: 60 })
  expect printed(poll_store(edit rollout, 4, store).verdict)
    == "hold / error_rate: closed, streak 1 of 3 / uptime: clear, streak 2 of 2"
}

test "two policies for one metric each get a gate, and a question" {
  strict = Policy { ..errors, threshold: :at_most(0.001) }
  policies = [errors, strict, errors]
  var rollout = new_rollout(policies), store = Store {}
  store.put(errors, [1, 2], good)
  poll = poll_asking(edit rollout, 2, store, [1, 2], policies: policies)
  expect poll.reports.map(report => report.streak) == [1, 2, 0, 0, 1, 2]
}

test "infinity can make a rollout ready, and NaN puts it on hold" {
  var rollout = new_rollout([uptime]), store = Store {}
  store.put(uptime, [1, 2], Reading { value: F64.infinity(), samples: 60 })
  store.put(uptime, [3], Reading { value: 0.0 / 0.0, samples: 60 })
  expect printed(poll_store(edit rollout, 2, store).verdict)
    == "ready / uptime: clear, streak 2 of 2"
  expect printed(poll_store(edit rollout, 3, store).verdict)
    == "hold / uptime: closed, streak 0 of 2"
}

test "a verdict has one line for each policy, even if a metric's name hasn't" {
  rollout = new_rollout([Policy { ..errors, metric: "errors\nready" }])
  expect "{rollout.verdict()}" == "hold\nerrors\u{fffd}ready: closed, streak 0 of 3"
}
