// What the tests of a rollout share. They use the package as a caller does.
import window_gate { LimitedPoll, Policy, Poll, Reading, Rollout, Verdict }

pub const smallest = Int.min_value()
pub const largest = Int.max_value()

pub const errors = Policy {
  metric: "error_rate",
  threshold: :at_most(0.01),
  min_samples: 100,
  required_run: 3,
}

pub const uptime = Policy {
  metric: "uptime",
  threshold: :at_least(99.9),
  min_samples: 30,
  required_run: 2,
}

pub const good = Reading { value: 0.004, samples: 500 }
pub const bad = Reading { value: 0.05, samples: 500 }

// The lookup goes through a port so that the tests can see its questions.
port Questions {
  note(metric: Str, window: Int) readonly
}

pub data StoreDown { window: Int }

pub data Store { rows: Map<(Text, Int), Reading> = Map(), down_at: (Text, Int)? = none }

pub fn Store.put(edit self, policy: Policy, windows: [Int], reading: Reading) {
  for window in windows { @rows[(policy.metric, window)] = reading }
}

fn Store.look_up(self, metric: Str, window: Int) -> Reading? {
  Questions.note(metric, window)
  key: (Text, Int) = (metric, window)
  if @down_at == key { fail StoreDown { window } }
  @rows.get(key)
}

pub fn questions_since(earlier: Int) -> List<(Text, Int)> {
  Questions.note.calls[earlier..].map(call => (call.args.metric, call.args.window))
}

// The rollout that a test has, unless it says otherwise.
pub fn new_rollout(
  policies: [Policy] = [errors],
  first: Int = 1,
  step: Int = 1,
  wait: Int = 2,
) -> Rollout {
  Rollout.new(policies, first, step, wait)
}

// A test can call `poll`, or `poll_with_limit` with some limit or none.
pub type Call = plain | limit(Int?)

// Makes either call, and expects its answer to agree with itself and with the rollout.
pub fn poll_by<E>(
  edit rollout: Rollout,
  now: Int,
  call: Call,
  lookup: readonly fn(Str, Int) -> Reading? fails E,
) -> Poll {
  poll = match call {
    :plain => rollout.poll(now, lookup)
    :limit(limit) => {
      LimitedPoll { reports, verdict, has_windows_left } =
        rollout.poll_with_limit(now, limit, lookup)
      expect has_windows_left == verdict.has_windows_left
      Poll { reports, verdict }
    }
  }

  expect poll.verdict == rollout.verdict()
  poll
}

pub fn poll_store(edit rollout: Rollout, now: Int, store: Store, call: Call = :plain) -> Poll {
  poll_by(edit rollout, now, call, (metric, window) => store.look_up(metric, window))
}

// Polls, and expects each of the policies in turn to be asked and reported on for these windows.
pub fn poll_asking(
  edit rollout: Rollout,
  now: Int,
  store: Store,
  windows: [Int],
  call: Call = :plain,
  policies: [Policy] = [errors],
) -> Poll {
  earlier = Questions.note.calls.size
  poll = poll_store(edit rollout, now, store, call)
  expected = policies.flat_map(policy => windows.map(window => (policy, window)))
  expect poll.reports.map(report => (report.policy, report.window)) == expected
  expect questions_since(earlier) == expected.map(((policy, window)) => (policy.metric, window))
  poll
}

pub fn printed(verdict: Verdict) -> Text { "{verdict}".replace("\n", " / ") }
