// Polls with a limit. Those whose lookup fails are in failed_poll.tests.
import window_gate { PollError }
import ./helpers {
  Store, bad, errors, good, largest, new_rollout, poll_asking, poll_store, printed, questions_since,
  smallest, uptime,
}

// What a limited poll asks.

test "limited polls catch up a few windows at a time" {
  var rollout = new_rollout(), store = Store {}
  store.put(errors, [2, 4], bad)
  store.put(errors, [1, 3, 5, 6, 7], good)
  expect poll_asking(edit rollout, 7, store, [1, 2, 3], :limit(3)).verdict.has_windows_left
  expect poll_asking(edit rollout, 7, store, [4, 5, 6], :limit(3)).verdict.has_windows_left
  last = poll_asking(edit rollout, 7, store, [6, 7], :limit(3))
  expect not last.verdict.has_windows_left
  expect printed(last.verdict) == "ready / error_rate: clear, streak 3 of 3"
}

test "windows that are asked about again don't count toward a limit" {
  var rollout = new_rollout(), store = Store {}
  store.put(errors, [1, 2, 4], good)
  first = poll_asking(edit rollout, 4, store, [1, 2, 3, 4], :limit(4))
  expect not first.verdict.has_windows_left
  expect printed(first.verdict) == "hold / error_rate: waiting, streak 3 of 3 (awaiting 3)"

  store.put(errors, [3, 5], good)
  second = poll_asking(edit rollout, 5, store, [3, 4, 5], :limit(1))
  expect not second.verdict.has_windows_left
  expect printed(second.verdict) == "ready / error_rate: clear, streak 5 of 3"
}

test "with the largest wait, each limited poll asks again about every earlier window" {
  var rollout = new_rollout(wait: largest), store = Store {}
  store.put(errors, [1, 2, 3, 4], good)
  _ = poll_asking(edit rollout, 4, store, [1], :limit(1))
  _ = poll_asking(edit rollout, 4, store, [1, 2], :limit(1))
  expect printed(poll_asking(edit rollout, 4, store, [1, 2, 3], :limit(1)).verdict)
    == "hold (windows are left) / error_rate: clear, streak 3 of 3"
  expect printed(poll_asking(edit rollout, 4, store, [1, 2, 3, 4], :limit(1)).verdict)
    == "ready / error_rate: clear, streak 4 of 3"
}

test "a limit counts windows, and any that are left go to the next polls, whatever their numbers" {
  policies = [errors, uptime]
  var rollout = new_rollout(policies)
  first = poll_asking(edit rollout, 5, Store {}, [1, 2], :limit(2), policies)
  expect first.verdict.has_windows_left
  second = poll_asking(edit rollout, 0, Store {}, [3, 4], :limit(2), policies)
  expect second.verdict.has_windows_left
  expect second.verdict.gates.map(gate => gate.awaited) == [[4], [4]]

  last = poll_asking(edit rollout, each(5, 0), Store {}, [4, 5], :limit(none), policies)
  expect not last.verdict.has_windows_left
  expect "{last.verdict}".lines() == [
    "hold",
    "error_rate: closed, streak 0 of 3 (awaiting 4, 5)",
    "uptime: closed, streak 0 of 2 (awaiting 4, 5)",
  ]
}

test "a plain poll takes up all the windows that were left" {
  var rollout = new_rollout(), store = Store {}
  store.put(errors, [1, 2, 3, 4, 5], good)
  _ = poll_store(edit rollout, 5, store, :limit(1))
  expect poll_asking(edit rollout, 0, store, [2, 3, 4, 5]).verdict.is_ready
}

test "a limit below 1 is refused and changes nothing, and any other is accepted" {
  var rollout = new_rollout()
  limit = each(0, -1, smallest)
  expect poll_store(edit rollout, 9, Store {}, :limit(limit)) fails PollError.limit_below_one
  expect questions_since(0).is_empty()

  expect not poll_asking(edit rollout, 0, Store {}, [], :limit(1)).verdict.has_windows_left
  last = poll_asking(edit rollout, 3, Store {}, [1, 2, 3], :limit(largest))
  expect not last.verdict.has_windows_left
  expect printed(last.verdict) == "hold / error_rate: closed, streak 0 of 3 (awaiting 2, 3)"
}

test "a limited poll returns at once, even if every Int has ended" {
  var rollout = new_rollout(first: smallest)
  first = poll_asking(edit rollout, largest, Store {}, [smallest, smallest + 1], :limit(2))
  second = poll_asking(edit rollout, largest, Store {}, [smallest + 2], :limit(1))
  expect first.verdict.has_windows_left and second.verdict.has_windows_left
}

// The hold while windows are left.

test "a rollout holds while windows are left, since one of them may be a breach" {
  var rollout = new_rollout(wait: each(0, 2)), store = Store {}
  store.put(errors, [1, 2, 3], good)
  store.put(errors, [4], bad)
  expect printed(poll_store(edit rollout, 4, store, :limit(3)).verdict)
    == "hold (windows are left) / error_rate: clear, streak 3 of 3"
  expect not rollout.verdict().is_ready
  expect printed(poll_store(edit rollout, 4, store, :limit(3)).verdict)
    == "hold / error_rate: closed, streak 0 of 3"
}

test "a ready rollout goes back on hold when a poll leaves windows" {
  var rollout = new_rollout(), store = Store {}
  store.put(errors, [1, 2, 3, 4, 5], good)
  expect poll_store(edit rollout, 3, store).verdict.is_ready
  expect not poll_store(edit rollout, 5, store, :limit(1)).verdict.is_ready
  expect poll_store(edit rollout, 5, store, :limit(1)).verdict.is_ready
}

test "a rollout whose limit can't keep up says why it's held" {
  var rollout = new_rollout()
  for number in 1..=30 { _ = rollout.poll_with_limit(2 * number, 1, (_, _) => good) }
  expect printed(rollout.verdict()) == "hold (windows are left) / error_rate: clear, streak 30 of 3"
}
