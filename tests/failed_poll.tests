// Polls whose lookup fails, with a limit or without.
import window_gate { PollError }
import ./helpers {
  Store, StoreDown, bad, errors, good, largest, new_rollout, poll_asking, poll_store, printed,
  questions_since, smallest, uptime,
}

test "a poll that fails asks no more, and leaves the gates and windows as they were" {
  var rollout = new_rollout([errors, uptime])
  var store = Store { down_at: ("uptime", 2) }
  store.put(errors, [1, 2, 3], good)
  expect poll_store(edit rollout, 3, store) fails StoreDown { window: 2 }
  expect questions_since(0)
    == [("error_rate", 1), ("error_rate", 2), ("error_rate", 3), ("uptime", 1), ("uptime", 2)]
  expect "{rollout.verdict()}".lines() == [
    "hold (the last poll failed)",
    "error_rate: closed, streak 0 of 3",
    "uptime: closed, streak 0 of 2",
  ]

  poll = poll_asking(edit rollout, 1, store, [1], policies: [errors, uptime])
  expect poll.reports[0].reason == :advanced(good)
  expect printed(poll.verdict)
    == "hold / error_rate: closed, streak 1 of 3 / uptime: closed, streak 0 of 2 (awaiting 1)"
}

test "a lookup's failure comes at once, even if every Int has ended" {
  var rollout = new_rollout(first: smallest)
  store = Store { down_at: ("error_rate", smallest + 1) }
  expect poll_store(edit rollout, largest, store) fails StoreDown { .. }
  expect questions_since(0).size == 2
}

test "a failed lookup undoes only its own poll" {
  var rollout = new_rollout()
  var store = Store { down_at: ("error_rate", 4) }
  store.put(errors, [1, 2, 5], good)
  _ = poll_asking(edit rollout, 5, store, [1, 2], :limit(2))
  expect poll_store(edit rollout, 5, store, :limit(2)) fails StoreDown { window: 4 }
  expect questions_since(2) == [("error_rate", 3), ("error_rate", 4)]

  store.down_at = none
  _ = poll_asking(edit rollout, 5, store, [3, 4], :limit(2))
  last = poll_asking(edit rollout, 5, store, [4, 5], :limit(2))
  expect not last.verdict.has_windows_left
  expect printed(last.verdict) == "hold / error_rate: waiting, streak 3 of 3 (awaiting 4)"
}

test "a ready rollout holds once a lookup fails, since that poll may have missed a breach" {
  var rollout = new_rollout()
  var store = Store { down_at: ("error_rate", 5) }
  store.put(errors, [1, 2, 3, 5], good)
  store.put(errors, [4], bad)
  expect printed(poll_store(edit rollout, 3, store).verdict)
    == "ready / error_rate: clear, streak 3 of 3"
  expect poll_store(edit rollout, 5, store) fails StoreDown { window: 5 }
  expect printed(rollout.verdict())
    == "hold (the last poll failed) / error_rate: clear, streak 3 of 3"

  store.down_at = none
  expect printed(poll_asking(edit rollout, 5, store, [2, 3, 4, 5]).verdict)
    == "hold / error_rate: closed, streak 1 of 3"
}

test "a refused limit neither starts nor ends a failed lookup's hold, and a good poll ends it" {
  var rollout = new_rollout(), store = Store {}
  store.put(errors, List.filled_by(9, at => at + 1), good)
  expect poll_store(edit rollout, 3, store).verdict.is_ready
  expect poll_store(edit rollout, 9, store, :limit(0)) fails PollError.limit_below_one
  expect rollout.verdict().is_ready

  store.down_at = ("error_rate", 2)
  expect poll_store(edit rollout, 9, store) fails StoreDown { window: 2 }
  held = rollout.verdict()
  expect printed(held) == "hold (the last poll failed) / error_rate: clear, streak 3 of 3"
  expect poll_store(edit rollout, 9, store, :limit(0)) fails PollError.limit_below_one
  expect rollout.verdict() == held

  store.down_at = none
  expect printed(poll_asking(edit rollout, 4, store, [2, 3, 4]).verdict)
    == "ready / error_rate: clear, streak 4 of 3"
}

test "a poll of any number ends a failed lookup's hold, even one that has nothing to ask" {
  var rollout = new_rollout(wait: 0)
  var store = Store { down_at: ("error_rate", 4) }
  store.put(errors, [1, 2, 3], good)
  ready = poll_store(edit rollout, 3, store).verdict
  expect poll_store(edit rollout, 4, store, :limit(each(none, 1))) fails StoreDown { window: 4 }
  expect ready.is_ready and not rollout.verdict().is_ready
  expect poll_asking(edit rollout, each(smallest, 3), store, []).verdict == ready
}

test "a hold says whether the last poll failed, and whether windows are left" {
  var rollout = new_rollout()
  var store = Store { down_at: ("error_rate", 4) }
  store.put(errors, [1, 2, 3, 4, 5], good)
  expect printed(poll_store(edit rollout, 5, store, :limit(3)).verdict)
    == "hold (windows are left) / error_rate: clear, streak 3 of 3"
  expect poll_store(edit rollout, 5, store, :limit(3)) fails StoreDown { window: 4 }
  expect printed(rollout.verdict())
    == "hold (the last poll failed, windows are left) / error_rate: clear, streak 3 of 3"

  store.down_at = none
  expect printed(poll_asking(edit rollout, 5, store, [4], :limit(1)).verdict)
    == "hold (windows are left) / error_rate: clear, streak 4 of 3"
  expect printed(poll_asking(edit rollout, 5, store, [4, 5], :limit(1)).verdict)
    == "ready / error_rate: clear, streak 5 of 3"
}

test "a hold says that the last poll failed, or that windows are left, even if a gate is closed" {
  var rollout = new_rollout()
  down = Store { down_at: ("error_rate", 1) }
  expect poll_store(edit rollout, 5, down) fails StoreDown { window: 1 }
  expect printed(rollout.verdict())
    == "hold (the last poll failed) / error_rate: closed, streak 0 of 3"
  expect printed(poll_store(edit rollout, 5, Store {}, :limit(2)).verdict)
    == "hold (windows are left) / error_rate: closed, streak 0 of 3"
}
