const nan = 0.0 / 0.0

const errors = Policy {
  metric: "error_rate",
  threshold: :at_most(0.01),
  min_samples: 100,
  required_run: 3,
}

const good = Reading { value: 0.002, samples: 500 }
const bad = Reading { value: 0.04, samples: 500 }

// A gate that has seen each of these windows to be good.
fn gate_with(windows: [Int]) -> Gate {
  var gate = Gate.new(errors)
  for window in windows { _ = gate.record(window, good) }
  gate
}

test "a gate opens at the required run, and not before" {
  var gate = Gate.new(errors)
  expect gate.streak() == 0 and not gate.is_open()
  for (window, is_open) in [(1, false), (2, false), (3, true), (4, true)] {
    expected = Report { policy: errors, window, is_open, streak: window, reason: :advanced(good) }
    expect gate.record(window, good) == expected
  }
}

test "a window without data neither advances nor resets the streak" {
  var gate = gate_with([1, 2])
  expect gate.record(3, none) is Report { is_open: false, streak: 2, reason: :no_data, .. }
  expect gate.record(4, good).is_open
  expect gate.record(5, none) is Report { is_open: true, streak: 3, .. }
}

test "a window with too few samples neither advances nor resets the streak, whatever its value" {
  var gate = gate_with([1, 2])
  thin = Reading { value: each(good.value, bad.value, nan), samples: each(0, 99) }
  expect gate.record(3, thin)
    is Report { is_open: false, streak: 2, reason: :too_few_samples(_), .. }
  expect gate.record(4, good).is_open
}

test "a breach resets the streak, and closes an open gate" {
  var gate = gate_with([1, 2, 3])
  breach = Reading { value: each(bad.value, nan), samples: each(100, 500) }
  expect gate.record(4, breach)
    is Report { is_open: false, streak: 0, reason: :broke_threshold(_), .. }
  expect gate.record(5, good).streak == 1
}

test "asking about one lucky window again doesn't open the gate" {
  var gate = gate_with([1])
  for _ in 0..5 {
    expect gate.record(1, good)
      is Report { is_open: false, streak: 1, reason: :already_counted(_), .. }
  }
}

test "a window counts once its data arrives" {
  var gate = gate_with([1, 3])
  _ = gate.record(2, none)
  expect gate.record(2, good) is Report { is_open: true, streak: 3, reason: :advanced(_), .. }
}

test "a late breach leaves only the windows that came after it" {
  var gate = gate_with([1, 2, 4, 5])
  expect gate.record(3, bad)
    is Report { is_open: false, streak: 2, reason: :broke_threshold(_), .. }
}

test "a late good window doesn't count across a breach" {
  var gate = gate_with([4, 5])
  _ = gate.record(3, bad)
  expect gate.record(2, good) is Report { is_open: false, streak: 2, reason: :superseded(_), .. }
}

test "an older breach changes nothing" {
  var gate = gate_with([4, 5])
  _ = gate.record(3, bad)
  expect gate.record(each(1, 3), bad).streak == 2
  expect gate.last_breach == 3
}

test "a window can be revised for the worse, but not for the better" {
  var gate = gate_with([1, 2, 3])
  expect gate.record(3, bad) is Report { is_open: false, streak: 0, .. }
  expect gate.record(3, good) is Report { streak: 0, reason: :superseded(_), .. }
}

test "a counted window stays counted when the store has dropped its data" {
  var gate = gate_with([1, 2])
  expect gate.record(1, none).streak == 2
}

test "any Int can number a window" {
  var gate = gate_with([Int.min_value(), 0, Int.max_value()])
  expect gate.is_open()
  expect gate.record(Int.min_value(), bad).streak == 2
  expect gate.record(Int.max_value(), bad).streak == 0
}

port Store {
  query(metric: Str, window: Int) readonly within 5s -> found(Reading) | empty | down
}

data StoreDown {}

fn look_up(metric: Str, window: Int) -> Reading? {
  match Store.query(metric, window) {
    :found(reading) => reading
    :empty => none
    :down | :timed_out | :canceled | :malformed | :cut_short(_) => fail StoreDown {}
  }
}

test "the lookup is asked once, for the policy's metric and that window" {
  var gate = gate_with([5, 6])
  Store.query.answer_next(:found(good))
  expect gate.evaluate(7, look_up) is Report { window: 7, is_open: true, streak: 3, .. }
  expect Store.query.calls.size == 1 and Store.query(metric: "error_rate", window: 7) called
}

test "a lookup that finds nothing holds the streak" {
  var gate = gate_with([1, 2])
  Store.query.answer_next(:empty)
  expect gate.evaluate(3, look_up) is Report { streak: 2, reason: :no_data, .. }
}

// All that a gate holds, since its Heap has no `==`.
fn Gate.contents(self) -> (Policy, Int?, Set<Int>, List<Int>) {
  (@policy, @last_breach, @counted, @oldest_first.unordered().sorted())
}

test "a lookup's failure reaches the caller, and the window can be tried again" {
  var gate = gate_with([1, 2])
  Store.query.answer_next(each(:down, :timed_out))
  expect gate.evaluate(3, look_up) fails StoreDown {}
  expect gate.contents() == gate_with([1, 2]).contents()

  Store.query.answer_next(:found(good))
  expect gate.evaluate(3, look_up).is_open
}

test "gates that share a lookup keep their own streaks" {
  latency = Policy { metric: "p99_ms", threshold: :at_most(250.0), min_samples: 1, required_run: 1 }
  var gates = [Gate.new(errors), Gate.new(latency)]
  for edit gate in gates {
    _ = gate.evaluate(1, (metric, _) => {
      if metric == "p99_ms" { Reading { value: 300.0, samples: 9 } } else { good }
    })
  }

  expect gates.map(gate => gate.streak()) == [1, 0]
}

test "a report reads as one line, which says why" {
  var gate = Gate.new(Policy { ..errors, required_run: 2 })
  thin = Reading { ..bad, samples: 12 }
  steps: List<(Int, Reading?, Text)> = [
    (1, good, "closed, streak 1 of 2 (0.002 is at most 0.01)"),
    (1, good, "closed, streak 1 of 2 (0.002 is at most 0.01, and was already counted)"),
    (2, none, "closed, streak 1 of 2 (no data)"),
    (3, thin, "closed, streak 1 of 2 (only 12 of 100 samples)"),
    (4, good, "open, streak 2 of 2 (0.002 is at most 0.01)"),
    (5, bad, "closed, streak 0 of 2 (0.04 isn't at most 0.01)"),
    (2, good, "closed, streak 0 of 2 (0.002 is at most 0.01, but this or a later window wasn't)"),
  ]

  for (window, reading, expected) in steps {
    expect "{gate.record(window, reading)}" == "error_rate, window {window}: {expected}"
  }
}

test "a report is one line, even if its metric's name isn't" {
  line_break = each("\n", "\r", "\u{2028}")
  var gate = Gate.new(Policy { ..errors, metric: "sum(errors){line_break}/ sum(requests)" })
  report = gate.record(1, none)
  expect "{report}"
    == "sum(errors)\u{fffd}/ sum(requests), window 1: closed, streak 0 of 3 (no data)"
  expect report.policy.metric.contains(line_break)
}

test "infinity meets a limit of infinity, and NaN doesn't" {
  var gate = Gate.new(Policy { ..errors, threshold: :at_most(F64.infinity()) })
  expect "{gate.record(1, Reading { value: F64.infinity(), samples: 500 })}"
    == "error_rate, window 1: closed, streak 1 of 3 (Infinity is at most Infinity)"
  expect "{gate.record(2, Reading { value: nan, samples: 500 })}"
    == "error_rate, window 2: closed, streak 0 of 3 (NaN isn't at most Infinity)"
}
