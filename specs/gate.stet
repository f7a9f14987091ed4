// The definitions that a gate's claims are written in. They repeat the code's tests on purpose, so
// that a slip in one doesn't change the other.
part of gate

pub spec fn Gate.streak_windows(self) -> [Int] {
  claim every window: Int { result.has(window) == @counted.has(window) }

  @counted.keys()
}

// Whether a window is later than all those that have had enough samples.
pub spec fn Gate.is_newest(self, window: Int) -> Bool {
  is_after(window, @last_breach) and every other in @streak_windows() { other < window }
}

internal spec fn is_after(window: Int, breach: Int?) -> Bool {
  if breach is some(broken) { broken < window } else { true }
}

// All that one window's reading does to a gate.
internal spec fn is_step(before: Gate, after: Gate, window: Int, reading: Reading?) -> Bool {
  is_current = is_after(window, before.last_breach)
  identical(after.policy, before.policy)
    and if is_current and is_good(before.policy, reading) {
      after.last_breach == before.last_breach and every other: Int {
        after.counted.has(other) == (before.counted.has(other) or other == window)
      }
    } else if is_current and is_breach(before.policy, reading) {
      after.last_breach == window and every other: Int {
        after.counted.has(other) == (before.counted.has(other) and other > window)
      }
    } else {
      identical(after, before)
    }
}

internal spec fn describes(report: Report, gate: Gate, window: Int) -> Bool {
  identical(report.policy, gate.policy)
    and report.window == window
    and report.streak == gate.streak_windows().size
    and report.is_open == (report.streak >= gate.policy.required_run)
}

internal spec fn is_true_reason(
  reason: Reason,
  before: Gate,
  window: Int,
  reading: Reading?,
) -> Bool {
  policy = before.policy
  is_current = is_after(window, before.last_breach)
  was_counted = before.counted.has(window)
  match reason {
    :no_data => reading is none
    :too_few_samples(shown) => identical(some(shown), reading) and not is_sampled(policy, reading)
    :advanced(shown) => identical(some(shown), reading)
      and is_good(policy, reading)
      and is_current
      and not was_counted
    :already_counted(shown) =>
      identical(some(shown), reading) and is_good(policy, reading) and was_counted
    :superseded(shown) =>
      identical(some(shown), reading) and is_good(policy, reading) and not is_current
    :broke_threshold(shown) => identical(some(shown), reading) and is_breach(policy, reading)
  }
}
