// The definitions that the claims on judging a gate are written in.
part of judge

// How many of the streak's windows lie from `first` to `last`.
internal spec fn counted_within(gate: Gate, first: Int, last: Int) -> Int {
  gate.streak_windows().count(window => first <= window <= last)
}

// The verdict's policy and streak are the gate's, and its standing is the one that follows from its
// own list of awaited windows. This doesn't say whether that list is right.
internal spec fn standing_fits_awaited(verdict: GateVerdict, gate: Gate) -> Bool {
  required = gate.policy.required_run
  has_run = any first: Int {
    any last: Int {
      counted_within(gate, first, last) >= required
        and every window in verdict.awaited { window < first or last < window }
    }
  }

  identical(verdict.policy, gate.policy)
    and verdict.streak == gate.streak_windows().size
    and match verdict.standing {
      :closed => verdict.streak < required
      :waiting => verdict.streak >= required and not has_run
      :clear => verdict.streak >= required and has_run
    }
}

// The window is later than the latest breach, and yet isn't counted. It may be final, so a gap is
// only awaited if it's also pending.
spec fn is_gap_in_streak(gate: Gate, window: Int) -> Bool {
  is_after(window, gate.last_breach) and not gate.streak_windows().has(window)
}

// Each window of the streak is one of these, or older than them all.
internal spec fn covers_newest(pending: [Int], gate: Gate) -> Bool {
  every window in gate.streak_windows() {
    pending.has(window) or every other in pending { window < other }
  }
}

// The stretch from `first` to `last` holds the required run, and none of its pending windows is a
// gap.
spec fn is_run_without_gaps(gate: Gate, pending: [Int], first: Int, last: Int) -> Bool {
  counted_within(gate, first, last) >= gate.policy.required_run and every window in pending {
    window < first or last < window or not is_gap_in_streak(gate, window)
  }
}
