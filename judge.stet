// Works out whether one gate is closed, waiting or clear.
part specs/judge

import ./gate { Gate, is_after }
import ./schedule { is_rising }
import ./verdict { GateVerdict, Standing }

// `pending` is the windows that have been taken up and aren't final, oldest first.
internal fn judge(gate: Gate, pending: [Int]) -> GateVerdict {
  proved require is_rising(pending) and covers_newest(pending, gate)
  claim standing_fits_awaited(result, gate)
  claim is_rising(result.awaited)
  claim every window: Int {
    result.awaited.has(window) == (pending.has(window) and is_gap_in_streak(gate, window))
  }

  standing: Standing = if not gate.is_open() {
    :closed
  } else if has_unbroken_run(gate, pending) {
    :clear
  } else {
    :waiting
  }

  awaited = pending.filter(window => awaits(gate, window))
  GateVerdict { policy: gate.policy, standing, streak: gate.streak(), awaited }
}

// Whether a pending window is awaited. One that's later than the latest breach would have been
// counted if it had ever had enough samples.
fn awaits(gate: Gate, window: Int) -> Bool {
  gate.is_after_last_breach(window) and not gate.has_counted(window)
}

// Whether the streak includes the required run with no awaited window inside it. This walks back
// through only the pending windows, since the rest of the streak is older than any that's awaited.
fn has_unbroken_run(gate: Gate, pending: [Int]) -> Bool {
  proved require is_rising(pending) and covers_newest(pending, gate)
  claim result == any first: Int {
    any last: Int { is_run_without_gaps(gate, pending, first, last) }
  }

  // `before_gap` counts the streak up to `top`, which is just below the last gap that was passed,
  // and `run` counts the part of that which has been walked.
  var before_gap = gate.streak(), run = 0
  spec var top = Int.max_value()
  for at, window in reverse pending {
    invariant run >= 0 and run <= pending.size - at
    invariant before_gap == counted_within(gate, Int.min_value(), top)
    invariant run == if at == pending.size { 0 } else { counted_within(gate, pending[at], top) }
    invariant every other in pending[..at] { other <= top }
    invariant every other in pending[at..] { other > top or not is_gap_in_streak(gate, other) }
    invariant every first: Int {
      every last: Int {
        if last > top { not is_run_without_gaps(gate, pending, first, last) }
      }
    }

    if gate.has_counted(window) {
      run += 1
    } else if awaits(gate, window) {
      if run >= gate.policy.required_run { return true }
      before_gap -= run
      run = 0
      spec top = window - 1
    }
  }

  before_gap >= gate.policy.required_run
}
