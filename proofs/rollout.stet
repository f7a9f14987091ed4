// The lemmas that show that a clear gate's run can't be cut in two by late data.
part of rollout

proof fn clear_is_settled(verdict: GateVerdict, track: Track, schedule: Schedule) {
  require every window in track.gate.streak_windows() { schedule.is_taken(window) }
  require is_true_gate_verdict(verdict, track, schedule)
  claim if verdict.standing is :clear { has_settled_run(track, schedule) }

  prove every first: Int {
    every last: Int {
      if counted_within(track.gate, first, last) >= track.gate.policy.required_run
          and every window in verdict.awaited { window < first or last < window } {
        has_settled_run(track, schedule)
      }
    }
  } by {
    run_is_settled(track, schedule, first, last)
  }
}

// Trimming a stretch to its first and last counted windows leaves only taken ones since the breach.
proof fn run_is_settled(track: Track, schedule: Schedule, first: Int, last: Int) {
  require every window in track.gate.streak_windows() { schedule.is_taken(window) }
  require counted_within(track.gate, first, last) >= track.gate.policy.required_run
  require every window: Int {
    if first <= window <= last { not is_awaited_by_answers(track, schedule, window) }
  }

  claim has_settled_run(track, schedule)

  run = track.gate.streak_windows().filter(window => first <= window <= last)
  if run.min() is some(low) and run.max() is some(high) {
    prove every window in track.gate.streak_windows() {
      (first <= window <= last) == (low <= window <= high)
    }

    prove counted_within(track.gate, low, high) == counted_within(track.gate, first, last)

    prove every window in low..=high {
      if schedule.is_window(window) {
        schedule.is_final(window) or was_good(track.gate.policy, track.answers, window)
      }
    }
  }
}
