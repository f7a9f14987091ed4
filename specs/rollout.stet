// The definitions that a rollout's claims are written in.
part of rollout

// What every poll that succeeds promises, with a limit or without. It moves the windows on, tells
// each gate what was due, ends any hold for a failed lookup, and returns the true verdict.
spec fn is_successful_poll(
  before: Rollout,
  after: Rollout,
  now: Int,
  limit: Positive?,
  verdict: Verdict,
) -> Bool {
  identical(after.schedule, before.schedule.advanced_to(now, limit))
    and was_told_what_was_due(before, after)
    and not after.last_poll_failed
    and is_true_verdict(verdict, after)
}

// One answer for each window that has been taken up and wasn't already final, oldest first.
spec fn is_round(answers: [Answer], before: Schedule, after: Schedule) -> Bool {
  is_rising(answers.map(answer => answer.window)) and every window: Int {
    was_asked(answers, window) == (after.is_taken(window) and not before.is_final(window))
  }
}

// The lookup gave each of these answers, when it was asked about that window of this metric.
spec fn came_from_lookup(answers: [Answer], metric: Str) -> Bool {
  every answer in answers {
    any ask(asked, window, _) returned reading {
      asked == metric and window == answer.window and identical(reading, answer.reading)
    }
  }
}

// Each gate was told what the lookup said of each window that was due, and nothing else.
spec fn was_told_what_was_due(before: Rollout, after: Rollout) -> Bool {
  had_one_round(before, after) and every at, track in after.tracks {
    came_from_lookup(new_answers(before.tracks[at], track), track.gate.policy.metric)
  }
}

// Each gate kept its policy and its answers, and gained a round of them, from whatever source.
spec fn had_one_round(before: Rollout, after: Rollout) -> Bool {
  after.tracks.size == before.tracks.size and every at, track in after.tracks {
    earlier = before.tracks[at]
    identical(track.gate.policy, earlier.gate.policy)
      and track.answers.size >= earlier.answers.size
      and identical(track.answers[..earlier.answers.size], earlier.answers)
      and is_round(new_answers(earlier, track), before.schedule, after.schedule)
  }
}

spec fn new_answers(before: Track, after: Track) -> [Answer] {
  require before.answers.size <= after.answers.size

  after.answers[before.answers.size..]
}

// All that a failed lookup does to a rollout.
internal spec fn is_only_held(before: Rollout, after: Rollout) -> Bool {
  identical(after, Rollout { ..before, last_poll_failed: true })
}

// The window has been taken up already, or is one of the next `limit`.
spec fn is_within_limit(schedule: Schedule, window: Int, limit: Int) -> Bool {
  schedule.is_window(window) and schedule.position_of(window) < schedule.taken_count + limit
}

// The window's data may still come, going by the lookup's answers and not by the gate's own state.
// It's pending, it has never had enough samples, and no later window has been a breach.
spec fn is_awaited_by_answers(track: Track, schedule: Schedule, window: Int) -> Bool {
  schedule.is_taken(window) and not schedule.is_final(window) and every answer in track.answers {
    not (is_sampled(track.gate.policy, answer.reading) and answer.window == window)
      and not (is_breach(track.gate.policy, answer.reading) and answer.window > window)
  }
}

// Every field of one gate's verdict is right, including its list of awaited windows.
spec fn is_true_gate_verdict(verdict: GateVerdict, track: Track, schedule: Schedule) -> Bool {
  opaque

  standing_fits_awaited(verdict, track.gate) and is_rising(verdict.awaited) and every window: Int {
    verdict.awaited.has(window) == is_awaited_by_answers(track, schedule, window)
  }
}

// Every field of the rollout's verdict is right, and so is each gate's.
spec fn is_true_verdict(verdict: Verdict, rollout: Rollout) -> Bool {
  are_clear = every gate in verdict.gates { gate.standing is :clear }
  is_held = rollout.last_poll_failed or rollout.schedule.has_windows_left()
  verdict.is_ready == (are_clear and not is_held)
    and verdict.last_poll_failed == rollout.last_poll_failed
    and verdict.has_windows_left == rollout.schedule.has_windows_left()
    and verdict.gates.size == rollout.tracks.size
    and every at, gate in verdict.gates {
      is_true_gate_verdict(gate, rollout.tracks[at], rollout.schedule)
    }
}

// Some stretch holds the required run, and each window in it was good or has had its whole wait.
spec fn has_settled_run(track: Track, schedule: Schedule) -> Bool {
  opaque

  any first: Int {
    any last: Int {
      counted_within(track.gate, first, last) >= track.gate.policy.required_run
        and every window in first..=last {
          if schedule.is_window(window) {
            schedule.is_final(window) or was_good(track.gate.policy, track.answers, window)
          }
        }
    }
  }
}
