// Judges a release by several gates, and asks again about windows whose data may be late.
part specs/rollout, proofs/rollout, proofs/catch_up

import ./answer { Answer, was_asked, was_good }
import ./gate { Gate }
import ./judge { counted_within, covers_newest, standing_fits_awaited, judge }
import ./policy { Policy, Positive, Reading, is_breach, is_sampled }
import ./refusal { PollError, RolloutError }
import ./report { Report }
import ./schedule { Schedule, Wait, is_rising }
import ./track { Track }
import ./verdict { GateVerdict, Verdict }

// A report for each question that a poll asked, in order, and the verdict after the last.
pub data Poll { reports: List<Report>, verdict: Verdict }

// The same, and whether any ended windows have yet to be asked about. That's a copy of the
// verdict's own field, so the two always agree. Another field in Poll would break the callers that
// take one apart.
pub data LimitedPoll { reports: List<Report>, verdict: Verdict, has_windows_left: Bool }

// A gate for each policy, and the windows that they share.
pub type Rollout {
  tracks: List<Track>,
  schedule: Schedule,
  // A lookup has failed, and no poll has succeeded since.
  last_poll_failed: Bool = false,
}
  // With no gates, a rollout would be ready without any evidence.
  claim @tracks.size >= 1

  // Each gate has been told of every window that polls have taken up, and of no other.
  claim every track in @tracks {
    every window: Int {
      was_asked(track.answers, window) == @schedule.is_taken(window)
    }
  }

  // The rules below bind both kinds of poll, and any method that's added later. No gate is added,
  // dropped or given another policy.
  claim every method {
    @tracks.size == (old @tracks).size
      and every at, track in @tracks { identical(track.gate.policy, (old @tracks)[at].gate.policy) }
  }

  // The gates and windows change only in a call that succeeds, and has had an answer.
  claim every method {
    (identical(@tracks, old @tracks) and identical(@schedule, old @schedule))
      or (succeeds and ask returned _)
  }

  // A failed lookup holds the release, and changes nothing else.
  claim every method {
    if ask failed _ { is_only_held(old self, self) }
  }

  // So a release never goes out on what was known before a lookup failed.
  claim every method {
    if @verdict() returns verdict { not (verdict.is_ready and ask failed _) }
  }

  // Only a poll starts the hold for a failed lookup, or ends it.
  claim every pub method {
    @last_poll_failed == old @last_poll_failed or Rollout.advance called
  }

// The windows are first, first + step, and so on. Polls ask about each one until `wait` later ones
// have ended.
pub fn Rollout.new(policies: [Policy], first: Int, step: Int, wait: Int) -> Rollout
    fails RolloutError {
  claim fails == (policies.size == 0 or step < 1 or wait < 0)
  claim if succeeds {
    result.schedule.first == first
      and result.schedule.step == step
      and result.schedule.wait == wait
      and not result.last_poll_failed
      and result.tracks.size == policies.size
      and every at, track in result.tracks {
        identical(track.gate.policy, policies[at]) and track.answers.size == 0
      }
  }

  if policies.is_empty() { fail :no_policies }
  valid_step = Positive.of(step) else fail :step_below_one
  valid_wait = Wait.of(wait) else fail :negative_wait
  Rollout {
    tracks: policies.map(policy => Track.new(policy)),
    schedule: Schedule.new(first, valid_step, valid_wait),
  }
}

// Ends every window up to `now`, and asks about each ended one that isn't final. If the lookup
// fails, so does this call. The gates and windows then stay as they were, and the rollout holds
// until a poll succeeds.
pub fn Rollout.poll<E>(
  edit self,
  now: Int,
  lookup: readonly fn(metric: Str, window: Int) -> Reading? fails E,
) -> Poll fails E {
  claim fails == (ask failed _)
  claim if succeeds {
    is_successful_poll(old self, self, now, none, result.verdict)
  }

  // Nothing is asked once a lookup has failed. Each kind of poll says this for itself, since under
  // the type it wouldn't cover a poll that retried forever.
  claim before ask(_, _, _) { ask never failed }

  // With no limit, no windows are left.
  claim if succeeds { not result.verdict.has_windows_left }

  @advance(now, none, lookup)
}

// The same, but of the windows that no poll has asked about, it takes up only the oldest `limit`,
// or all if that's none. The rest are left for later polls, and the rollout holds until then.
pub fn Rollout.poll_with_limit<E>(
  edit self,
  now: Int,
  limit: Int?,
  lookup: readonly fn(metric: Str, window: Int) -> Reading? fails E,
) -> LimitedPoll fails PollError | E {
  spec is_refused = limit is some(most) and most < 1

  claim fails == (is_refused or ask failed _)
  claim if succeeds {
    is_successful_poll(old self, self, now, limit, result.verdict)
  }

  claim before ask(_, _, _) { ask never failed }

  // The rest is what a limit adds. A refused one isn't a failed lookup, so it neither starts a hold
  // nor ends one.
  claim if is_refused { ask never called and identical(self, old self) }

  // A caller may go by either field.
  claim if succeeds { result.has_windows_left == result.verdict.has_windows_left }

  // Even a poll that goes on to fail asks about no window beyond its limit.
  claim before ask(_, window, _) {
    if limit is some(most) { is_within_limit(old @schedule, window, most) }
  }

  var valid_limit: Positive? = none
  if limit is some(most) {
    valid_limit = Positive.of(most) else fail PollError.limit_below_one
  }

  Poll { reports, verdict } = @advance(now, valid_limit, lookup)
  LimitedPoll { reports, verdict, has_windows_left: verdict.has_windows_left }
}

// Does the work of both kinds of poll.
fn Rollout.advance<E>(
  edit self,
  now: Int,
  limit: Positive?,
  lookup: readonly fn(Str, Int) -> Reading? fails E,
) -> Poll fails E {
  claim fails == (ask failed _)
  claim if succeeds {
    is_successful_poll(old self, self, now, limit, result.verdict)
  }

  // The poll counts as failed until it has all its answers.
  @last_poll_failed = true

  // All the questions come before any other change, so a failure leaves nothing to undo. Copying
  // the gates to undo it would cost as much as their streaks are long.
  schedule = @schedule.advanced_to(now, limit)
  var rounds = List<List<Answer>>()
  for at, track in @tracks {
    invariant rounds.size == at
    invariant at == 0 or schedule.taken_count <= @schedule.final_count() or ask returned _
    invariant every round in rounds { round.size == schedule.taken_count - @schedule.final_count() }
    invariant every round in rounds { is_round(round, @schedule, schedule) }
    invariant every i, round in rounds { came_from_lookup(round, @tracks[i].gate.policy.metric) }

    rounds.push(ask_round(track.gate.policy.metric, @schedule, schedule, lookup))
  }

  var reports = List<Report>()
  for at, edit track in @tracks {
    invariant if schedule.taken_count <= @schedule.final_count() { identical(@tracks, old @tracks) }

    track.record(rounds[at], edit reports)
  }

  @schedule = schedule
  @last_poll_failed = false
  Poll { reports, verdict: @verdict() }
}

// Asks about each window that has been taken up and wasn't final before this poll, oldest first.
fn ask_round<E>(
  metric: Str,
  before: Schedule,
  after: Schedule,
  lookup: readonly fn(Str, Int) -> Reading? fails E,
) -> List<Answer> fails E {
  proved require after.first == before.first and after.step == before.step
  claim fails == (ask failed _)
  claim if succeeds {
    result.size == max(after.taken_count - before.final_count(), 0)
  }

  claim if succeeds { result.size == 0 or ask returned _ }
  claim if succeeds {
    is_round(result, before, after) and came_from_lookup(result, metric)
  }

  var answers = List<Answer>()
  for position in before.final_count()..after.taken_count {
    invariant came_from_lookup(answers, metric)
    invariant answers.size == position - before.final_count()
    invariant answers.size == 0 or ask returned _
    invariant is_rising(answers.map(answer => answer.window))
    invariant every window: Int {
      was_asked(answers, window)
        == (after.is_window(window)
          and before.final_count() <= after.position_of(window) < position)
    }

    window = after.window(position)
    answers.push(Answer { window, reading: ask(metric, window, lookup) })
  }

  answers
}

// A claim can't name the calls of a parameter, so it names this function's. gate.stet has its own
// copy, because such a claim also counts the calls that a lookup makes. If the two shared one, a
// poll's lookup that evaluated a gate of its own would break the claims on polls.
fn ask<E>(metric: Str, window: Int, lookup: readonly fn(Str, Int) -> Reading? fails E) -> Reading?
    fails E {
  lookup(metric, window)
}

// Where the rollout stands after its latest poll.
pub fn Rollout.verdict(self) -> Verdict {
  claim is_true_verdict(result, self)

  // A release never goes out on a run that a window whose data may still come could cut in two.
  claim if result.is_ready {
    every track in @tracks { has_settled_run(track, @schedule) }
  }

  // Nor does it go out past an ended window that nobody has looked at.
  claim if result.is_ready {
    every track in @tracks {
      every window: Int {
        if @schedule.has_ended(window) { was_asked(track.answers, window) }
      }
    }
  }

  pending = @schedule.pending()
  var gates = List<GateVerdict>()
  for track in @tracks {
    prove covers_newest(pending, track.gate)
    gate = judge(track.gate, pending)
    proof clear_is_settled(gate, track, @schedule)
    gates.push(gate)
  }

  // There could be a breach in any window that's left, or that a failed poll was to ask about.
  are_clear = gates.all(gate => gate.standing is :clear)
  has_windows_left = @schedule.has_windows_left()
  is_ready = are_clear and not has_windows_left and not @last_poll_failed
  Verdict { is_ready, last_poll_failed: @last_poll_failed, has_windows_left, gates }
}
