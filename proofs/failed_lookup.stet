// The rules about lookups that fail. A generic function is proved for the closures that it's given,
// so this file gives each call a lookup that can fail.
import ../answer { Answer }
import ../rollout { is_only_held }
import ../window_gate { Gate, LimitedPoll, Poll, PollError, Reading, Report, Rollout, is_step }

pub data LookupFailed { code: Int }

pub fn evaluate_or_fail(edit gate: Gate, answer: Answer, outage: LookupFailed?) -> Report {
  // An outage is never taken for a window without data, and the caller gets the lookup's own
  // failure.
  claim if outage is some(expected) {
    fails LookupFailed { code } and code == expected.code and identical(gate, old gate)
  } else {
    succeeds and is_step(old gate, gate, answer.window, answer.reading)
  }

  // The lookup is called just once, whether it answers or fails.
  claim look_up.calls.size == 1

  gate.evaluate(answer.window, (_, _) => look_up(answer, outage))
}

fn look_up(answer: Answer, outage: LookupFailed?) -> Reading? {
  if outage is some(failure) { fail failure }
  answer.reading
}

// Stands for a lookup that can answer anything to each of a poll's questions, or fail at any.
pub data FlakyStore {
  rows: Map<(Text, Int), Reading>,
  outages: Set<(Text, Int)>,
  failure: LookupFailed,
}

fn FlakyStore.look_up(self, metric: Str, window: Int) -> Reading? {
  if @outages.has((metric, window)) { fail @failure }
  @rows.get((metric, window))
}

pub fn poll_or_fail(edit rollout: Rollout, now: Int, store: FlakyStore) -> Poll {
  // The caller gets the lookup's own failure, and the rollout that it had, but on hold.
  claim if fails LookupFailed { code } {
    is_only_held(old rollout, rollout) and code == store.failure.code
  }

  claim if store.outages.size == 0 { succeeds }

  rollout.poll(now, (metric, window) => store.look_up(metric, window))
}

// The same for a poll with any limit, or none.
pub fn limited_poll_or_fail(
  edit rollout: Rollout,
  now: Int,
  limit: Int?,
  store: FlakyStore,
) -> LimitedPoll {
  spec is_refused = limit is some(most) and most < 1

  claim (fails PollError.limit_below_one) == is_refused
  claim if is_refused { identical(rollout, old rollout) }
  claim if fails LookupFailed { code } {
    is_only_held(old rollout, rollout) and code == store.failure.code
  }

  claim if store.outages.size == 0 and not is_refused { succeeds }

  rollout.poll_with_limit(now, limit, (metric, window) => store.look_up(metric, window))
}
