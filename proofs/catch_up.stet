// The rule that a limit doesn't change where a rollout ends up. It's a part of rollout.stet because
// its proof looks inside a rollout. The package's users can't call any of it.
part of rollout

type Store = Map<(Text, Int), Reading>

pub data LaterPoll { now: Int, limit: Positive }
pub data Endings { plain: Poll, limited: LimitedPoll }

// Catches any rollout up to `now` from a store that doesn't change, in two ways. One is a plain
// poll. The other is a limited one, and then any more whose numbers are no higher.
pub fn catch_up_both_ways(
  start: Rollout,
  now: Int,
  limit: Positive,
  later: [LaterPoll],
  store: Store,
) -> Endings {
  proved require every poll in later { poll.now <= now }
  claim succeeds
    and if answers_came_from(store) and not result.limited.has_windows_left {
      identical(result.limited.verdict, result.plain.verdict)
    }

  var whole = copy start, limited = copy start
  plain = poll_store(edit whole, now, store)
  var last = poll_store_with_limit(edit limited, now, limit, store)
  for next in later {
    invariant if answers_came_from(store) {
      has_read(start, whole, store) and has_read(start, limited, store)
    }

    invariant follows(start.schedule, limited.schedule)
    invariant limited.schedule.ended_count == whole.schedule.ended_count
    invariant last.has_windows_left == limited.schedule.has_windows_left()

    spec before = limited
    last = poll_store_with_limit(edit limited, next.now, next.limit, store)
    prove if answers_came_from(store) { has_read(start, limited, store) } by {
      reads_add_up(start, before, limited, store)
    }
  }

  prove if answers_came_from(store) and not last.has_windows_left {
    identical(plain.verdict, last.verdict)
  } by {
    same_reads_same_verdict(start, whole, limited, store, plain.verdict, last.verdict)
  }

  Endings { plain, limited: last }
}

// The claim on `Rollout.verdict` here, and in the next function, shows that `answers_came_from`
// isn't an empty condition.
fn poll_store(edit rollout: Rollout, now: Int, store: Store) -> Poll {
  claim before Rollout.verdict(_) { answers_came_from(store) }
  claim if answers_came_from(store) { has_read(old rollout, rollout, store) }
  claim is_true_verdict(result.verdict, rollout)
  claim identical(rollout.schedule, (old rollout).schedule.advanced_to(now))
  claim not rollout.last_poll_failed

  spec before = rollout
  poll = rollout.poll(now, (metric, window) => store.get((metric, window)))
  prove if answers_came_from(store) { has_read(before, rollout, store) } by {
    poll_is_read(before, rollout, store)
  }

  poll
}

fn poll_store_with_limit(
  edit rollout: Rollout,
  now: Int,
  limit: Positive,
  store: Store,
) -> LimitedPoll {
  claim succeeds and is_true_verdict(result.verdict, rollout)
  claim before Rollout.verdict(_) { answers_came_from(store) }
  claim if answers_came_from(store) { has_read(old rollout, rollout, store) }
  claim identical(rollout.schedule, (old rollout).schedule.advanced_to(now, limit))
  claim succeeds and result.has_windows_left == rollout.schedule.has_windows_left()
  claim succeeds and not rollout.last_poll_failed

  spec before = rollout
  poll = rollout.poll_with_limit(now, limit, (metric, window) => store.get((metric, window)))
  prove if answers_came_from(store) { has_read(before, rollout, store) } by {
    poll_is_read(before, rollout, store)
  }

  poll
}

// Each answer that the lookup has given so far is the one that's in this store.
spec fn answers_came_from(store: Store) -> Bool {
  every ask(metric, window, _) returned reading { identical(reading, store.get((metric, window))) }
}

// A poll whose answers are the store's has read that store.
proof fn poll_is_read(before: Rollout, after: Rollout, store: Store) {
  require follows(before.schedule, after.schedule), had_one_round(before, after)
  require every at, track in after.tracks {
    every answer in new_answers(before.tracks[at], track) {
      identical(answer.reading, store.get((track.gate.policy.metric, answer.window)))
    }
  }

  claim has_read(before, after, store)
}

spec fn was_told(answers: [Answer], window: Int, reading: Reading?) -> Bool {
  any answer in answers {
    answer.window == window and identical(answer.reading, reading)
  }
}

// The gate knows what it did before, and what the store says of each window that was due.
spec fn track_has_read(
  before: Track,
  after: Track,
  from: Schedule,
  to: Schedule,
  store: Store,
) -> Bool {
  opaque

  identical(after.gate.policy, before.gate.policy) and every window: Int {
    every reading: Reading? {
      was_told(after.answers, window, reading)
        == (was_told(before.answers, window, reading)
          or (to.is_taken(window)
            and not from.is_final(window)
            and identical(reading, store.get((before.gate.policy.metric, window)))))
    }
  }
}

// Polls could have led from one schedule to the other.
spec fn follows(from: Schedule, to: Schedule) -> Bool {
  to.first == from.first
    and to.step == from.step
    and to.wait == from.wait
    and to.ended_count >= from.ended_count
    and to.taken_count >= from.taken_count
}

spec fn has_read(before: Rollout, after: Rollout, store: Store) -> Bool {
  follows(before.schedule, after.schedule)
    and after.tracks.size == before.tracks.size
    and every at, track in after.tracks {
      track_has_read(before.tracks[at], track, before.schedule, after.schedule, store)
    }
}

// Two polls in a row read what one would have, had it gone as far.
proof fn reads_add_up(start: Rollout, middle: Rollout, end: Rollout, store: Store) {
  require has_read(start, middle, store), has_read(middle, end, store)
  claim has_read(start, end, store)

  prove every at, track in end.tracks {
    track_has_read(start.tracks[at], track, start.schedule, end.schedule, store)
  }
}

// A verdict depends on which answers a gate has had, and not on their order or their repeats.
proof fn same_reads_same_verdict(
  start: Rollout,
  a: Rollout,
  b: Rollout,
  store: Store,
  of_a: Verdict,
  of_b: Verdict,
) {
  require has_read(start, a, store), has_read(start, b, store), identical(a.schedule, b.schedule)
  require a.last_poll_failed == b.last_poll_failed
  require is_true_verdict(of_a, a), is_true_verdict(of_b, b)
  claim identical(of_a, of_b)

  prove every at in 0..a.tracks.size { knows_the_same(a.tracks[at], b.tracks[at]) } by {
    same_reads(start.tracks[at], a.tracks[at], b.tracks[at], start.schedule, a.schedule, store)
  }

  prove every at in 0..a.tracks.size { identical(of_a.gates[at], of_b.gates[at]) } by {
    same_answers_same_verdict(
      a.tracks[at],
      b.tracks[at],
      a.schedule,
      of_a.gates[at],
      of_b.gates[at],
    )
  }
}

spec fn knows_the_same(a: Track, b: Track) -> Bool {
  opaque

  identical(a.gate.policy, b.gate.policy)
    and (every answer in a.answers { was_told(b.answers, answer.window, answer.reading) })
    and (every answer in b.answers { was_told(a.answers, answer.window, answer.reading) })
}

proof fn same_reads(start: Track, a: Track, b: Track, from: Schedule, to: Schedule, store: Store) {
  require track_has_read(start, a, from, to, store), track_has_read(start, b, from, to, store)
  claim knows_the_same(a, b)
}

proof fn same_members_same_count(a: Gate, b: Gate, first: Int, last: Int) {
  require every window: Int {
    a.streak_windows().has(window) == b.streak_windows().has(window)
  }

  claim counted_within(a, first, last) == counted_within(b, first, last)

  in_a = a.streak_windows().filter(window => first <= window <= last)
  in_b = b.streak_windows().filter(window => first <= window <= last)
  pigeonhole(in_a, window => window, in_b)
  pigeonhole(in_b, window => window, in_a)
}

proof fn same_answers_same_verdict(
  a: Track,
  b: Track,
  schedule: Schedule,
  of_a: GateVerdict,
  of_b: GateVerdict,
) {
  require knows_the_same(a, b),
    is_true_gate_verdict(of_a, a, schedule),
    is_true_gate_verdict(of_b, b, schedule)
  claim identical(of_a, of_b)

  pigeonhole(a.gate.streak_windows(), window => window, b.gate.streak_windows())
  pigeonhole(b.gate.streak_windows(), window => window, a.gate.streak_windows())

  same_members_sorted(of_a.awaited, of_b.awaited, (x, y) => x < y)
  prove every first: Int {
    every last: Int {
      counted_within(a.gate, first, last) == counted_within(b.gate, first, last)
    }
  } by {
    same_members_same_count(a.gate, b.gate, first, last)
  }
}
