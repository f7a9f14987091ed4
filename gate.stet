// One policy's streak, and what each window's reading does to it.
part specs/gate

import ./policy { Policy, Reading, is_breach, is_good, is_sampled }
import ./report { Reason, Report }

data Evidence { window: Int, reading: Reading }

// The streak of one policy. Windows are numbered by the caller, and a later one has a larger
// number.
pub type Gate {
  pub readonly policy: Policy,
  // The latest window that had enough samples and broke the threshold.
  pub readonly last_breach: Int?,
  // The good windows since then. A count wouldn't do: it couldn't tell a late window from a repeat,
  // or say how much of the streak came after a late breach.
  counted: Set<Int>,
  // The same windows, so that a breach finds those that it ends without visiting the rest.
  oldest_first: Heap<Int>,
  // These two are only for the claims: the first policy, and each reading that changed the gate.
  made_with: ProofOnly<Policy>,
  evidence: ProofOnly<List<Evidence>> = proof_only([]),
}
  claim every window in @counted { is_after(window, @last_breach) }
  claim every window in @counted { @oldest_first.items().has(window) }
  claim is_heap(@oldest_first.items(), is_older)

  // A gate stands where its readings put it, under its first policy. These bind any code that
  // builds or changes a gate, and not just its methods.
  claim identical(@policy, @made_with)
  claim every window in @counted {
    any seen in @evidence { seen.window == window and is_good(@policy, seen.reading) }
  }

  claim if @last_breach is some(breach) {
    any seen in @evidence { seen.window == breach and is_breach(@policy, seen.reading) }
  }

  claim every seen in @evidence {
    if is_after(seen.window, @last_breach) {
      is_good(@policy, seen.reading) and @counted.has(seen.window)
    }
  }

  // The rules below also bind any method that's added later. A streak only means something under
  // the policy that counted it.
  claim every method { identical(@policy, old @policy) }

  // No breach is forgotten, and only a breach takes a window out of the streak.
  claim every method {
    if old @last_breach is some(breach) { not is_after(breach, @last_breach) }
  }

  claim every method {
    every window in old @counted { @counted.has(window) or not is_after(window, @last_breach) }
  }

  // A caller can't change a gate without a reading, which it either gives to `record` or looks up.
  // Naming the calls of `record` here would refuse a lookup that records in a gate of its own.
  claim every pub method except [record] { identical(self, old self) or ask returned _ }

pub fn Gate.new(take policy: Policy) -> Gate {
  claim identical(result.policy, old policy) and result.last_breach is none
  claim result.streak() == 0 and not result.is_open()

  Gate {
    made_with: proof_only(policy),
    policy,
    last_breach: none,
    counted: Set(),
    oldest_first: Heap(),
  }
}

pub fn Gate.streak(self) -> Int {
  claim result == @streak_windows().size

  @counted.size
}

pub fn Gate.is_open(self) -> Bool {
  claim result == (@streak_windows().size >= @policy.required_run)

  @streak() >= @policy.required_run
}

// Looks up the policy's metric for a window, and records the answer. The lookup returns none if the
// window has no data. If it fails, so does this call, and the gate stays as it was.
pub fn Gate.evaluate<E>(
  edit self,
  window: Int,
  lookup: readonly fn(metric: Str, window: Int) -> Reading? fails E,
) -> Report fails E {
  claim ask.calls.size == 1
  claim before ask(metric, asked, _) { metric == old @policy.metric and asked == window }
  claim fails == (ask failed _)
  claim if fails { identical(self, old self) }
  claim if succeeds {
    describes(result, self, window) and any ask(_, _, _) returned reading {
      is_step(old self, self, window, reading)
        and is_true_reason(result.reason, old self, window, reading)
    }
  }

  reading = ask(@policy.metric, window, lookup)
  @record(window, reading)
}

// A claim can't name the calls of a parameter, so it names this function's. rollout.stet has its
// own copy, because such a claim also counts the calls that a lookup makes. If the two shared one,
// a gate's lookup that polled a rollout of its own would break the claims on `evaluate`.
fn ask<E>(metric: Str, window: Int, lookup: readonly fn(Str, Int) -> Reading? fails E) -> Reading?
    fails E {
  lookup(metric, window)
}

// Tells the gate what a window showed, or none if it has no data. Windows may come in any order,
// and any number of times.
pub fn Gate.record(edit self, window: Int, reading: Reading?) -> Report {
  claim is_step(old self, self, window, reading)
  claim describes(result, self, window)
  claim is_true_reason(result.reason, old self, window, reading)

  // A breach never helps a gate, and one window is never worth more than one step.
  claim if is_breach(@policy, reading) { @streak() <= (old self).streak() }
  claim @streak() <= (old self).streak() + 1

  // No policy lets an empty window count, for or against.
  claim if reading is some(found) and found.samples == 0 { identical(self, old self) }

  // When windows come in order, the streak is a plain counter.
  claim if (old self).is_newest(window) {
    if is_good(@policy, reading) {
      @streak() == (old self).streak() + 1
    } else if is_breach(@policy, reading) {
      @streak() == 0 and not @is_open()
    } else {
      @streak() == (old self).streak()
    }
  }

  reason = @reason_for(window, reading)
  match reason {
    :advanced(found) => @count(window, found)
    :broke_threshold(found) => @reset_at(window, found)
    :no_data | :too_few_samples(_) | :already_counted(_) | :superseded(_) => {}
  }

  Report { policy: @policy, window, is_open: @is_open(), streak: @streak(), reason }
}

fn Gate.reason_for(self, window: Int, reading: Reading?) -> Reason {
  found = reading else return :no_data
  if not @policy.has_enough_samples(found) { return :too_few_samples(found) }
  if not @policy.threshold.is_met_by(found.value) { return :broke_threshold(found) }
  if not @is_after_last_breach(window) { return :superseded(found) }
  if @counted.has(window) { :already_counted(found) } else { :advanced(found) }
}

fn Gate.count(edit self, window: Int, reading: Reading) {
  proved require is_good(@policy, reading) and is_after(window, @last_breach)

  @counted.add(window)
  @oldest_first.push(window, is_older)
  @evidence = proof_only(@evidence + [Evidence { window, reading }])
}

// Starts the streak again from just after this window. If the window is late, those that followed
// it stay counted.
fn Gate.reset_at(edit self, window: Int, reading: Reading) {
  proved require is_breach(@policy, reading)

  if not @is_after_last_breach(window) { return }
  while @oldest_first.peek() is some(oldest) and oldest <= window {
    invariant is_heap(@oldest_first.items(), is_older)
    invariant every other in @counted { @oldest_first.items().has(other) }
    invariant every other in @counted { (old @counted).has(other) }
    invariant every other in old @counted { other <= window or @counted.has(other) }
    invariant @counted.size <= (old @counted).size
    decreases @oldest_first.size

    @counted.swap_remove(oldest)
    @oldest_first.pop(is_older)
  }

  @last_breach = window
  @evidence = proof_only(@evidence + [Evidence { window, reading }])
}

fn is_older(window: Int, other: Int) -> Bool { window < other }

internal fn Gate.has_counted(self, window: Int) -> Bool { @counted.has(window) }

internal fn Gate.is_after_last_breach(self, window: Int) -> Bool {
  breach = @last_breach else return true
  window > breach
}
