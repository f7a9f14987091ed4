// Release gates that open only after a metric has been healthy for a run of consecutive windows.

pub module

must be proved
must not panic

import ./policy as policies
import ./report as reports
import ./rollout

pub type Policy = policies.Policy
pub type Threshold = policies.Threshold
pub type Reading = policies.Reading
pub type Positive = policies.Positive
pub type SampleCount = policies.SampleCount
pub type Limit = policies.Limit

pub type Report = reports.Report
pub type Reason = reports.Reason

pub type Rollout = rollout.Rollout
pub type RolloutError = rollout.RolloutError
pub type Poll = rollout.Poll
pub type LimitedPoll = rollout.LimitedPoll
pub type PollError = rollout.PollError
pub type Verdict = rollout.Verdict
pub type GateVerdict = rollout.GateVerdict
pub type Standing = rollout.Standing

data Evidence { window: Int, reading: Reading }

// The streak of one policy. Windows are numbered by the caller, and a later one has a larger
// number.
pub type Gate {
  pub readonly policy: Policy,
  // The latest window that had enough samples and broke the threshold.
  pub readonly last_breach: Int?,
  // The good windows since then. A count wouldn't do: it couldn't tell a late window from a repeat,
  // or say how much of the streak came after a late breach.
  counted: Set<Int>,
  // The same windows, so that a breach finds those that it ends without visiting the rest.
  oldest_first: Heap<Int>,
  // These two are only for the claims: the first policy, and each reading that changed the gate.
  made_with: ProofOnly<Policy>,
  evidence: ProofOnly<List<Evidence>> = proof_only([]),
}
  claim every window in @counted { is_after(window, @last_breach) }
  claim every window in @counted { @oldest_first.items().has(window) }
  claim is_heap(@oldest_first.items(), is_older)

  // A gate stands where its readings put it, under its first policy. These bind any code that
  // builds or changes a gate, and not just its methods.
  claim identical(@policy, @made_with)
  claim every window in @counted {
    any seen in @evidence { seen.window == window and is_good(@policy, seen.reading) }
  }

  claim if @last_breach is some(breach) {
    any seen in @evidence { seen.window == breach and is_breach(@policy, seen.reading) }
  }

  claim every seen in @evidence {
    if is_after(seen.window, @last_breach) {
      is_good(@policy, seen.reading) and @counted.has(seen.window)
    }
  }

  // The rules below also bind any method that's added later. A streak only means something under
  // the policy that counted it.
  claim every method { identical(@policy, old @policy) }

  // No breach is forgotten, and only a breach takes a window out of the streak.
  claim every method {
    if old @last_breach is some(breach) { not is_after(breach, @last_breach) }
  }

  claim every method {
    every window in old @counted { @counted.has(window) or not is_after(window, @last_breach) }
  }

  // A caller can't change a gate without a reading, which it either gives to `record` or looks up.
  // Naming the calls of `record` here would refuse a lookup that records in a gate of its own.
  claim every pub method except [record] { identical(self, old self) or ask returned _ }

pub fn Gate.new(take policy: Policy) -> Gate {
  claim identical(result.policy, old policy) and result.last_breach is none
  claim result.streak() == 0 and not result.is_open()

  Gate {
    made_with: proof_only(policy),
    policy,
    last_breach: none,
    counted: Set(),
    oldest_first: Heap(),
  }
}

pub fn Gate.streak(self) -> Int {
  claim result == @streak_windows().size

  @counted.size
}

pub fn Gate.is_open(self) -> Bool {
  claim result == (@streak_windows().size >= @policy.required_run)

  @streak() >= @policy.required_run
}

// Looks up the policy's metric for a window, and records the answer. The lookup returns none if the
// window has no data. If it fails, so does this call, and the gate stays as it was.
pub fn Gate.evaluate<E>(
  edit self,
  window: Int,
  lookup: readonly fn(metric: Str, window: Int) -> Reading? fails E,
) -> Report fails E {
  claim ask.calls.size == 1
  claim before ask(metric, asked, _) { metric == old @policy.metric and asked == window }
  claim fails == (ask failed _)
  claim if fails { identical(self, old self) }
  claim if succeeds {
    describes(result, self, window) and any ask(_, _, _) returned reading {
      is_step(old self, self, window, reading)
        and is_true_reason(result.reason, old self, window, reading)
    }
  }

  reading = ask(@policy.metric, window, lookup)
  @record(window, reading)
}

// A claim can't name the calls of a parameter, so it names this function's.
fn ask<E>(metric: Str, window: Int, lookup: readonly fn(Str, Int) -> Reading? fails E) -> Reading?
    fails E {
  lookup(metric, window)
}

// Tells the gate what a window showed, or none if it has no data. Windows may come in any order,
// and any number of times.
pub fn Gate.record(edit self, window: Int, reading: Reading?) -> Report {
  claim is_step(old self, self, window, reading)
  claim describes(result, self, window)
  claim is_true_reason(result.reason, old self, window, reading)

  // A breach never helps a gate, and one window is never worth more than one step.
  claim if is_breach(@policy, reading) { @streak() <= (old self).streak() }
  claim @streak() <= (old self).streak() + 1

  // No policy lets an empty window count, for or against.
  claim if reading is some(found) and found.samples == 0 { identical(self, old self) }

  // When windows come in order, the streak is a plain counter.
  claim if (old self).is_newest(window) {
    if is_good(@policy, reading) {
      @streak() == (old self).streak() + 1
    } else if is_breach(@policy, reading) {
      @streak() == 0 and not @is_open()
    } else {
      @streak() == (old self).streak()
    }
  }

  reason = @reason_for(window, reading)
  match reason {
    :advanced(found) => @count(window, found)
    :broke_threshold(found) => @reset_at(window, found)
    :no_data | :too_few_samples(_) | :already_counted(_) | :superseded(_) => {}
  }

  Report { policy: @policy, window, is_open: @is_open(), streak: @streak(), reason }
}

fn Gate.reason_for(self, window: Int, reading: Reading?) -> Reason {
  found = reading else return :no_data
  if not @policy.has_enough_samples(found) { return :too_few_samples(found) }
  if not @policy.threshold.is_met_by(found.value) { return :broke_threshold(found) }
  if not @is_after_last_breach(window) { return :superseded(found) }
  if @counted.has(window) { :already_counted(found) } else { :advanced(found) }
}

fn Gate.count(edit self, window: Int, reading: Reading) {
  proved require is_good(@policy, reading) and is_after(window, @last_breach)

  @counted.add(window)
  @oldest_first.push(window, is_older)
  @evidence = proof_only(@evidence + [Evidence { window, reading }])
}

// Starts the streak again from just after this window. If the window is late, those that followed
// it stay counted.
fn Gate.reset_at(edit self, window: Int, reading: Reading) {
  proved require is_breach(@policy, reading)

  if not @is_after_last_breach(window) { return }
  while @oldest_first.peek() is some(oldest) and oldest <= window {
    invariant is_heap(@oldest_first.items(), is_older)
    invariant every other in @counted { @oldest_first.items().has(other) }
    invariant every other in @counted { (old @counted).has(other) }
    invariant every other in old @counted { other <= window or @counted.has(other) }
    invariant @counted.size <= (old @counted).size
    decreases @oldest_first.size

    @counted.swap_remove(oldest)
    @oldest_first.pop(is_older)
  }

  @last_breach = window
  @evidence = proof_only(@evidence + [Evidence { window, reading }])
}

fn is_older(window: Int, other: Int) -> Bool { window < other }

internal fn Gate.has_counted(self, window: Int) -> Bool { @counted.has(window) }

internal fn Gate.is_after_last_breach(self, window: Int) -> Bool {
  breach = @last_breach else return true
  window > breach
}

// The claims are written in terms of these definitions. They repeat the code's tests on purpose, so
// that a slip in one doesn't change the other.

pub spec fn Gate.streak_windows(self) -> [Int] {
  claim every window: Int { result.has(window) == @counted.has(window) }

  @counted.keys()
}

// Whether a window is later than all those that have had enough samples.
pub spec fn Gate.is_newest(self, window: Int) -> Bool {
  is_after(window, @last_breach) and every other in @streak_windows() { other < window }
}

pub spec fn is_after(window: Int, breach: Int?) -> Bool {
  if breach is some(broken) { broken < window } else { true }
}

pub spec fn is_sampled(policy: Policy, reading: Reading?) -> Bool {
  policies.is_sampled(policy, reading)
}

pub spec fn is_good(policy: Policy, reading: Reading?) -> Bool { policies.is_good(policy, reading) }

pub spec fn is_breach(policy: Policy, reading: Reading?) -> Bool {
  policies.is_breach(policy, reading)
}

// All that one window's reading does to a gate.
pub spec fn is_step(before: Gate, after: Gate, window: Int, reading: Reading?) -> Bool {
  is_current = is_after(window, before.last_breach)
  identical(after.policy, before.policy)
    and if is_current and is_good(before.policy, reading) {
      after.last_breach == before.last_breach and every other: Int {
        after.counted.has(other) == (before.counted.has(other) or other == window)
      }
    } else if is_current and is_breach(before.policy, reading) {
      after.last_breach == window and every other: Int {
        after.counted.has(other) == (before.counted.has(other) and other > window)
      }
    } else {
      identical(after, before)
    }
}

pub spec fn describes(report: Report, gate: Gate, window: Int) -> Bool {
  identical(report.policy, gate.policy)
    and report.window == window
    and report.streak == gate.streak_windows().size
    and report.is_open == (report.streak >= gate.policy.required_run)
}

pub spec fn is_true_reason(reason: Reason, before: Gate, window: Int, reading: Reading?) -> Bool {
  policy = before.policy
  is_current = is_after(window, before.last_breach)
  was_counted = before.counted.has(window)
  match reason {
    :no_data => reading is none
    :too_few_samples(shown) => identical(some(shown), reading) and not is_sampled(policy, reading)
    :advanced(shown) => identical(some(shown), reading)
      and is_good(policy, reading)
      and is_current
      and not was_counted
    :already_counted(shown) =>
      identical(some(shown), reading) and is_good(policy, reading) and was_counted
    :superseded(shown) =>
      identical(some(shown), reading) and is_good(policy, reading) and not is_current
    :broke_threshold(shown) => identical(some(shown), reading) and is_breach(policy, reading)
  }
}
