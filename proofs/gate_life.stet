// The rules about a gate's whole life.
import ../answer { Answer, was_good }
import ../window_gate { Gate, Policy, Reading, is_after, is_breach, is_good, is_sampled }

// Stands for any gate: a new one that has been told of any windows, in any order, with any repeats.
pub fn replay(policy: Policy, answers: [Answer]) -> Gate {
  claim identical(result.policy, policy)

  // Each window in the streak was good, and came after every breach.
  claim every window in result.streak_windows() {
    was_good(policy, answers, window) and follows_every_breach(policy, answers, window)
  }

  // No such window is left out.
  claim every answer in answers {
    if is_good(policy, answer.reading) and follows_every_breach(policy, answers, answer.window) {
      result.streak_windows().has(answer.window)
    }
  }

  // A streak never exceeds the number of different windows that had enough samples.
  claim result.streak() <= sampled_windows(policy, answers).size

  var gate = Gate.new(policy)
  for at, answer in answers {
    invariant identical(gate.policy, policy)
    invariant every seen in answers[..at] {
      if is_breach(policy, seen.reading) { not is_after(seen.window, gate.last_breach) }
    }

    invariant if gate.last_breach is some(breach) {
      any seen in answers[..at] { seen.window == breach and is_breach(policy, seen.reading) }
    }

    invariant every window in gate.streak_windows() { was_good(policy, answers, window) }
    invariant every seen in answers[..at] {
      if is_good(policy, seen.reading) and is_after(seen.window, gate.last_breach) {
        gate.streak_windows().has(seen.window)
      }
    }

    // This lookup answers only the right question, so the claims also cover what it's asked.
    _ = gate.evaluate(answer.window, (metric, window) => {
      if metric == policy.metric and window == answer.window { answer.reading } else { none }
    })
  }

  proof pigeonhole(gate.streak_windows(), window => window, sampled_windows(policy, answers))
  gate
}

// One lucky window isn't enough, however often it's reported.
pub fn opens_on_one_window(policy: Policy, answers: [Answer], lucky: Int) -> Bool {
  proved require policy.required_run > 1
  proved require every answer in answers {
    if is_good(policy, answer.reading) { answer.window == lucky }
  }

  claim not result

  gate = replay(policy, answers)
  gate.is_open()
}

// The fields' types keep out the numbers that README.md rules out, so nobody can hold one.
pub proof fn numbers_make_sense(policy: Policy, reading: Reading) {
  claim policy.min_samples >= 1 and policy.required_run >= 1
  claim match policy.threshold {
    :at_most(limit) | :at_least(limit) => not limit.is_nan()
  }

  claim reading.samples >= 0
}

// Lists each window that had enough samples, just once.
spec fn sampled_windows(policy: Policy, answers: [Answer]) -> [Int] {
  claim every answer in answers {
    if is_sampled(policy, answer.reading) { result.has(answer.window) }
  }

  // Without these, a longer list would loosen the limit on a streak, and it would still be proved.
  claim every window in result {
    any answer in answers {
      answer.window == window and is_sampled(policy, answer.reading)
    }
  }

  claim every i in 0..result.size {
    every j in 0..i { result[i] != result[j] }
  }

  last = answers.last() else return []
  earlier = sampled_windows(policy, answers[..answers.size - 1])
  is_new = is_sampled(policy, last.reading) and not earlier.has(last.window)
  if is_new { earlier + [last.window] } else { earlier }
}

spec fn follows_every_breach(policy: Policy, answers: [Answer], window: Int) -> Bool {
  every answer in answers {
    if is_breach(policy, answer.reading) { answer.window < window }
  }
}
