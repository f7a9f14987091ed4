// One gate of a rollout and, only for the claims, every answer that the lookup has given for it.
import ./answer { Answer, was_good }
import ./gate { Gate, is_after }
import ./policy { Policy, is_breach, is_good }
import ./report { Report }

internal type Track {
  internal readonly gate: Gate,
  internal readonly answers: ProofOnly<List<Answer>> = proof_only([]),
}
  // The gate stands where those answers put it.
  claim every window in @gate.streak_windows() { was_good(@gate.policy, @answers, window) }
  claim if @gate.last_breach is some(breach) {
    any answer in @answers {
      answer.window == breach and is_breach(@gate.policy, answer.reading)
    }
  }

  claim every answer in @answers {
    if is_after(answer.window, @gate.last_breach) {
      not is_breach(@gate.policy, answer.reading)
        and if is_good(@gate.policy, answer.reading) { @gate.streak_windows().has(answer.window) }
    }
  }

internal fn Track.new(take policy: Policy) -> Track {
  claim identical(result.gate.policy, old policy) and result.answers.size == 0

  Track { gate: Gate.new(policy) }
}

internal fn Track.record(edit self, round: [Answer], edit reports: List<Report>) {
  claim identical(@gate.policy, old @gate.policy)
  claim identical(@answers, old @answers + round)
  claim if round.size == 0 { identical(self, old self) }

  for answer in round { reports.push(@record_one(answer)) }
}

fn Track.record_one(edit self, answer: Answer) -> Report {
  claim identical(@gate.policy, old @gate.policy)
  claim identical(@answers, old @answers + [answer])

  @answers = proof_only(@answers + [answer])
  @gate.record(answer.window, answer.reading)
}
