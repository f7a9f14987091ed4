// Compares a gate with a plain counter that's written from SPEC.md, and walks the windows in order.
import window_gate { Gate, Policy, Reading }

// These ranges are small so that windows repeat, and numbers land on both sides of each limit.
type Window = Int where 0 <= it <= 7
type Small = Int where 0 <= it <= 3
type Run = Int where 1 <= it <= 4

data Answer { value: Small, samples: Small }
data Arrival { window: Window, answer: Answer? }
data Rules { is_ceiling: Bool, limit: Small, min_samples: Run, required_run: Run }

fn model_streak(rules: Rules, arrivals: [Arrival]) -> Int {
  var streak = 0
  for window in 0..=7 {
    var has_enough = false, is_broken = false
    for arrival in arrivals {
      answer = arrival.answer else continue
      if arrival.window != window or answer.samples < rules.min_samples { continue }
      has_enough = true
      if rules.is_ceiling and answer.value > rules.limit { is_broken = true }
      if not rules.is_ceiling and answer.value < rules.limit { is_broken = true }
    }

    if is_broken { streak = 0 } else if has_enough { streak += 1 }
  }

  streak
}

fn expect_agreement(rules: Rules, arrivals: [Arrival]) {
  limit = F64(rules.limit)
  var gate = Gate.new(Policy {
    metric: "load",
    threshold: if rules.is_ceiling { :at_most(limit) } else { :at_least(limit) },
    min_samples: rules.min_samples,
    required_run: rules.required_run,
  })

  for at, arrival in arrivals {
    reading =
      arrival.answer.map(answer => Reading { value: F64(answer.value), samples: answer.samples })
    report = gate.evaluate(arrival.window, (_, _) => reading)
    streak = model_streak(rules, arrivals[..=at])
    expect report.streak == streak
    expect report.is_open == (streak >= rules.required_run)
  }
}

test "a gate agrees with the model, however its windows arrive" (
  rules: Rules,
  arrivals: List<Arrival>,
) {
  expect_agreement(rules, arrivals)
}

test "a gate agrees with the model on every sequence of four answers about three windows" {
  rules = Rules { is_ceiling: true, limit: 1, min_samples: 2, required_run: 2 }
  answers: List<Answer?> = [
    none,
    Answer { value: 1, samples: 1 },
    Answer { value: 2, samples: 1 },
    Answer { value: 1, samples: 2 },
    Answer { value: 2, samples: 2 },
  ]

  var choices = List<Arrival>()
  for window in 0..3 {
    for answer in answers { choices.push(Arrival { window, answer }) }
  }

  for a in choices {
    for b in choices {
      for c in choices {
        for d in choices { expect_agreement(rules, [a, b, c, d]) }
      }
    }
  }
}
