// No order of arrival may make a gate slow. Each case tells a gate of a long streak, and then of as
// many windows again. That needs a tenth of a second, or about a minute if a window's cost grows
// with the streak.
import random
import window_gate { Gate, Policy, Reading }

const run = 200_000
const time_limit = 10s

const policy = Policy { metric: "load", threshold: :at_most(1.0), min_samples: 1, required_run: 3 }

type Order = oldest_first | newest_first | shuffled

// Where the second batch of windows lies, beside the streak.
table Place | first_window: Int {
  earlier   | -run
  same      | 0
  later     | run
}

type Health = good | bad | missing

data Case { streak_order: Order, batch_order: Order, place: Place, health: Health }
data TooSlow { case: Case }
data WrongStreak { case: Case, streak: Int }

table final_streak(health: Health, place: Place) -> Int {
  :good    | :same    => run
  :good    | _        => 2 * run
  :bad     | :earlier => run
  :bad     | _        => 0
  :missing | _        => run
}

table reading_for(health: Health) -> Reading? {
  :good    => Reading { value: 0.5, samples: 1 }
  :bad     => Reading { value: 2.0, samples: 1 }
  :missing => none
}

fn windows(first: Int, order: Order, edit rng: random.Rng) -> List<Int> {
  var all = List.filled_by(run, offset => first + offset)
  match order {
    :oldest_first => {}
    :newest_first => all.reverse()
    :shuffled => rng.shuffle(edit all)
  }

  all
}

fn run_case(case: Case, edit rng: random.Rng) {
  deadline = Clock.monotonic() + time_limit
  var gate = Gate.new(policy)
  batches = [
    (windows(0, case.streak_order, edit rng), Health.good),
    (windows(case.place.first_window, case.batch_order, edit rng), case.health),
  ]

  for (batch, health) in batches {
    for window in batch {
      _ = gate.record(window, reading_for(health))
      if Clock.monotonic() > deadline { fail TooSlow { case } }
    }
  }

  streak = gate.streak()
  if streak != final_streak(case.health, case.place) { fail WrongStreak { case, streak } }
}

fn main() {
  var rng = random.new(1)
  for streak_order in Order.all {
    for batch_order in Order.all {
      for place in Place.all {
        for health in Health.all {
          run_case(Case { streak_order, batch_order, place, health }, edit rng)
        }
      }
    }
  }
}
