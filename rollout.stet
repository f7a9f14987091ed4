// Judges a release by several gates, and asks again about windows whose data may be late.
import ./schedule { Position, Schedule, Wait }
import ./window_gate { Gate, Policy, Positive, Reading, Report }

// Why a rollout couldn't be made.
pub type RolloutError = no_policies | step_below_one | negative_wait

// What a poll learned: a report for each question, in order.
pub data Poll { reports: List<Report> }

data Answer { window: Int, reading: Reading? }

// A gate for each policy, and the windows that they share.
pub type Rollout { gates: List<Gate>, schedule: Schedule }

// The windows are first, first + step, and so on. Polls ask about each one until `wait` later ones
// have ended.
pub fn Rollout.new(policies: [Policy], first: Int, step: Int, wait: Int) -> Rollout
    fails RolloutError {
  if policies.is_empty() { fail :no_policies }
  valid_step = Positive.of(step) else fail :step_below_one
  valid_wait = Wait.of(wait) else fail :negative_wait
  Rollout {
    gates: policies.map(policy => Gate.new(policy)),
    schedule: Schedule.new(first, valid_step, valid_wait),
  }
}

// Ends every window up to `now`, and asks about each ended one that isn't final. If the lookup
// fails, so does this call, and the rollout stays as it was.
pub fn Rollout.poll<E>(
  edit self,
  now: Int,
  lookup: readonly fn(metric: Str, window: Int) -> Reading? fails E,
) -> Poll fails E {
  // All the questions come before any change, so a failure leaves nothing to undo. Copying the
  // gates to undo it would cost as much as their streaks are long.
  schedule = @schedule.advanced_to(now)
  var answers = List<List<Answer>>()
  for gate in @gates {
    answers.push(ask_about(gate.policy.metric, schedule, @schedule.final_count(), lookup))
  }

  var reports = List<Report>()
  for at, edit gate in @gates {
    for answer in answers[at] { reports.push(gate.record(answer.window, answer.reading)) }
  }

  @schedule = schedule
  Poll { reports }
}

// Asks about the ended windows from this position on, oldest first.
fn ask_about<E>(
  metric: Str,
  schedule: Schedule,
  from: Position,
  lookup: readonly fn(Str, Int) -> Reading? fails E,
) -> List<Answer> fails E {
  var answers = List<Answer>()
  for position in from..schedule.ended_count {
    window = schedule.window(position)
    answers.push(Answer { window, reading: lookup(metric, window) })
  }

  answers
}

pub RolloutError is Shown {
  fn text(self) -> LogLine {
    match self {
      :no_policies => "a rollout needs at least one policy"
      :step_below_one => "a rollout's step must be at least 1"
      :negative_wait => "a rollout's wait must be at least 0"
    }
  }
}
