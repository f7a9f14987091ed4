// Judges a release by several gates, and asks again about windows whose data may be late.
import printf
import ./schedule { Position, Schedule, Wait }
import ./window_gate { Gate, Policy, Positive, Reading, Report }

// Why a rollout couldn't be made.
pub type RolloutError = no_policies | step_below_one | negative_wait

pub type Standing =
  | closed
  // The gate is open, but only across a window whose data may still come.
  | waiting
  | clear

// `awaited` is the windows since the latest breach whose data may still come, oldest first.
pub data GateVerdict { policy: Policy, standing: Standing, streak: Int, awaited: List<Int> }

// The gates are in the order of their policies.
pub data Verdict { is_ready: Bool, gates: List<GateVerdict> }

// A report for each question that a poll asked, in order, and the verdict after the last.
pub data Poll { reports: List<Report>, verdict: Verdict }

data Answer { window: Int, reading: Reading? }

// A gate for each policy, and the windows that they share.
pub type Rollout { gates: List<Gate>, schedule: Schedule }

// The windows are first, first + step, and so on. Polls ask about each one until `wait` later ones
// have ended.
pub fn Rollout.new(policies: [Policy], first: Int, step: Int, wait: Int) -> Rollout
    fails RolloutError {
  if policies.is_empty() { fail :no_policies }
  valid_step = Positive.of(step) else fail :step_below_one
  valid_wait = Wait.of(wait) else fail :negative_wait
  Rollout {
    gates: policies.map(policy => Gate.new(policy)),
    schedule: Schedule.new(first, valid_step, valid_wait),
  }
}

// Ends every window up to `now`, and asks about each ended one that isn't final. If the lookup
// fails, so does this call, and the rollout stays as it was.
pub fn Rollout.poll<E>(
  edit self,
  now: Int,
  lookup: readonly fn(metric: Str, window: Int) -> Reading? fails E,
) -> Poll fails E {
  // All the questions come before any change, so a failure leaves nothing to undo. Copying the
  // gates to undo it would cost as much as their streaks are long.
  schedule = @schedule.advanced_to(now)
  var answers = List<List<Answer>>()
  for gate in @gates {
    answers.push(ask_about(gate.policy.metric, schedule, @schedule.final_count(), lookup))
  }

  var reports = List<Report>()
  for at, edit gate in @gates {
    for answer in answers[at] { reports.push(gate.record(answer.window, answer.reading)) }
  }

  @schedule = schedule
  Poll { reports, verdict: @verdict() }
}

// Asks about the ended windows from this position on, oldest first.
fn ask_about<E>(
  metric: Str,
  schedule: Schedule,
  from: Position,
  lookup: readonly fn(Str, Int) -> Reading? fails E,
) -> List<Answer> fails E {
  var answers = List<Answer>()
  for position in from..schedule.ended_count {
    window = schedule.window(position)
    answers.push(Answer { window, reading: lookup(metric, window) })
  }

  answers
}

// Where the rollout stands after its latest poll.
pub fn Rollout.verdict(self) -> Verdict {
  pending = @schedule.pending()
  gates = @gates.map(gate => judge(gate, pending))
  Verdict { is_ready: gates.all(gate => gate.standing is :clear), gates }
}

fn judge(gate: Gate, pending: [Int]) -> GateVerdict {
  standing: Standing = if not gate.is_open() {
    :closed
  } else if has_unbroken_run(gate, pending) {
    :clear
  } else {
    :waiting
  }

  awaited = pending.filter(window => awaits(gate, window))
  GateVerdict { policy: gate.policy, standing, streak: gate.streak(), awaited }
}

// Whether a pending window is awaited. One that's later than the latest breach would have been
// counted if it had ever had enough samples.
fn awaits(gate: Gate, window: Int) -> Bool {
  gate.is_after_last_breach(window) and not gate.has_counted(window)
}

// Whether the streak includes the required run with no awaited window inside it. This walks back
// through only the pending windows, since the rest of the streak is older than any that's awaited.
fn has_unbroken_run(gate: Gate, pending: [Int]) -> Bool {
  var before_gap = gate.streak(), run = 0
  for window in reverse pending {
    if gate.has_counted(window) {
      run += 1
    } else if awaits(gate, window) {
      if run >= gate.policy.required_run { return true }
      before_gap -= run
      run = 0
    }
  }

  before_gap >= gate.policy.required_run
}

// "ready" or "hold", and then a line for each gate.
pub Verdict is Shown {
  fn text(self) -> Text {
    var text: Text = if @is_ready { "ready" } else { "hold" }
    for gate in @gates { text.add("\n{gate}") }
    text
  }
}

// One line, such as "error_rate: waiting, streak 3 of 3 (awaiting 3, 5)".
pub GateVerdict is Shown {
  fn text(self) -> Text {
    metric = printf.replace_control_chars(@policy.metric)
    line = "{metric}: {@standing.name}, streak {@streak} of {@policy.required_run}"
    if @awaited.is_empty() { return line }
    windows = @awaited.map(window => "{window}").join(", ")
    "{line} (awaiting {windows})"
  }
}

pub RolloutError is Shown {
  fn text(self) -> LogLine {
    match self {
      :no_policies => "a rollout needs at least one policy"
      :step_below_one => "a rollout's step must be at least 1"
      :negative_wait => "a rollout's wait must be at least 0"
    }
  }
}
