// Compares a rollout with a slow one that's written from the rules in README.md and NOTES.md. That
// one keeps every answer, marks each window final as it asks, and tries every pair of windows as
// the ends of a run.
import random
import window_gate { GateVerdict, Policy, Poll, PollError, Reading, Rollout, Standing, Verdict }
import ./helpers { Call, poll_by }

type Health = good | missing | thin | bad

table reading_for(health: Health) -> Reading? {
  :good    => Reading { value: 0.5, samples: 5 }
  :missing => none
  :thin    => Reading { value: 2.0, samples: 4 }
  :bad     => Reading { value: 2.0, samples: 5 }
}

type ModelGate { policy: Policy, answers: List<(Int, Health)> = [], final: List<Int> = [] }

type Model {
  gates: List<ModelGate>,
  next: Int,
  step: Int,
  wait: Int,
  ended: List<Int> = [],
  taken: List<Int> = [],
  failures_since_success: Int = 0,
}

type Store { rows: Map<(Text, Int), Health> = Map(), down_at: (Text, Int)? = none }

data StoreDown {}

fn Store.look_up(self, metric: Str, window: Int) -> Health {
  key: (Text, Int) = (metric, window)
  if @down_at == key { fail StoreDown {} }
  @rows.get(key) else :missing
}

// Returns the model after the poll, and the questions that it asked.
fn Model.polled(self, now: Int, limit: Int?, store: Store) -> (Model, List<(Policy, Int)>) {
  var model = Model { ..self, failures_since_success: 0 }, questions = List<(Policy, Int)>()
  while model.next <= now {
    model.ended.push(model.next)
    model.next += @step
  }

  new_windows = model.left()
  model.taken.extend(new_windows.first_items(limit else new_windows.size))
  for edit gate in model.gates {
    for window in model.ended {
      if gate.final.has(window) or not model.taken.has(window) { continue }
      questions.push((gate.policy, window))
      gate.answers.push((window, store.look_up(gate.policy.metric, window)))
      if model.ended.count(other => other > window) >= @wait { gate.final.push(window) }
    }
  }

  (model, questions)
}

fn Model.left(self) -> List<Int> { @ended.filter(window => not @taken.has(window)) }

fn ModelGate.verdict(self, taken: [Int]) -> GateVerdict {
  current =
    taken.filter(window => @answers.all(((seen, health)) => health != :bad or seen < window))
  streak = current.filter(window => @answers.has((window, :good)))
  awaited = current.filter(window => {
    not (@final.has(window) or @answers.has((window, :good)) or @answers.has((window, :bad)))
  })

  has_run = streak.any(first => streak.any(last => {
    streak.count(window => first <= window <= last) == @policy.required_run
      and not awaited.any(window => first < window < last)
  }))

  is_open = streak.size >= @policy.required_run
  standing: Standing = if not is_open { :closed } else if has_run { :clear } else { :waiting }
  GateVerdict { policy: @policy, standing, streak: streak.size, awaited }
}

fn Model.verdict(self) -> Verdict {
  gates = @gates.map(gate => gate.verdict(@taken))
  are_clear = gates.all(gate => gate.standing == :clear)
  Verdict {
    is_ready: are_clear and @left().is_empty() and @failures_since_success == 0,
    last_poll_failed: @failures_since_success > 0,
    has_windows_left: not @left().is_empty(),
    gates,
  }
}

fn Model.first_line(self) -> Text {
  var reasons = List<Text>()
  if @failures_since_success > 0 { reasons.push("the last poll failed") }
  if not @left().is_empty() { reasons.push("windows are left") }
  if not reasons.is_empty() { return "hold ({reasons.join(", ")})" }
  if @verdict().is_ready { "ready" } else { "hold" }
}

type Pair { rollout: Rollout, model: Model }

fn Pair.new(policies: [Policy], first: Int, step: Int, wait: Int) -> Pair {
  Pair {
    rollout: Rollout.new(policies, first, step, wait),
    model: Model { gates: policies.map(policy => ModelGate { policy }), next: first, step, wait },
  }
}

fn Pair.expect_same_verdict(self) {
  verdict = @rollout.verdict()
  expect verdict == @model.verdict()

  // A hold always shows a reason, in its first line or in a gate that isn't clear.
  lines = "{verdict}".lines()
  expect lines[0] == @model.first_line()
  expect lines[0] != "hold" or lines[1..].any(line => not line.contains(": clear,"))
}

fn Pair.poll(edit self, now: Int, store: Store, call: Call = :plain) {
  limit: Int? = match call {
    :plain => none
    :limit(limit_given) => limit_given
  }

  if limit is some(most) and most < 1 {
    expect poll_store(edit @rollout, now, store, call) fails PollError.limit_below_one
    @expect_same_verdict()
    return
  }

  (model, questions) = @model.polled(now, limit, store) catch _ {
    @model.failures_since_success += 1
    expect poll_store(edit @rollout, now, store, call) fails StoreDown {}
    @expect_same_verdict()
    return
  }

  @model = model
  poll = poll_store(edit @rollout, now, store, call)
  expect poll.reports.map(report => (report.policy, report.window)) == questions
  @expect_same_verdict()
}

fn poll_store(edit rollout: Rollout, now: Int, store: Store, call: Call = :plain) -> Poll {
  poll_by(edit rollout, now, call, (metric, window) => reading_for(store.look_up(metric, window)))
}

fn policy_for(metric: Str, required_run: Int) -> Policy {
  Policy { metric, threshold: :at_most(1.0), min_samples: 5, required_run }
}

type Small = Int where 0 <= it <= 3

// The longest required run here is 4, so the longest wait has room for one with a gap on each side.
type Wait = Int where 0 <= it <= 6

type Metric = errors | latency

data Rule { metric: Metric, extra_run: Small }
type Rules = List<Rule> where 1 <= it.size <= 3

fn policies_for(rules: Rules) -> List<Policy> {
  rules.map(rule => policy_for(rule.metric.name, 1 + rule.extra_run))
}

// Most rows are good, so that runs form.
fn draw_store(edit rng: random.Rng, first: Int, last: Int) -> Store {
  var store = Store {}
  for metric in Metric.all {
    for window in first..=last {
      store.rows[(metric.name, window)] = match rng.below(20) {
        0 => :bad
        1..=3 => :thin
        4..=10 => :missing
        else => :good
      }

      if rng.below(60) == 0 { store.down_at = (metric.name, window) }
    }
  }

  store
}

// Time mostly moves on, and sometimes stands still or goes back. The store's rows are drawn afresh
// for each poll.
test "a rollout agrees with the model, whatever its store does" (
  rules: Rules,
  first: Small,
  extra_step: Small,
  wait: Wait,
  seed: u64,
) {
  var rng = random.new(seed), now = -first - 2
  step = 1 + extra_step
  var pair = Pair.new(policies_for(rules), -first, step, wait)
  for _ in 0..16 {
    now += rng.below(3 * step + 1) - step + rng.below(2)
    pair.poll(now, draw_store(edit rng, -first, now + 4 * step))
  }
}

// Here time jumps further, so that windows are often left, and each poll has its own limit or none.
// Some limits are refused.
test "a rollout agrees with the model when polls have limits" (
  rules: Rules,
  first: Small,
  extra_step: Small,
  wait: Wait,
  seed: u64,
) {
  var rng = random.new(seed), now = -first - 2, latest = now
  step = 1 + extra_step
  var pair = Pair.new(policies_for(rules), -first, step, wait)
  for _ in 0..16 {
    now += rng.below(8 * step + 1) - 2 * step
    latest = max(latest, now)
    store = draw_store(edit rng, -first, latest)
    match rng.below(9) {
      0 => pair.poll(now, store)
      1 => pair.poll(now, store, :limit(none))
      2 => pair.poll(now, store, :limit(-rng.below(2)))
      else => pair.poll(now, store, :limit(1 + rng.below(4)))
    }
  }
}

// The rollout has had a poll already, from a store that has changed since.
test "limited polls of a store that doesn't change end with the verdict of one plain poll" (
  rules: Rules,
  wait: Wait,
  seed: u64,
) {
  var rng = random.new(seed), limited = Rollout.new(policies_for(rules), 0, 1, wait)
  earlier = Store { ..draw_store(edit rng, 0, 20), down_at: none }
  _ = poll_store(edit limited, rng.below(10) - 2, earlier, :limit(1 + rng.below(8)))

  store = Store { ..draw_store(edit rng, 0, 20), down_at: none }
  now = rng.below(20)
  var whole = copy limited
  expected = poll_store(edit whole, now, store)

  var poll = poll_store(edit limited, now, store, :limit(1 + rng.below(4)))
  while poll.verdict.has_windows_left {
    expect not poll.verdict.is_ready
    poll = poll_store(edit limited, now - rng.below(20), store, :limit(1 + rng.below(4)))
  }

  expect poll.verdict == expected.verdict
}

test "a rollout agrees with the model on every way that seven windows can be good, missing or bad" {
  wait = each(0, 1, 3, 7)
  policies = [policy_for("load", 1), policy_for("load", 2), policy_for("load", 3)]
  for pattern in 0..3.pow(7) {
    var store = Store {}
    for window in 0..7 {
      store.rows[("load", window)] = [Health.good, :missing, :bad][pattern / 3.pow(window) % 3]
    }

    var pair = Pair.new(policies, 0, 1, wait)
    pair.poll(6, store)
  }
}
