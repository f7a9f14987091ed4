// Compares a rollout with a slow one that's written from the rules in NOTES.md. That one keeps
// every answer, marks each window final as it asks, and tries every pair of windows as the ends of
// a run.
import random
import window_gate { GateVerdict, Policy, Reading, Rollout, Standing, Verdict }

type Health = good | missing | thin | bad

table reading_for(health: Health) -> Reading? {
  :good    => Reading { value: 0.5, samples: 5 }
  :missing => none
  :thin    => Reading { value: 2.0, samples: 4 }
  :bad     => Reading { value: 2.0, samples: 5 }
}

type ModelGate { policy: Policy, answers: List<(Int, Health)> = [], final: List<Int> = [] }

type Model { gates: List<ModelGate>, next: Int, step: Int, wait: Int, ended: List<Int> = [] }

type Store { rows: Map<(Text, Int), Health> = Map(), down_at: (Text, Int)? = none }

data StoreDown {}

fn Store.look_up(self, metric: Str, window: Int) -> Health {
  key: (Text, Int) = (metric, window)
  if @down_at == key { fail StoreDown {} }
  @rows.get(key) else :missing
}

// Returns the model after the poll, and the questions that it asked.
fn Model.polled(self, now: Int, store: Store) -> (Model, List<(Policy, Int)>) {
  var model = copy self, questions = List<(Policy, Int)>()
  while model.next <= now {
    model.ended.push(model.next)
    model.next += @step
  }

  for edit gate in model.gates {
    for window in model.ended {
      if gate.final.has(window) { continue }
      questions.push((gate.policy, window))
      gate.answers.push((window, store.look_up(gate.policy.metric, window)))
      if model.ended.count(other => other > window) >= @wait { gate.final.push(window) }
    }
  }

  (model, questions)
}

fn ModelGate.verdict(self, ended: [Int]) -> GateVerdict {
  current =
    ended.filter(window => @answers.all(((seen, health)) => health != :bad or seen < window))
  streak = current.filter(window => @answers.has((window, :good)))
  awaited = current.filter(window => {
    not (@final.has(window) or @answers.has((window, :good)) or @answers.has((window, :bad)))
  })

  has_run = streak.any(first => streak.any(last => {
    streak.count(window => first <= window <= last) == @policy.required_run
      and not awaited.any(window => first < window < last)
  }))

  is_open = streak.size >= @policy.required_run
  standing: Standing = if not is_open { :closed } else if has_run { :clear } else { :waiting }
  GateVerdict { policy: @policy, standing, streak: streak.size, awaited }
}

fn Model.verdict(self) -> Verdict {
  gates = @gates.map(gate => gate.verdict(@ended))
  Verdict { is_ready: gates.all(gate => gate.standing == :clear), gates }
}

type Pair { rollout: Rollout, model: Model }

fn Pair.new(policies: [Policy], first: Int, step: Int, wait: Int) -> Pair {
  Pair {
    rollout: Rollout.new(policies, first, step, wait),
    model: Model { gates: policies.map(policy => ModelGate { policy }), next: first, step, wait },
  }
}

fn Pair.poll(edit self, now: Int, store: Store) {
  (model, questions) = @model.polled(now, store) catch _ {
    expect @rollout.poll(now, (metric, window) => reading_for(store.look_up(metric, window))) fails
    expect @rollout.verdict() == @model.verdict()
    return
  }

  @model = model
  poll = @rollout.poll(now, (metric, window) => reading_for(store.look_up(metric, window)))
  expect poll.reports.map(report => (report.policy, report.window)) == questions
  expect poll.verdict == @model.verdict() and poll.verdict == @rollout.verdict()
}

fn policy_for(metric: Str, required_run: Int) -> Policy {
  Policy { metric, threshold: :at_most(1.0), min_samples: 5, required_run }
}

type Small = Int where 0 <= it <= 3
type Metric = errors | latency

data Rule { metric: Metric, extra_run: Small }
type Rules = List<Rule> where 1 <= it.size <= 3

// Time mostly moves on, and sometimes stands still or goes back. The store's rows are drawn afresh
// for each poll, and most are good so that runs form.
test "a rollout agrees with the model, whatever its store does" (
  rules: Rules,
  first: Small,
  extra_step: Small,
  wait: Small,
  seed: u64,
) {
  var rng = random.new(seed), now = -first - 2
  step = 1 + extra_step
  policies = rules.map(rule => policy_for(rule.metric.name, 1 + rule.extra_run))
  var pair = Pair.new(policies, -first, step, 2 * wait / (1 + rng.below(2)))
  for _ in 0..16 {
    now += rng.below(3 * step + 1) - step + rng.below(2)
    var store = Store {}
    for metric in Metric.all {
      for window in -first..=now + 4 * step {
        store.rows[(metric.name, window)] = match rng.below(20) {
          0 => :bad
          1..=3 => :thin
          4..=10 => :missing
          else => :good
        }

        if rng.below(60) == 0 { store.down_at = (metric.name, window) }
      }
    }

    pair.poll(now, store)
  }
}

test "it agrees on every way that seven windows can be good, missing or bad" {
  wait = each(0, 1, 3, 7)
  policies = [policy_for("load", 1), policy_for("load", 2), policy_for("load", 3)]
  for pattern in 0..3.pow(7) {
    var store = Store {}
    for window in 0..7 {
      store.rows[("load", window)] = [Health.good, :missing, :bad][pattern / 3.pow(window) % 3]
    }

    var pair = Pair.new(policies, 0, 1, wait)
    pair.poll(6, store)
  }
}
