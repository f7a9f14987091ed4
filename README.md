# window_gate
Release gates that open only after a metric has been healthy for a run of consecutive windows. A
window with no data, or too few samples, neither advances the streak nor resets it.

Add it to a Stet program with `stet add DIR ops/window_gate`, where DIR is this folder.

```stet
import ops/window_gate { Gate, Policy, Reading }

// Query your own store here. None means that the window has no data.
fn look_up(_metric: Str, window: Int) -> Reading? {
  if window == 2 { none } else { Reading { value: 0.004, samples: 500 } }
}

fn main() {
  var gate = Gate.new(Policy {
    metric: "error_rate",
    threshold: :at_most(0.01),
    min_samples: 100,
    required_run: 2,
  })

  for window in 1..=3 { Console.print("{gate.evaluate(window, look_up)}") }
  if gate.is_open() { Console.print("Promote the release.") }
}
```
```
error_rate, window 1: closed, streak 1 of 2 (0.004 is at most 0.01)
error_rate, window 2: closed, streak 1 of 2 (no data)
error_rate, window 3: open, streak 2 of 2 (0.004 is at most 0.01)
Promote the release.
```
demo/main.stet has two gates and late data. Build it with `stet build demo/main.stet -o tmp/demo`.

## Calls
| Call | What it does |
|-|-|
| `Gate.new(policy)` | Makes a closed gate. Keep one for each policy. |
| `gate.evaluate(window, lookup)` | Calls `lookup(metric, window)`, records its answer and returns a Report. If the lookup fails, so does this. |
| `gate.record(window, reading)` | The same, for a reading that you already have, or none. |
| `gate.is_open()`, `gate.streak()` | Say where the gate stands now. |

A threshold is `:at_most(limit)` or `:at_least(limit)`, and a value that equals the limit meets it.
`min_samples` and `required_run` are at least 1, a sample count is at least 0, and a limit isn't NaN.
Building a policy or a reading from any other number panics, so check numbers from outside with
`Positive.of`, `SampleCount.of` and `Limit.of`, which return none.

A Report has `policy`, `window`, `is_open`, `streak` and `reason`, and prints as one line.

| Reason | The window | The streak |
|-|-|-|
| `:advanced` | met the threshold with enough samples | grows by one |
| `:broke_threshold` | had enough samples, and didn't meet it | loses this window and all earlier ones |
| `:no_data` | had no reading | is unchanged |
| `:too_few_samples` | had fewer than the minimum, whatever its value | is unchanged |
| `:already_counted` | is good, and was in the streak already | is unchanged |
| `:superseded` | is good, but it or a later window has broken the threshold | is unchanged |

## Using it well
- **Number your windows in time order,** by any Ints, such as their start times. Evaluate a window
  once it has ended. Don't let windows overlap, or one lucky stretch will count several times.
- **To pick up late data, evaluate the window again.** The gate knows only what it's been told, so a
  window that you skip is one without data. Order and repeats don't matter: each window counts once,
  at its place in time. So a late breach leaves the good windows that came after it in the streak,
  and the gate may stay open. Go by `is_open`, and not by the reason.
- **The lookup is `readonly`.** It may read files, call a port's `readonly` operations, print and
  log. The compiler refuses one that changes your gates, your variables or the outside world. That
  rules out HTTP requests too, so fetch those first and call `record`.
- **A gate keeps its policy.** You can read `gate.policy`, but not change it. For another policy,
  make a new gate and evaluate the windows again.
- **A gate lives in memory.** After a restart, evaluate the rollout's windows again. The new gate
  won't know of a breach that your store has since corrected or dropped. A gate keeps the number of
  each window in its streak, and a million windows take about a second, in any order.

## What's proved
For any policy, and any windows in any order, with any repeats:
- A gate is open exactly when its streak has reached the required run.
- The streak counts exactly the windows that met the threshold with enough samples, and came after
  every window that broke it with enough samples.
- A window with no data, or too few samples, leaves the gate as it was. No policy lets a window
  with no samples count.
- When windows come in order, a good one adds one to the streak, and a breach resets it to zero and
  closes the gate. A breach never lengthens a streak, even if it's late.
- A streak never exceeds the number of different windows that had enough samples, and a single good
  window can't open a gate that requires more.
- A gate keeps its policy and never forgets a breach. A window joins the streak only with a good
  reading, and leaves it only for a breach at or after it.
- A report's fields give the gate's true state, and the right reason.
- `evaluate` asks the lookup just once, for the policy's metric and that window, and records its
  answer. If the lookup fails, you get its own failure, and the gate is unchanged. This is proved for
  the lookups in proved.stet, which can give any answer or fail.
- Every policy and reading that has been built has its numbers in range.
- The package's own code never panics.

The proofs stop at what your lookup says: a gate can't tell whether a reading is true, or whether
your windows are numbered in time order. Nor do they stop you from replacing a gate with a new one,
or with an older copy.

## What's checked in other ways
- **By the compiler:** it refuses a program whose lookup changes something, or that writes to a
  gate's policy or streak. test/misuse.sh tests those refusals, and that reading is accepted.
- **At run time:** the ranges of the numbers in your policies and readings, as you build them.
- **Only by tests:** the wording of a printed report, the example above (test/readme.sh), and speed
  (test/long_streak.stet and test/any_order.stet). The tests also compare the gate with a plain
  counter.

Run it all with `stet prove --thorough`, and then `stet test --thorough --scripts`.
