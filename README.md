# window_gate
This package tells a deployment tool when a release has been healthy for long enough to promote. You
split time into windows, and write a policy for each metric, such as "the error rate is at most 0.01
for three windows in a row". Each policy has a *gate*, which counts its *streak* of good windows and
opens once that reaches the required run. A window that has enough samples and breaks the threshold
is a *breach*, and resets the streak. A window with no data, or too few samples, neither advances it
nor resets it.

## Judging a release
A *rollout* keeps a gate for each of your policies. You poll it as windows end, and give it a lookup
that reads a window from your own store, or returns none if the window has no data. The rollout asks
again about recent windows, and holds the release while a run has a gap whose data may still come.

In a Stet program, run `stet add DIR ops/window_gate`, where DIR is this folder. Then put this in
src/main.stet, and run `stet run src/main.stet`. Each example here is followed by what it prints.

```stet
import ops/window_gate { Policy, Reading, Rollout }

// Window 2's error rate doesn't reach this store until window 4 has ended.
fn look_up(metric: Str, window: Int, now: Int) -> Reading? {
  if metric == "uptime" { return Reading { value: 100.0, samples: 60 } }
  if window == 2 and now < 4 { none } else { Reading { value: 0.004, samples: 500 } }
}

fn main() {
  policies = [
    Policy { metric: "error_rate", threshold: :at_most(0.01), min_samples: 100, required_run: 2 },
    Policy { metric: "uptime", threshold: :at_least(99.9), min_samples: 30, required_run: 2 },
  ]

  var rollout = Rollout.new(policies, first: 1, step: 1, wait: 2)
  for now in 3..=4 {
    poll = rollout.poll(now, (metric, window) => look_up(metric, window, now))
    Console.print("{poll.verdict}")
  }

  if rollout.verdict().is_ready { Console.print("Promote the release.") }
}
```
```
hold
error_rate: waiting, streak 2 of 2 (awaiting 2)
uptime: clear, streak 3 of 2
ready
error_rate: clear, streak 4 of 2
uptime: clear, streak 4 of 2
Promote the release.
```

The first poll holds, because window 2 could still turn out to be a breach. demo/main.stet is a
longer example, which you can run in this folder with `stet run demo/main.stet`.

| Call | What it does |
|-|-|
| `Rollout.new(policies, first, step, wait)` | It makes a rollout whose windows are first, first + step and so on. It fails with a RolloutError, which is `:no_policies`, `:step_below_one` or `:negative_wait`. |
| `rollout.poll(now, lookup)` | It ends every window up to `now`. Policy by policy, and oldest first, it calls `lookup(metric, window)` once for each ended window that isn't final. It returns a Poll, with the `reports` in that order and the `verdict`. |
| `rollout.poll_with_limit(now, limit, lookup)` | It does the same, but [takes up only a few new windows](#catching-up-a-few-windows-at-a-time). |
| `rollout.verdict()` | It gives the verdict without polling. |

A window is *final* once a poll has asked about it with at least `wait` later windows ended. Time
only moves on, so a `now` that's lower than an earlier poll's counts as the earlier one.

### Policies and readings
A threshold is `:at_most(limit)` or `:at_least(limit)`, and a value that equals the limit meets it.
Infinity is compared like any other number, so a rate that was divided by zero meets every
`:at_least`, and can open a gate. NaN meets no threshold, so with enough samples it's a breach.

`min_samples` and `required_run` are at least 1, a sample count is at least 0, and a limit isn't
NaN. Building a policy or a reading from any other number panics, so check numbers from outside with
`Positive.of`, `SampleCount.of` and `Limit.of`, which return none.

### The verdict
**Promote the release only when `is_ready` is true.** That's exactly when every gate is clear, no
limited poll has left any windows, and no lookup has failed since the last successful poll. If
`last_poll_failed` or `has_windows_left` is true, the release is held even if every gate is clear.
The first printed line then says why, as `hold (the last poll failed)`, `hold (windows are left)` or
`hold (the last poll failed, windows are left)`.

A Verdict also has `gates`, with a GateVerdict for each policy in order. That has `policy`,
`standing`, `streak` and `awaited`. A gate *awaits* a window that has been asked about, isn't final,
has never had enough samples, and is later than that gate's latest breach.

| Standing | The gate |
|-|-|
| `:closed` | isn't open |
| `:clear` | has the required run in its streak, with no awaited window between the run's first and last |
| `:waiting` | is open, but isn't clear |

A window that's awaited before or after the run doesn't hold the release, so a store that always
lags a little can't hold it forever. Ready can go back to hold, as it does if a later poll finds a
breach that leaves too short a run.

## Getting a verdict that you can trust
### Number each window by its end time
Any Ints will do as numbers, so long as they're in time order. Don't let windows overlap, or one
lucky stretch will count several times. **If you go by a clock, number each window by its end
time.** The package has no clock, so a poll ends every window up to its number. With an earlier
number, a window would count while it's still running.

Here windows of 60 seconds begin at second 0, so they're numbered 60, 120, 180 and so on. The wait
is 0 only because this store has all of a window as soon as it ends.

```stet
import ops/window_gate { Policy, Reading, Rollout }

const started_at = 0
const length = 60

// Query your store for the samples from second `end - length` up to second `end`.
fn look_up(_metric: Str, _end: Int) -> Reading? { Reading { value: 0.004, samples: 500 } }

fn main() {
  policies = [
    Policy { metric: "error_rate", threshold: :at_most(0.01), min_samples: 100, required_run: 3 },
  ]

  var rollout = Rollout.new(policies, first: started_at + length, step: length, wait: 0)
  for now in [1, 61, 121, 179, 180] {
    Console.print("At second {now}: {rollout.poll(now, look_up).verdict}")
  }
}
```
```
At second 1: hold
error_rate: closed, streak 0 of 3
At second 61: hold
error_rate: closed, streak 1 of 3
At second 121: hold
error_rate: closed, streak 2 of 3
At second 179: hold
error_rate: closed, streak 2 of 3
At second 180: ready
error_rate: clear, streak 3 of 3
```

### Answer "no data" until a window is complete
**Have your lookup return none until it has the whole window.** The package can't tell part of a
window from all of it, so a reading with enough samples counts at once, and can release. No wait
prevents that.

Here window 3 looks good from the first 100 of its 500 samples, and is bad once they're all in.

```stet
import ops/window_gate { Policy, Reading, Rollout }

data Row { reading: Reading, is_complete: Bool }

fn look_up(store: Map<Int, Row>, window: Int) -> Reading? {
  row = try store.get(window)
  if row.is_complete { row.reading } else { none }
}

fn main() {
  policies = [
    Policy { metric: "error_rate", threshold: :at_most(0.01), min_samples: 100, required_run: 3 },
  ]

  good = Row { reading: Reading { value: 0.004, samples: 500 }, is_complete: true }
  partial = Row { reading: Reading { value: 0.0, samples: 100 }, is_complete: false }
  whole = Row { reading: Reading { value: 0.05, samples: 500 }, is_complete: true }

  var rollout = Rollout.new(policies, first: 1, step: 1, wait: 2)
  for third in [partial, whole] {
    store = Map.of_pairs([(1, good), (2, good), (3, third)])
    poll = rollout.poll(3, (_, window) => look_up(store, window))
    Console.print("{poll.verdict}")
  }
}
```
```
hold
error_rate: closed, streak 2 of 3 (awaiting 3)
hold
error_rate: closed, streak 0 of 3
```

### Make the wait long enough
The wait counts windows, and has to cover the longest that your store takes to complete one. Nobody
asks about a final window again, so a breach that comes in after that is missed.

### Only read in a lookup
A lookup is `readonly`. It may read files, call a port's `readonly` operations, print and log. The
compiler refuses one that changes your gates, your variables or the outside world. That rules out
HTTP requests too, so fetch that data before you poll.

### Poll again after a failed lookup
If the lookup fails, the poll asks no more and fails with that failure. The gates and windows stay
as they were, so the failed poll's `now` doesn't count. The release is then held until any poll
succeeds, even one that has nothing to ask. So try again with a `now` that's at least as high, since
a lower one ends the hold without asking about the newer windows.

## Catching up a few windows at a time
A new rollout that starts far behind may have thousands of questions to ask in one poll. That poll
keeps all their reports in memory, and a failed lookup would lose all its answers. Give each poll a
limit, and a failure undoes only that poll.

```stet
import ops/window_gate { Policy, Reading, Rollout }

fn look_up(_metric: Str, window: Int) -> Reading? {
  Reading { value: if window == 4 { 0.05 } else { 0.004 }, samples: 500 }
}

fn main() {
  policies = [
    Policy { metric: "error_rate", threshold: :at_most(0.01), min_samples: 100, required_run: 3 },
  ]

  var rollout = Rollout.new(policies, first: 1, step: 1, wait: 2)
  loop {
    poll = rollout.poll_with_limit(7, limit: 3, look_up)
    Console.print("Asked about {poll.reports.map(report => report.window)}: {poll.verdict}")
    if not poll.has_windows_left { break }
  }

  if rollout.verdict().is_ready { Console.print("Promote the release.") }
}
```
```
Asked about [1, 2, 3]: hold (windows are left)
error_rate: clear, streak 3 of 3
Asked about [4, 5, 6]: hold (windows are left)
error_rate: closed, streak 2 of 3
Asked about [6, 7]: ready
error_rate: clear, streak 3 of 3
Promote the release.
```

A window is *new* if it has ended and no successful poll has asked about it. `poll_with_limit` takes
up only the oldest `limit` of those, or all of them if the limit is `none`. It returns a
LimitedPoll, with `reports`, `verdict` and `has_windows_left`, which is always the same as its
verdict's. A limit below 1 fails with `PollError.limit_below_one`, and then nothing is asked or
changed. So it neither starts the hold for a failed lookup, nor ends it.

- **The limit counts new windows, and not questions.** Each is asked about for every policy, and so
  are the earlier windows that aren't final, of which there are at most `wait`.
- **`now` still ends every window up to it.** Those beyond the limit are *left* for the next polls,
  whatever number those give. They aren't listed as awaited, but they do count toward the wait of
  earlier windows.
- **A rollout holds while any windows are left,** since one of them may be a breach, as window 4 is
  above. A gate's standing covers only the windows that have been asked about. If windows end faster
  than your polls take them up, it holds forever.

## Known limitations
- **After a restart, a rollout that held can be ready,** if your store has lost or corrected a
  breach. Nothing is saved, so a new rollout or gate knows only what the store shows by then.
- **One `now` that's too high gives up windows that haven't happened,** so their breaches are
  missed. With a wait of 2, a poll at 1000 makes windows 1 to 998 final, and a later poll at 10 asks
  only about 999 and 1000. Take care to give `now` in the same units as `first`.
- **A very long wait makes a limited catch-up slow,** because each poll asks again about every
  window that isn't final. With the largest wait and a limit of 1, 10,000 windows take 50 million
  questions.

A poll's time and memory depend on what it asks, and not on how long the rollout has run or how many
windows are left. 300,000 polls take about a fifth of a second in all. The one that ends a long
streak also pays to drop it, which is about 40 ms for 300,000 windows. A gate keeps the number of
each window in its streak, and a million windows take about a second, in any order.

## Using one gate by itself
You can also use a gate without a rollout, and choose for yourself which windows to ask about. It
will open across a window whose data hasn't come, as it does here, and that window may turn out to
be bad. The advice above on numbering windows, complete windows and read-only lookups still applies.

```stet
import ops/window_gate { Gate, Policy, Reading }

// Query your own store here. None means that the window has no data, or isn't complete yet.
fn look_up(_metric: Str, window: Int) -> Reading? {
  if window == 2 { none } else { Reading { value: 0.004, samples: 500 } }
}

fn main() {
  var gate = Gate.new(Policy {
    metric: "error_rate",
    threshold: :at_most(0.01),
    min_samples: 100,
    required_run: 2,
  })

  for window in 1..=3 { Console.print("{gate.evaluate(window, look_up)}") }
  if gate.is_open() { Console.print("Promote the release.") }
}
```
```
error_rate, window 1: closed, streak 1 of 2 (0.004 is at most 0.01)
error_rate, window 2: closed, streak 1 of 2 (no data)
error_rate, window 3: open, streak 2 of 2 (0.004 is at most 0.01)
Promote the release.
```

| Call | What it does |
|-|-|
| `Gate.new(policy)` | It makes a closed gate. Keep one for each policy. |
| `gate.evaluate(window, lookup)` | It calls `lookup(metric, window)`, records the answer and returns a Report. If the lookup fails, so does this. |
| `gate.record(window, reading)` | It does the same for a reading that you already have, or none. |
| `gate.is_open()`, `gate.streak()` | They say where the gate stands now. |

Evaluate a window once it has ended, and evaluate it again to pick up late data. A window that you
skip is one without data. Order and repeats don't matter, since each window counts once, at its
place in time. So a late breach leaves the good windows that came after it in the streak, and the
gate may stay open. Go by `is_open`, and not by a report's reason.

You can read `gate.policy`, but not change it. For another policy, make a new gate and evaluate the
windows again.

### Reports
A Report says what one window did to a gate, whether it came from a poll or from a gate by itself.
It has `policy`, `window`, `is_open`, `streak` and `reason`, and prints as one line.

| Reason | The window | The streak |
|-|-|-|
| `:advanced` | met the threshold with enough samples | grows by one |
| `:broke_threshold` | had enough samples, and didn't meet it | loses this window and all earlier ones |
| `:no_data` | had no reading | is unchanged |
| `:too_few_samples` | had fewer than the minimum, whatever its value | is unchanged |
| `:already_counted` | is good, and was in the streak already | is unchanged |
| `:superseded` | is good, but it or a later window has broken the threshold | is unchanged |

## What's proved
These hold for any rollout, after any polls:
- It's ready only if each gate has its required run in a stretch where every window was good or has
  had its whole wait.
- It's ready only if every ended window has been asked about, for every policy. Only a poll that
  succeeds ends windows.
- A verdict's fields give each gate's true standing, streak and awaited windows, whether windows are
  left, and whether a poll has failed since the last one that succeeded, not counting a refused
  limit. It's ready exactly when every gate is clear and neither of those is so.
- A poll takes up the oldest new windows, and never more than its limit. It leaves some only if it
  has used its whole limit. `has_windows_left` says whether it did, both in a LimitedPoll and in its
  verdict.
- A poll that succeeds records the lookup's answer for each window that has been taken up and wasn't
  final, and for no other. It does so once for every policy, oldest window first.
- No window is final before it has been asked about and its wait is over.
- If the lookup's answers don't change, repeating a limited poll until no windows are left gives the
  same verdict as one poll at that number with no limit.
- Each gate keeps its policy, and follows a gate's rules, below, for the answers that it has had.
- A poll fails only with its lookup's own failure, which holds the release and changes nothing else,
  or for a limit below 1, which is always refused and changes nothing at all.
- `Rollout.new` refuses just an empty list of policies, a step below 1 or a negative wait.

These hold for a gate with any policy, told of any windows in any order, with any repeats:
- A gate is open exactly when its streak has reached the required run.
- The streak counts exactly the windows that met the threshold with enough samples, and came after
  every window that broke it with enough samples.
- A window with no data, or too few samples, leaves the gate as it was. No policy lets a window
  with no samples count.
- When windows come in order, a good one adds one to the streak, and a breach resets it to zero and
  closes the gate. A breach never lengthens a streak, even if it's late.
- A streak never exceeds the number of different windows that had enough samples, and a single good
  window can't open a gate that requires more.
- A gate keeps its policy and never forgets a breach. A window joins the streak only with a good
  reading, and leaves it only for a breach at or after it.
- A report's fields give the gate's true state, and the right reason.
- `evaluate` asks the lookup just once, for the policy's metric and that window, and records its
  answer. If the lookup fails, you get its own failure, and the gate is unchanged.
- Every policy and reading that has been built has its numbers in range. They're checked each time
  that you build or change one, and a bad number panics.
- Apart from that, the package never panics, in a gate or in a rollout. It can run out of memory.

The rules on lookups are proved for stand-ins in proofs/, which between them can give any answer or
fail. The proofs take your word that a reading is true and complete, that your windows are numbered
in time order, and that those up to `now` have really ended. They don't stop you from replacing a
gate or a rollout with a new one, or with an older copy.

## What's only tested
- What a poll records is proved, but how it calls your lookup is only tested. It asks each question
  once, in order, and none about a window beyond its limit. It asks nothing if its limit is refused.
  If the lookup fails, the poll asks no more and fails too, and doesn't take that for missing data.
- The list of reports that a poll returns is only tested, and so is the wording of a printed report
  or verdict.
- Speed is tested by test/long_streak.stet, test/any_order.stet, test/long_rollout.stet and
  test/catch_up.stet.
- The compiler refuses a program whose lookup changes something, or that writes to a gate's policy
  or streak, or reaches a rollout's gates. test/misuse.sh tests those refusals, and that reading is
  accepted.
- A program that says `must not panic` can use every call of the package, and test/no_panic.sh
  releases such a program. test/readme.sh does that for each example above, and checks what it
  prints.

The tests also compare the gate with a plain counter, and the rollout with a slow model.

## Working on the package
Start with window_gate.stet, which lists the public names and says where each is declared. The
longer definitions that the claims use are in specs/, and the proofs that need more than a claim are
in proofs/. NOTES.md has the rules that must always hold.

To check everything, run `stet prove --thorough`, and then `stet test --thorough --scripts`.
