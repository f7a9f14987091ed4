# Notes

## Open questions
None.

## Rules that must always hold
1. My gate is open exactly when its streak has reached the required run.
2. Every window in my streak met the threshold and had enough samples.
3. A window with no data, or too few samples, neither advances my streak nor resets it.
4. A window with enough samples that breaks the threshold resets my streak to zero: neither it nor
   any earlier window counts again.
5. My streak never exceeds the number of windows that had enough samples. One lucky window counts
   once, however often I ask about it.
6. No good window since the last reset is lost, even if it arrives late.
7. My lookup can't change the gate or the outside world, and if it fails, the gate stays as it was.
8. My gate keeps the policy that it was made with, and only a window's reading changes its streak.
9. My rollout is ready only if every gate has its required run with no gap inside it whose data may
   still come.
10. No ended window is passed over: a verdict of ready rests on having asked about every one, for
    every policy, and none is given up before its wait is over.
11. Each gate in my rollout keeps every rule of a gate, and only a poll that succeeds changes it.
12. My poll never takes up more new windows than its limit.
13. If my store doesn't change, catching up by several limited polls ends with the same verdict as
    one poll with no limit.
14. My rollout is ready exactly when every gate is clear, no windows are left, and no lookup has
    failed since its last successful poll.
15. A failed poll holds my release, and changes nothing else.
16. Using this package never stops me from releasing a program that promises not to panic.

A gate's rules are about the readings that it's told of. A rollout doesn't ask about a final window,
so its gates never hear of data that comes after that.

## Other rules
### Gates
- A late window counts at its own place in time. If window 3 turns out to have broken the threshold
  after 4 and 5 were counted, the streak is now 2.
- A window is revised only for the worse. A counted window that later breaks the threshold resets
  the streak, but one that broke it never counts, whatever it shows later.
- A counted window stays counted if it's later reported with no data, or too few samples.
- NaN with enough samples is a breach. Infinity is compared like any other number.
- Silence never closes a gate, however long it lasts.
- A lookup is read-only, so it can't make an HTTP request.
- A streak keeps growing after the gate opens, so a report may say "streak 5 of 2".
- A limit may be infinite.
- A breach that's no later than the latest one is reported as a breach, and changes nothing.
- A printed report or verdict shows a line break or another control character in a metric as U+FFFD.
  The lookup gets the name as it is.

### Rollouts
- A rollout has one or more policies, each with its own new gate, a first window, a step of at least
  1 and a wait of at least 0. Anything else is refused, without a panic.
- Its windows are first, first + step and so on, as far as an Int goes. A poll ends those up to its
  number, and a number lower than an earlier poll's counts as the earlier one.
- A window is new if it has ended and no successful poll has asked about it. A poll takes up all the
  new windows, or if it has a limit, at most that many of the oldest, whatever the number of
  policies. The rest are left for the next polls, whatever number those give, and it says whether
  any are.
- A limit is for one poll. One below 1 is refused without a panic: nothing is asked, and that poll's
  number doesn't count. That isn't a failed poll, so it neither starts a hold nor ends one.
- Policy by policy, and oldest window first, a poll asks once about each window that it or an
  earlier poll has taken up, and that isn't final. A window is final once it's been asked about with
  at least the wait's count of later windows ended, even if those are left.
- If the lookup fails, the poll asks no more and fails with that failure. The gates and windows are
  as they were, so that poll's number doesn't count either. The rollout holds until a poll succeeds,
  whatever its number, and even if it has nothing to ask.
- A gate awaits a window that has been taken up, isn't final, has never had enough samples, and is
  later than that gate's latest breach.
- A gate that isn't open is closed. An open one is clear if its streak includes the required run
  with no awaited window between its first and last, and otherwise it's waiting.
- A later breach can put a ready rollout back on hold, and so can a later poll that fails or leaves
  windows. Each gate's standing is as usual then, so a hold can show every gate as clear.
- A poll that asks little is quick and needs little memory, however long the rollout has run and
  however many windows are left. Dropping a streak's windows at a breach takes time once for each of
  them.
- Nothing is saved. After a restart, a new rollout catches up in one poll, or in several with a
  limit, from what the store shows by then.
