# Notes

## Open questions
None.

## Rules that must always hold
1. My gate is open exactly when its streak has reached the required run.
2. My streak is exactly the windows since the last reset that met the threshold and had enough
   samples. None of them is lost, even if it arrives late.
3. A window with no data, or too few samples, neither advances my streak nor resets it, however long
   the silence lasts.
4. A window with enough samples that breaks the threshold resets my streak to zero: neither it nor
   any earlier window counts again.
5. My streak never exceeds the number of windows that had enough samples. One lucky window counts
   once, however often I ask about it.
6. My gate keeps the policy that it was made with, and only a window's reading changes its streak.
7. My lookup can't change the gate or the outside world, and if it fails, the gate stays as it was.
8. Each gate in my rollout keeps every rule of a gate.
9. My rollout is ready exactly when every gate has its required run with no gap inside it whose data
   may still come, no windows are left, and no lookup has failed since its last successful poll.
10. No ended window is passed over: a verdict of ready rests on having asked about every one, for
    every policy, and none is given up before its wait is over.
11. Only a poll that succeeds changes my rollout's gates or windows. One whose lookup fails holds my
    release, and changes nothing else.
12. My poll never takes up more new windows than its limit.
13. If my store doesn't change, catching up by several limited polls ends with the same verdict as
    one poll with no limit.
14. Using this package never stops me from releasing a program that promises not to panic.

A gate's rules are about the readings that it's told of. A rollout doesn't ask about a final window,
so its gates never hear of data that comes after that.

## Other rules
- A streak keeps growing after the gate opens, so a report may say "streak 5 of 2".
- A threshold's limit may be infinite.
- A breach that's no later than the latest one is reported as a breach, and changes nothing.
- A printed report or verdict shows a line break or another control character in a metric as U+FFFD.
  The lookup gets the name as it is.
- A rollout's windows go on as far as an Int does, and none follows the last that fits.
