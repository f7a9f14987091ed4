# Notes

## Open questions
SPEC.md leaves these open. Each has the answer that the package gives today.

- **Where does a late window count?** At its own place in time, and not when it arrives. If window 3
  turns out to have broken the threshold after 4 and 5 were counted, the streak is reset to zero as
  of window 3, so it's now 2. The other reading of SPEC.md would discard 4 and 5 too. Today a
  report can say "open" of a window that broke the threshold, and a good window that was wrongly
  numbered far in the future outlasts every real breach.
- **Can a window's result be revised?** Only for the worse. A counted window that later breaks the
  threshold resets the streak, but one that broke it never counts, whatever it shows later.
  Otherwise a tool could keep asking until it was lucky. A counted window that's corrected to too
  few samples stays counted, since SPEC.md says that such a window doesn't reset the streak. It
  could be taken out instead.
- **Is a value of NaN missing data?** Not if the window has enough samples. It doesn't meet the
  threshold, so it resets the streak.
- **Is an infinite value a broken metric?** No, it's compared like any other number. So a rate that
  was divided by zero meets every `:at_least`, and can open a gate. It could be a breach, as NaN is.
- **Does an open gate stay open?** Until a window breaks the threshold. Missing data never closes
  it, however long that lasts, since SPEC.md says that it doesn't reset the streak.
- **May a lookup query a store over HTTP?** No. SPEC.md asks for a `readonly` lookup that may query
  stores, and Stet counts an HTTP request as a change. Such a caller fetches first and calls
  `record`. Dropping `readonly` would allow it, but a lookup could then change anything but the gate
  that called it.
- **Should a gate or a policy be saved?** Neither can be written as JSON. A caller builds policies
  from its own records, and a restart forgets a breach that the store no longer shows.

## Rules that must always hold
1. My gate is open exactly when its streak has reached the required run.
2. Every window in my streak met the threshold and had enough samples.
3. A window with no data, or too few samples, neither advances my streak nor resets it.
4. A window with enough samples that breaks the threshold resets my streak to zero: neither it nor
   any earlier window counts again.
5. My streak never exceeds the number of windows that had enough samples. One lucky window counts
   once, however often I ask about it.
6. No good window since the last reset is lost, even if it arrives late.
7. My lookup can't change the gate or the outside world, and if it fails, the gate stays as it was.
8. My gate keeps the policy that it was made with, and only a window's reading changes its streak.

## Other rules
- A streak keeps growing after the gate opens, so a report may say "streak 5 of 2".
- A counted window stays counted if it's later reported with no data.
- A limit may be infinite.
- A breach that's no later than the latest one is reported as a breach, and changes nothing.
- A printed report shows a line break or another control character in its metric as U+FFFD. The
  lookup gets the name as it is.
