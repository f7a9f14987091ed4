# Reviews

## 2027-01-07, at b85e5fc
**No bug found.**

### What I tried
All of it was from a program that had added the package.
- 144,000 random polls of 12,000 rollouts, and lone gates, against a new model written from the
  tickets. Every question, report and verdict agreed. They had late, corrected and dropped data,
  failing lookups, every kind of limit, numbers that went back, the smallest and largest Ints, values
  at and beside the threshold, NaN, infinity, and two policies for one metric.
- Limited polls with rising numbers against one plain poll, for every way that eight windows can be
  good, missing or bad. The verdicts were the same.
- Odd metric names, a rollout inside a lookup, a copied rollout, and writing to private fields.
- A million windows with steps up to 2^43, a million breaches, and 100,000 policies. Each took under
  a second.

### For the owner to decide
Each of these follows the rules as written, but could hurt a user. The policy is `error_rate`, at most
0.01, 100 samples, run of 3, with first 1, step 1 and wait 2 unless it says otherwise.

1. **A rollout stays ready while its polls fail.** 1 to 3 are good, and a poll at 3 says ready. Polls
   at 5 and 6 each read a bad 4, and then fail at 5. `verdict()` still says ready. If the store then
   corrects 4, the next poll gives a streak of 6. Should a failed poll hold the release?
2. **A window that's still running can count.** README.md suggests start times as numbers, and a
   `now` in the same units. With first 0 and step 60, a poll at 121 takes one second of window 120 as
   a whole window, and says ready. With wait 0 that window is never read again, so polls at 1, 61 and
   121 end in ready even if all three windows finish bad. The caller has to pass `now - step`, or
   number by end times. Should the instructions say so?
3. **One `now` that's too high hides later breaches.** 1 to 3 are good, and a poll at 1000 finds no
   more. 4 to 10 then happen, and are all bad. A poll at 10 asks only about 999 and 1000, and says
   ready. If the number is in the wrong units, a plain poll needs 1.3 GB for each ten million windows,
   and a limited one succeeds, and then holds for as good as ever.
4. **A long wait makes a limited catch-up slow.** With the largest wait and limit 1, 10,000 windows
   took 50 million questions and 20,000 took 200 million (10 s, with a lookup that costs nothing). One
   plain poll asks 20,000. The limit doesn't cover windows that are asked about again.
5. **A limit that's too small holds forever.** Two good windows end for each poll, and the limit is 1.
   After 30 polls it's `hold` / `error_rate: clear, streak 30 of 3`, and the printed verdict doesn't
   say why. The hold itself is the open question in NOTES.md, and I agree with the choice there.
6. **Already settled by the ticket on rollouts, and still so.** Three good windows and then 997
   silent ones are ready. A breach that comes after its wait is missed. Infinity opens an `:at_least`
   gate.

### What's called proved
README.md said more than the claims do about how a poll calls its lookup. Those claims are about the
private function `ask` in rollout.stet, and they tie only its answers to the lookup. In scratch copies,
`stet prove` still passed when a poll:
- took a failed lookup for a window without data;
- asked again after a failure;
- also asked about a window beyond its limit, and dropped the answer;
- asked a question before it refused a limit.

The tests caught a slip of each kind, and the committed code has none of them. The prover did refuse
a poll that records another window's answer, and an `evaluate` that hides a failure or asks twice.
