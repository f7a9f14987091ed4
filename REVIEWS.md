# Reviews

## 2027-01-07, at b85e5fc
**No bug found.**

### What I tried
All of it was from a program that had added the package.
- 144,000 random polls of 12,000 rollouts, and lone gates, against a new model written from the
  tickets. Every question, report and verdict agreed. They had late, corrected and dropped data,
  failing lookups, every kind of limit, numbers that went back, the smallest and largest Ints, values
  at and beside the threshold, NaN, infinity, and two policies for one metric.
- Limited polls with rising numbers against one plain poll, for every way that eight windows can be
  good, missing or bad. The verdicts were the same.
- Odd metric names, a rollout inside a lookup, a copied rollout, and writing to private fields.
- A million windows with steps up to 2^43, a million breaches, and 100,000 policies. Each took under
  a second.

### For the owner to decide
Each of these follows the rules as written, but could hurt a user. The policy is `error_rate`, at most
0.01, 100 samples, run of 3, with first 1, step 1 and wait 2 unless it says otherwise.

1. **A rollout stays ready while its polls fail.** 1 to 3 are good, and a poll at 3 says ready. Polls
   at 5 and 6 each read a bad 4, and then fail at 5. `verdict()` still says ready. If the store then
   corrects 4, the next poll gives a streak of 6. Should a failed poll hold the release?
2. **A window that's still running can count.** README.md suggests start times as numbers, and a
   `now` in the same units. With first 0 and step 60, a poll at 121 takes one second of window 120 as
   a whole window, and says ready. With wait 0 that window is never read again, so polls at 1, 61 and
   121 end in ready even if all three windows finish bad. The caller has to pass `now - step`, or
   number by end times. Should the instructions say so?
3. **One `now` that's too high hides later breaches.** 1 to 3 are good, and a poll at 1000 finds no
   more. 4 to 10 then happen, and are all bad. A poll at 10 asks only about 999 and 1000, and says
   ready. If the number is in the wrong units, a plain poll needs 1.3 GB for each ten million windows,
   and a limited one succeeds, and then holds for as good as ever.
4. **A long wait makes a limited catch-up slow.** With the largest wait and limit 1, 10,000 windows
   took 50 million questions and 20,000 took 200 million (10 s, with a lookup that costs nothing). One
   plain poll asks 20,000. The limit doesn't cover windows that are asked about again.
5. **A limit that's too small holds forever.** Two good windows end for each poll, and the limit is 1.
   After 30 polls it's `hold` / `error_rate: clear, streak 30 of 3`, and the printed verdict doesn't
   say why. The hold itself is the open question in NOTES.md, and I agree with the choice there.
6. **Already settled by the ticket on rollouts, and still so.** Three good windows and then 997
   silent ones are ready. A breach that comes after its wait is missed. Infinity opens an `:at_least`
   gate.

### What's called proved
README.md said more than the claims do about how a poll calls its lookup. Those claims are about the
private function `ask` in rollout.stet, and they tie only its answers to the lookup. In scratch copies,
`stet prove` still passed when a poll:
- took a failed lookup for a window without data;
- asked again after a failure;
- also asked about a window beyond its limit, and dropped the answer;
- asked a question before it refused a limit.

The tests caught a slip of each kind, and the committed code has none of them. The prover did refuse
a poll that records another window's answer, and an `evaluate` that hides a failure or asks twice.

## 2027-01-07, a second look, at 95b1217
**No bug found.** The review above covered the rules, so this one looked at how a real program would
call the package, and ship with it.

### What I tried
- Lookups that read files, with a file that was cut short and then replaced. A slow lookup that a
  deadline stopped halfway through a poll, and eight rollouts polling at once in tasks. A failed poll
  changed nothing, and the next one gave the right verdict.
- 36,000 random limited polls, with windows near 2^53 and at both ends of Int, built as a native
  program, as JavaScript and as WebAssembly. All three printed the same reports and verdicts.
- How reports print tiny, huge and nearly equal numbers, and the wording of each refusal.
- Getting NaN or 0 into a policy by editing it in place, reaching the private modules, and changing a
  gate from a lookup through a shared port. Each was refused, or panicked as README.md says.
- Memory over a long life. 20 million polls with short streaks, or with no data, stayed under 15 MB.
  An unbroken streak keeps about 36 bytes a window.
- Speed with a rollout kept in a Map, steps chosen to collide in a hash table, a long streak that late
  breaches keep trimming, and a month of one-minute polls with a day's wait. None took over 4 s.
- `stet publish`, and `stet prove deps` and `stet release` in a program that had added the package.
  They pass, except in case 1 below.

### For the owner to decide
None of these breaks a rule as written. The policy and the rollout are as in the review above.

1. **A program that says `must not panic` can't be released if it polls.** Put that line above either
   of README.md's rollout examples, in a program that has added the package, and run `stet release`.
   It fails with "`poll` may panic … It reaches an unproved guard at …/schedule.stet:81", and says the
   same of `poll_with_limit` and `verdict`. Marking the package `trusted` doesn't help. The example
   with a lone gate passes, and so does `must only panic explicitly`. I saw no panic, and the
   package's own proof rules one out, but a reader of "the package never panics" would expect this to
   work. Should it?
2. **The wait doesn't cover a window that's partly in.** 1 and 2 are good, and 3 shows 0.0 from the
   first 100 of its 500 samples. A poll at 3 says ready. The rest then arrive, making it 0.05, and a
   second poll at 3 says hold. But a caller who copied README.md has promoted the release by then, and
   a longer wait wouldn't have stopped it. Should a run have to be final, or should README.md say to
   return none until a window is complete?
3. **A restart can turn hold into ready.** 1 to 3 are good and 4 is bad, so a poll at 4 holds. It
   still holds after the store loses 4. A new rollout's poll at 4 then gives `ready` /
   `error_rate: clear, streak 3 of 3 (awaiting 4)`. The ticket on rollouts settled that nothing is
   saved, but README.md warns of a forgotten breach only for a lone gate.
4. **Policies can't be read straight from JSON.** The compiler refuses
   `data Config is Json { policies: List<Policy> }`, because Threshold has no JSON form. A tool that
   keeps its policies in a file has to declare its own types and convert them. Nothing asks for more.
