# Reviews

## 2027-01-06, at 15d074d, after `--window` was added
**No bug found.**

### What I tried
- 30,000 varied scenarios, with up to four configurations, each fault from 0 to 100%, and half of
  them with `--rollback`. Each ran without a window, and then with one that closed at, or 1ms from,
  one of its events. A separate checker read the `--messages` timeline for the eight rules in
  NOTES.md, the times of holds, reverts and the operator's acts, the summary, the exit code and a
  one-seed `sweep`'s rows. All agreed.
- The 16 given cases and the README's sample run, which match.
- The edges of `--window`, such as 0.999ms, 1.5ms, 1000h1ms, no unit and huge numbers. The largest
  and smallest seeds, a full disk and a closed pipe.
- A million routers, with `--limit 1h --crash 100` and with a window and a rollback, and a million
  retries. Each took under 6 s. Six rollouts on a million routers took 12 s and 1.6 GB.

### For the owner to decide
The README or the notes allow each of these, but they could hurt a user.

1. **A router can be cut off long after the window has closed,** by an offer that was already on
   its way. With `run shutdown --window 1s --seed 35`, router 1 is cut off from 38 s to 48 s. With
   `--limit 1h` as well, it's cut off for an hour, starting nearly four hours after the close.
2. **A router can keep the change after the close.** With
   `run dns --routers 20 --retries 3 --window 30s --seed 27`, the rollout is held at router 9 at
   30.000s, and router 9 keeps dns at 30.032s. That happens with 38 of the first 2,999 seeds. This
   and the last are the open question in NOTES.md.
3. **A close can start a rollback that gets stuck outside the window.** With
   `run dns --routers 3 --window 2s --rollback --seed 2`, routers are changed from 12 s to 23 s, and
   the run exits with 5, with router 1 still on dns. The ticket gives a rollback no window.

You've already accepted three more, which are unchanged. A late offer can start a trial after any
hold. The summary can say "router 1 reverted" of a router that has the change. `--retries` has no
limit, and a million of them took 430 MB.

## 2027-01-06, at 3c599e6, looking where the last review didn't
**No bug found.**

### What I tried
- That every run without `--window` stays as it was. `run --messages` and `sweep` matched a build
  from before windows (bbecd5a) to the byte, in 3,000 scenarios. The 1,500 without `--rollback`
  matched a build from before rollbacks (21f4b6b) too.
- 600 sweeps of eight seeds, with up to twelve configurations, and with limits, delays and windows
  that aren't whole milliseconds. Every row was the sum of what the separate runs showed, and each
  run agreed with its `--quiet` and `--messages` forms.
- The rates of `--loss`, `--repeat` and `--crash` over 30,000 routers, which are as asked.
- Rollbacks after a close with `--straggle 40`, over 2,000 seeds each of dns and shutdown. The
  change never came back once its rollback had finished.
- About 70 command lines, with repeated and misplaced options, other ways to write times and
  numbers, and empty and non-UTF-8 arguments.
- 100,000 configurations, 1,000 rollbacks in a fleet of a million, a sweep of a million seeds, over
  300 simulated years, and 400,000 retries with `--limit 10ms --delay 1h`. Each took under 20 s.

### For the owner to decide
Both come of the late offers that the notes allow, and bear on the open question in NOTES.md.

1. **A router can be cut off more than once after a close.** README.md and NOTES.md say "for one
   limit", but that's for each trial whose offer is still on its way. With
   `run shutdown --retries 3 --window 45s --loss 60 --straggle 60 --seed 245`, router 1 is cut off
   from 62 s to 72 s, and again from 89 s to 99 s. With
   `run shutdown --limit 1s --delay 1m --retries 5 --window 10s --seed 1401`, it's three times.
2. **An abandoned change can cut a router off during its rollback, or during the next rollout.**
   With `run shutdown --window 1s --rollback --straggle 40 --seed 179`, the rollback starts at 11 s,
   and router 1 runs shutdown from 25 s to 35 s. The rollback then finishes rightly. With
   `run shutdown dns --routers 1 --window 5s --straggle 40 --seed 416`, dns starts at 15 s, and
   router 1 runs shutdown from 43 s to 53 s.
