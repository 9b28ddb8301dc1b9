# Reviews

## 2027-01-06, at 15d074d, after `--window` was added
**No bug found.**

### What I tried
- 30,000 varied scenarios, with up to four configurations, each fault from 0 to 100%, and half of
  them with `--rollback`. Each ran without a window, and then with one that closed at, or 1ms from,
  one of its events. A separate checker read the `--messages` timeline for the eight rules in
  NOTES.md, the times of holds, reverts and the operator's acts, the summary, the exit code and a
  one-seed `sweep`'s rows. All agreed.
- The 16 given cases and the README's sample run, which match.
- The edges of `--window`, such as 0.999ms, 1.5ms, 1000h1ms, no unit and huge numbers. The largest
  and smallest seeds, a full disk and a closed pipe.
- A million routers, with `--limit 1h --crash 100` and with a window and a rollback, and a million
  retries. Each took under 6 s. Six rollouts on a million routers took 12 s and 1.6 GB.

### For the owner to decide
The README or the notes allow each of these, but they could hurt a user.

1. **A router can be cut off long after the window has closed,** by an offer that was already on
   its way. With `run shutdown --window 1s --seed 35`, router 1 is cut off from 38 s to 48 s. With
   `--limit 1h` as well, it's cut off for an hour, starting nearly four hours after the close.
2. **A router can keep the change after the close.** With
   `run dns --routers 20 --retries 3 --window 30s --seed 27`, the rollout is held at router 9 at
   30.000s, and router 9 keeps dns at 30.032s. That happens with 38 of the first 2,999 seeds. This
   and the last are the open question in NOTES.md.
3. **A close can start a rollback that gets stuck outside the window.** With
   `run dns --routers 3 --window 2s --rollback --seed 2`, routers are changed from 12 s to 23 s, and
   the run exits with 5, with router 1 still on dns. The ticket gives a rollback no window.

You've already accepted three more, which are unchanged. A late offer can start a trial after any
hold. The summary can say "router 1 reverted" of a router that has the change. `--retries` has no
limit, and a million of them took 430 MB.
