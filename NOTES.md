# Notes

## What must always hold
1. **I can't lock myself out.** No router ever keeps a configuration that cuts its link to the
   controller, in either direction.
2. **An unconfirmed trial undoes itself.** By its time limit, or as soon as it restarts after a
   crash, the router is back on its last confirmed configuration, with no help from anyone.
3. **A confirmation counts only for the trial that it names,** and only while that trial is running.
   No late or repeated message revives a trial, extends one or approves another.
4. **The rollout moves on only when the router itself says that it kept the change,** so every
   router that the controller counts as done really has the change.
5. **If the router reverted, or nobody knows, the rollout is held,** and stays held until I act,
   even if the controller crashes or a late "kept" arrives.
6. **A finished rollback has taken the change off for good.** Once the controller says that it has
   finished, every router runs the earlier configuration, and no late or repeated message or crash
   brings the abandoned change back, even as a trial.
7. **Once a rollout's window has closed, the controller sends nothing more for that rollout,** even
   after a crash.
8. **A window or a rollback changes nothing until it has to.** Seed for seed, a run is the same as
   without `--window` until a close stops a rollout or prevents a retry, and the same as without
   `--rollback` until the operator gives up on a rollout.

Rules 1 to 5 hold for a rollback as they do for a rollout.

## Other rules
### Trials
- A newer trial waits for one that's still running: the router ignores the offer until that's over.
- The controller repeats a request every tenth of the limit.
- A deadline comes before anything else at that very moment. A confirmation that arrives at the
  trial's deadline is too late, and so is a report that arrives as the outcome is called unknown.
- A window's close comes first of all. A last "kept" that arrives then is too late, a retry that's
  due then isn't made, and the reason is the window even if the outcome would have been called
  unknown then.
- A rollback gives each of its routers a trial with a new number, even if the abandoned
  configuration is the same as the earlier one. With no router to restore, it finishes at once.

### The operator
- The operator acts one limit after a rollout or a rollback stops, or later if the controller is
  down.
- `--retries` counts afresh for each router of a rollout, and again for each router of its rollback,
  including the first.

### The simulated world
- Each router has its own link to the controller, so cutting one off doesn't cut off another.
- The nodes' saved state lives in the simulation, and the program writes no files. They share the
  simulated clock, but no rule compares one node's time with another's.
- `--crash` is drawn twice as the controller first offers a trial: for that router, and for the
  controller. The crash comes within one limit or three times `--delay`, whichever is longer, and
  the trial may be over by then. So even with `--crash 100`, many trials aren't interrupted.
- A node that crashes is down for up to six limits, and a router runs nothing meanwhile.

### What's printed
- The summary gives the reason for a rollout's last hold, and also for its rollback's if that was
  left held. The configurations that come after such a rollback are "not started".
- A close adds no line for a rollout that's already held or finished.
- With `--rollback`, `sweep` also counts the rollbacks that finished and those left held. A
  rollback's holds, trials, crashes and messages count in the other rows, but it isn't one of the
  "rollouts finished".
- With `--window`, `sweep` also counts the "holds as a window closed", which count in no other row.

### Sizes
- `--limit` is from 10ms to 1h, `--delay` from 1ms to 1h, and `--routers` at most a million. A run
  keeps all of its messages in memory, which for a million routers is about 320 MB with the default
  faults, up to twice that if they're rolled back, and gigabytes with heavy faults.
- `--retries` has no limit. A configuration that cuts the link uses every retry, at 0.4 to 1 GB for
  each million, so a huge number runs out of memory.
