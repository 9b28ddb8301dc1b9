# Notes

## Open questions
- **May an offer that arrives after the hold still start its trial?** Here it does, since the router
  can't tell that it's late. So a router can be cut off for one limit while the rollout is held, or
  after the operator has gone on, and then it reverts. To see it, try
  `run shutdown --straggle 100 --loss 80 --seed 10`. Refusing such an offer would take clocks that
  agree, or another round trip before each trial.
- **Should `--retries` have a limit?** Here it has none, and a configuration that cuts the link uses
  every retry, at 0.4 to 1 GB for each million. So a huge number, meant as "keep trying", runs out
  of memory. The alternatives are a limit, or forgetting the messages that have been delivered.
- **Does a late "kept" release a hold?** The spec doesn't say. Here it doesn't: the operator may
  already be acting on the hold, so only the operator ends it.
- **May a newer trial replace one that's still running?** Here it may not, since the older one would
  then end without the router going back. The router ignores the offer until its trial is over.

## What must always hold
1. **I can't lock myself out.** No router ever keeps a configuration that cuts its link to the
   controller, in either direction.
2. **An unconfirmed trial undoes itself.** By its time limit, or as soon as it restarts after a
   crash, the router is back on its last confirmed configuration, with no help from anyone.
3. **A confirmation counts only for the trial that it names,** and only while that trial is running.
   No late or repeated message revives a trial, extends one or approves another.
4. **The rollout moves on only when the router itself says that it kept the change,** so every
   router that the controller counts as done really has the change.
5. **If the router reverted, or nobody knows, the rollout is held,** and stays held until I act,
   even if the controller crashes.

## Other rules
- A confirmation that arrives exactly at the deadline is too late.
- A router that crashes in a trial reverts as it boots, even if the trial had time left. Until then
  it runs nothing.
- The controller repeats a request every tenth of the limit. It calls the outcome unknown three
  limits after it first offered the trial, or after its own latest restart. A report that arrives at
  that very moment is too late.
- After an unknown outcome, the router may have either configuration, and a confirmation that's
  already on its way may still keep the trial. The summary's last lines show what the routers really
  run, which the controller may not know.
- The simulated operator acts one limit after a rollout stops, or later if the controller is down. A
  retry is a new trial on the same router, and `--retries` counts afresh for each router.
- With no retries left, the operator abandons a held rollout and starts the next configuration on
  the command line, at the first router. Routers that kept the abandoned change aren't rolled back.
- Each router has its own link to the controller, so cutting one off doesn't cut off another.
- The nodes' saved state lives in the simulation, and the program writes no files. They share the
  simulated clock, but no rule compares one node's time with another's.
- `--crash` is drawn twice as the controller first offers a trial: for that router, and for the
  controller. The crash comes within one limit or three times `--delay`, whichever is longer, and
  the trial may be over by then. So even with `--crash 100`, many trials aren't interrupted.
- A node that crashes is down for up to six limits.
- `--limit` is from 10ms to 1h, `--delay` from 1ms to 1h, and `--routers` at most a million. A run
  keeps all of its messages in memory, which for a million routers is about 320 MB with the default
  faults, and gigabytes with heavy ones.
