# Notes

## Open questions
- Is it enough that the controller stops at a window's close? An offer or a confirmation that's
  already on its way can still start or keep a trial afterwards, since the routers know nothing of
  the window. The ticket only stops the sending, so that's allowed for now.

## What must always hold
1. **I can't lock myself out.** No router ever keeps a configuration that cuts its link to the
   controller, in either direction.
2. **An unconfirmed trial undoes itself.** By its time limit, or as soon as it restarts after a
   crash, the router is back on its last confirmed configuration, with no help from anyone.
3. **A confirmation counts only for the trial that it names,** and only while that trial is running.
   No late or repeated message revives a trial, extends one or approves another.
4. **The rollout moves on only when the router itself says that it kept the change,** so every
   router that the controller counts as done really has the change.
5. **If the router reverted, or nobody knows, the rollout is held,** and stays held until I act,
   even if the controller crashes.
6. **A finished rollback has taken the change off for good.** Once the controller says that it has
   finished, every router runs the earlier configuration, and no late or repeated message or crash
   brings the abandoned change back, even as a trial.
7. **Once a rollout's window has closed, the controller sends nothing more for that rollout,** even
   after a crash.
8. **A window changes nothing until it has to.** Until its close stops a rollout or prevents a
   retry, a run is the same as without `--window`, seed for seed.

Rules 1 to 5 hold for a rollback as they do for a rollout. Every run is checked against 1 to 7.

## Other rules
- An offer that arrives after the hold still starts its trial, since the router can't tell that it's
  late. So a router can be cut off for one limit while the rollout is held, and then it reverts.
- A newer trial waits for one that's still running: the router ignores the offer until that's over.
- A late "kept" doesn't release a hold. Only the operator does.
- `--retries` has no limit. A configuration that cuts the link uses every retry, at 0.4 to 1 GB for
  each million, so a huge number runs out of memory.
- A confirmation that arrives exactly at the deadline is too late.
- A router that crashes in a trial reverts as it boots, even if the trial had time left. Until then
  it runs nothing.
- The controller repeats a request every tenth of the limit. It calls the outcome unknown three
  limits after it first offered the trial, or after its own latest restart. A report that arrives at
  that very moment is too late.
- After an unknown outcome or a hold as a window closed, the router may have either configuration,
  and a confirmation that's already on its way may still keep the trial. The summary's last lines
  show what the routers really run, which the controller may not know.
- The simulated operator acts one limit after a rollout stops, or later if the controller is down. A
  retry is a new trial on the same router, and `--retries` counts afresh for each router.
- With no retries left and no `--rollback`, the operator abandons a held rollout and starts the next
  configuration on the command line, at the first router. Routers that kept the change still have it.
- Each router has its own link to the controller, so cutting one off doesn't cut off another.
- The nodes' saved state lives in the simulation, and the program writes no files. They share the
  simulated clock, but no rule compares one node's time with another's.
- `--crash` is drawn twice as the controller first offers a trial: for that router, and for the
  controller. The crash comes within one limit or three times `--delay`, whichever is longer, and
  the trial may be over by then. So even with `--crash 100`, many trials aren't interrupted.
- A node that crashes is down for up to six limits.
- `--limit` is from 10ms to 1h, `--delay` from 1ms to 1h, and `--routers` at most a million. A run
  keeps all of its messages in memory, which for a million routers is about 320 MB with the default
  faults, up to twice that if they're rolled back, and gigabytes with heavy faults.

With `--rollback`:
- A run is the same as without it until the operator would abandon a held rollout. They then start a
  rollback to the earlier configuration: that of the last rollout that finished, or else factory.
- It goes down to router 1, one router at a time. It begins at the held router if any of this
  rollout's trials there was held as unknown or as the window closed, whatever was heard or tried
  afterwards. Otherwise it begins at the router before, and if there's none it finishes at once. No
  other router gets a trial.
- Each router gets an ordinary trial with a new number, and the usual timers and faults, even if the
  abandoned configuration is the same as the earlier one. `--retries` counts afresh for each router
  of the rollback, including the first. A controller that crashes carries on where it was.
- After a rollback finishes, the operator starts the next configuration after the usual wait. If one
  is held with no retries left, they stop for good, and later configurations are "not started".
- The summary gives the reason for the rollout's last hold, and also for the rollback's if that was
  left held.
- `run` exits with 5 if a rollback was left held, or else with 1 if any rollout was rolled back.
  Codes 2, 3 and 4 come first.
- `sweep` also counts the rollbacks that finished and those left held. A rollback's holds, trials,
  crashes and messages count in the other rows, but it isn't one of the "rollouts finished".

With `--window`, which is from 1ms to 1000h:
- Each rollout's window opens when the operator starts it, and closes that long afterwards. Retries
  and crashes don't move it: the controller saves the time, and its clock runs on while it's down.
- A rollout that's under way is held at the close, at the current router, even in mid-trial. A
  controller that's down holds it as soon as it restarts.
- The close comes before anything else at that very moment. So a last "kept" that arrives then is
  too late, a retry that's due then isn't made, and the reason is the window even if the outcome
  would have been called unknown then.
- A rollout that's already held or finished gets no new line, and a held one keeps its reason.
- After the close no retries are left. The operator still acts one limit after the hold, and then
  abandons the rollout or rolls it back.
- A rollback has no window, and is retried as usual.
- `sweep` also counts the "holds as a window closed", which count in no other row.
