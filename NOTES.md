# Notes

## Open questions
- **Does a late "kept" release a hold?** The spec doesn't say. Here it doesn't: the operator may
  already be acting on the hold, so only the operator ends it.
- **May a newer trial replace one that's still running?** Here it may not, since the older one would
  then end without the router going back. The router ignores the offer until its trial is over.

## What must always hold
1. **I can't lock myself out.** No router ever keeps a configuration that cuts its link to the
   controller, in either direction.
2. **An unconfirmed trial undoes itself.** By its time limit, or as soon as it restarts after a
   crash, the router is back on its last confirmed configuration, with no help from anyone.
3. **A confirmation counts only for the trial that it names,** and only while that trial is running.
   No late or repeated message revives a trial, extends one or approves another.
4. **The rollout moves on only when the router itself says that it kept the change,** so every
   router that the controller counts as done really has the change.
5. **If the router reverted, or nobody knows, the rollout is held,** and stays held until I act,
   even if the controller crashes.
