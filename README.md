# Confirmed router change rollout

A simulated controller changes its routers' configurations without ever locking itself out. It
gives each router in turn a trial with a time limit, checks that it can still reach the router, and
then confirms the trial. A router that isn't confirmed in time reverts by itself. The network loses,
delays and repeats messages, nodes crash, and some of the configurations sever the link.

## Running it
`stet build` writes the program to tmp/main.

    $ tmp/main run vlan --routers 3 --crash 25 --seed 4
       0.000s  operator    starts rolling out vlan
       0.046s  router 1    starts trial 1 of vlan
       1.216s  router 1    keeps vlan, as trial 1 is confirmed
       1.286s  controller  hears that router 1 kept the change
       2.311s  router 2    starts trial 2 of vlan
       2.661s  router 2    keeps vlan, as trial 2 is confirmed
       2.788s  controller  hears that router 2 kept the change
       2.821s  router 3    crashes
       7.517s  router 3    restarts
       7.928s  router 3    starts trial 3 of vlan
       8.099s  controller  crashes
      17.928s  router 3    reverts to factory, as trial 3 wasn't confirmed
      32.636s  controller  restarts
      32.700s  controller  HOLDS the rollout: router 3 reverted

    vlan: held, because router 3 reverted
    routers 1 to 2 run vlan
    router 3 runs factory

More to try:

    tmp/main configs                      # the made-up configurations, and which ones sever the link
    tmp/main run dns gateway --messages   # two rollouts, one after the other, with every message
    tmp/main run dns --loss 60 --retries 5
    tmp/main sweep dns vlan --runs 10000 --straggle 40 --crash 50   # many seeds, with totals
    tmp/main --help

The same options and seed always give the same run. The exit code is 1 if `run` left a rollout held,
2 for a wrong command line, 3 if output was lost, and 4 if a rule was broken, which would be a bug.

## How it works
    controller                                router
      offer 7: this config, for 10s   ---->   saves "I've seen 7", and runs the config
                                      <----   started 7
      probe 7                         ---->   (both ways, on the new config)
                                      <----   reachable 7
      confirm 7                       ---->   saves the config, if 7 is still running
                                      <----   kept 7

The controller repeats each request until it's answered. Once a trial is over, its router answers
any request about it with `kept` or `reverted`. A running trial is never saved, so a router that
crashes boots on its confirmed configuration. A controller that crashes asks about the same trial
again.

The nodes' rules are in src/router.stet and src/controller.stet. src/fleet.stet joins them,
src/simulation.stet chooses what happens next, and src/audit.stet watches. NOTES.md has the rules
that must always hold, and the choices that the spec left open.

## What's proved
These hold for any number of routers, and any order of lost, late and repeated messages, timers and
crashes. They take for granted that a node's save is all or nothing and lasts, and that nobody
forges or alters a message.

- No router ever keeps a configuration that cuts its link, in either direction.
- A router is on its last confirmed configuration when it boots, and when its timer fires at or
  after the trial's deadline.
- A router's confirmed configuration changes only on a confirmation that names the running trial
  and comes before its deadline. No message extends a trial or restarts one that has ended.
- The controller moves on only when the current router reports the current trial as kept, and every
  router that it counts as done is running the change.
- A rollout that's under way is held when that router reports a revert, or when the controller's
  timer finds that its patience has run out. A held rollout sends nothing, and no report, timer or
  crash releases it.

## What's only checked or tested
- **Checked on every run,** by an audit of its events: that each timer really fires, so every
  unconfirmed trial does end by its limit or at the restart, and that every rollout ends finished or
  held. The audit checks the five rules in NOTES.md again too.
- **Tested:** that harmless changes do get through, how long the controller waits, the network's
  faults, the audit itself, the command line and all that's printed.
