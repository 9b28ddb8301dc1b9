# Confirmed router change rollout

A simulated controller changes its routers' configurations without ever locking itself out. It
gives each router in turn a trial with a time limit, checks that it can still reach the router, and
then confirms the trial. A router that isn't confirmed in time reverts by itself. The network loses,
delays and repeats messages, nodes crash, and some of the configurations sever the link.

## Running it
`stet build` writes the program to tmp/main.

    $ tmp/main run vlan --routers 3 --crash 25 --seed 4
       0.000s  operator    starts rolling out vlan
       0.046s  router 1    starts trial 1 of vlan
       1.216s  router 1    keeps vlan, as trial 1 is confirmed
       1.286s  controller  hears that router 1 kept the change
       2.311s  router 2    starts trial 2 of vlan
       2.661s  router 2    keeps vlan, as trial 2 is confirmed
       2.788s  controller  hears that router 2 kept the change
       2.821s  router 3    crashes
       7.517s  router 3    restarts
       7.928s  router 3    starts trial 3 of vlan
       8.099s  controller  crashes
      17.928s  router 3    reverts to factory, as trial 3 wasn't confirmed
      32.636s  controller  restarts
      32.700s  controller  HOLDS the rollout: router 3 reverted

    vlan: held, because router 3 reverted
    routers 1 to 2 run vlan
    router 3 runs factory

More to try:

    tmp/main configs                      # the made-up configurations, and which ones sever the link
    tmp/main run dns gateway --messages   # two rollouts, one after the other, with every message
    tmp/main run dns --loss 60 --retries 5
    tmp/main run dns vlan ntp --retries 3 --rollback   # take a change off again if it gets stuck
    tmp/main run dns --routers 200 --retries 3 --window 10m   # stop when the window closes
    tmp/main sweep dns vlan --runs 10000 --straggle 40 --crash 50   # many seeds, with totals
    tmp/main --help

When a rollout is held and no retries are left, the operator abandons it, which can leave the fleet
half changed. With `--rollback`, for `run` or `sweep`, they take the change off again: each router
that may have it gets an ordinary trial of the last configuration that finished, down to router 1.
If that's held too, with no retries left, they stop and start no later configuration.

With `--window TIME`, from 1ms to 1000h, each rollout has that long from its start. If it's under
way when its window closes, the controller holds it at once, or as soon as it restarts if it's down,
and the operator retries it no more. A message that's already on its way can still start or confirm
a trial afterwards. A rollback has no window.

The same options and seed always give the same run. The exit code is 2 for a wrong command line, 3
if output was lost, and 4 if a rule was broken, which would be a bug. Otherwise it's 5 if `run` left
a rollback held, or else 1 if it left a rollout held or rolled one back.
If the reader of `run`'s output stops early, as `head` does, the code is the usual 141. A run that's
too large for memory exits with 102, or is killed by the system.

## How it works
    controller                                router
      offer 7: this config, for 10s   ---->   saves "I've seen 7", and runs the config
                                      <----   started 7
      probe 7                         ---->   (both ways, on the new config)
                                      <----   reachable 7
      confirm 7                       ---->   saves the config, if 7 is still running
                                      <----   kept 7

The controller repeats each request until it's answered. Once a trial is over, its router answers
any request about it with `kept` or `reverted`. A running trial is never saved, so a router that
crashes boots on its confirmed configuration. A controller that crashes asks about the same trial
again.

A rollback is made of the same messages, so the routers can't tell it from a rollout. It includes
the held router if an outcome there was ever unknown in this rollout, as it is when the window closes
on a trial. A later "reverted" doesn't clear that router, since it may have kept the change unheard
and then reverted to it.

The nodes' rules are in src/router.stet and src/controller.stet. src/fleet.stet joins them,
src/simulation.stet chooses what happens next, and src/audit.stet watches. NOTES.md has the rules
that must always hold, and the choices that the spec left open.

## What's proved
**The nodes' rules.** These hold for any number of routers, and any order of lost, late and repeated
messages, timers and crashes. They take for granted that a node's save is all or nothing and lasts,
that the controller's clock runs on through a crash, and that nobody forges or alters a message.

Trials:
- No router ever keeps a configuration that cuts its link, in either direction. Which ones do that
  is a table, which is only tested.
- A trial's deadline is one limit after its router begins it. The router is on its last confirmed
  configuration when it boots, and when its timer fires at or after that deadline.
- A router keeps a trial exactly when it hears a confirmation that names that trial, while it's
  running and before its deadline. Nothing else changes its confirmed configuration.
- No message extends a trial or restarts one that has ended, and none but its own confirmation ends
  one early. A router answers only about its newest trial, and truthfully.

Rollouts:
- A rollout that's under way moves on exactly when the current router reports the current trial as
  kept. Every router that the controller counts as done is running the change.
- It's held if that router reports a revert. It's also held if the controller's timer finds no
  outcome after three limits, counted from the trial's first offer or the controller's last restart.
- Only the operator ends a hold, and until then the controller sends nothing.
- A window closes its length after the rollout starts, and no retry, report or crash moves that.
  From then on the controller sends nothing for that rollout. Its timer holds the rollout if it's
  under way, and leaves a held or finished one as it is.

**A hold or a close stops only the controller.** What it sent earlier can still arrive, and start or
confirm a trial. So a router can be cut off for one limit, or keep the change, after the window has
closed.

Rollbacks:
- A rollback offers the earlier configuration, which is that of the last rollout that finished. It
  goes down the routers, moves on and is held as a rollout is, and has no window.
- It begins at the held router if one of the rollout's trials there was held as unknown or as the
  window closed. Otherwise it begins at the router before.
- Each router that it has passed is back on the earlier configuration, with no trial. Once it has
  finished, that's true of every router until the next rollout starts.
- The change can't come back after that, even as a trial, unless it's rolled out again or is the
  same as the earlier configuration.

Those last two need every earlier rollout to have been finished or rolled back. That's proved of
every run with `--rollback`.

**The simulation.** These hold for every scenario and seed.

- The clock never goes back, and never passes a trial's deadline while the trial is running and its
  router is up.
- A rollout that's under way when its window closes is held at that moment, before anything else
  that's due then. If the controller is down, it's held as soon as that restarts. The operator
  doesn't retry a rollout after its close.
- No message, timer or operator acts on a node that's down. It comes back with only what it had
  saved.
- A run can't end with a trial still running, or with a rollout or rollback that's under way. That
  every run does end is only tested.
- The operator never interrupts a rollout or rollback that's under way.

**The command.** These are about the code that main returns, which a closed pipe overrides.

- Every event that the simulation gives out is shown to the audit, and no command runs a simulation
  without it. If the audit finds a breach, the exit code is 4, or 3 if output was lost too.
- Unless a rule was broken or output was lost, `run` exits with 5 if a rollback in its summary was
  left held, or else with 1 if any rollout there was left held or rolled back, or else with 0. That
  the summary lists every rollout and rollback rightly is only tested.

Nothing is proved about panics, or about running out of memory.

## What's only checked or tested
- **Checked on every run:** the audit checks rules 1 to 7 in NOTES.md again, from the events, for
  rollouts and rollbacks. It checks that an unknown outcome ends in a hold, but not how soon.
- **Tested:** that the audit's checks notice each kind of breach, and that the events tell what the
  nodes really did.
- **Tested, on generated and stormy runs:** that the simulation fires the controller's timer on
  time, when the operator acts and how often they retry, how long a node is down, that
  `--rollback` changes nothing before the first rollback, and that `--window` changes nothing until
  a close stops a rollout or prevents a retry.
- **Tested:** that harmless changes and rollbacks do get through, that each of the network's faults
  and each kind of crash really happens, the command line and what's printed.
