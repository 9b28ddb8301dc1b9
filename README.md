# Confirmed router change rollout

Changing a distant router's settings can cut the very link that you'd need to undo the mistake. This
program simulates a controller and routers that guard against that, so you can watch how they cope
when the network loses, delays and repeats messages, and when they crash.

The controller gives each router in turn a **trial** of the new configuration, with a time
**limit**. It checks that it can still reach the router, and then confirms the trial. A router whose
trial isn't confirmed in time **reverts** to its last confirmed configuration by itself. Taking one
configuration through all of the routers in this way is a **rollout**.

## Running it
`stet build` writes the program to tmp/main. This command rolls out vlan, a made-up configuration
that cuts off every third router:

    $ tmp/main run vlan --routers 3 --crash 25 --seed 4
       0.000s  operator    starts rolling out vlan
       0.046s  router 1    starts trial 1 of vlan
       1.216s  router 1    keeps vlan, as trial 1 is confirmed
       1.286s  controller  hears that router 1 kept the change
       2.311s  router 2    starts trial 2 of vlan
       2.661s  router 2    keeps vlan, as trial 2 is confirmed
       2.788s  controller  hears that router 2 kept the change
       2.821s  router 3    crashes
       7.517s  router 3    restarts
       7.928s  router 3    starts trial 3 of vlan
       8.099s  controller  crashes
      17.928s  router 3    reverts to factory, as trial 3 wasn't confirmed
      32.636s  controller  restarts
      32.700s  controller  HOLDS the rollout: router 3 reverted

    vlan: held, because router 3 reverted
    routers 1 to 2 run vlan
    router 3 runs factory

The rollout ends up **held**, which means that the controller has stopped at a router and sends
nothing until it's told what to do. It holds a rollout when a router reverts, and also when it hears
no outcome in time. In that case the outcome is **unknown**, and the router may have either
configuration. The last lines show what the routers really run, which the controller may not know.

The **operator** is the simulated person who tells the controller what to do. They start a rollout
for each configuration on the command line, one after another, and always at router 1. After a hold
they give the same router a new trial, up to `--retries` times. Then they give up and go on to the
next configuration, which can leave the fleet half changed, as it is above.

The same options and seed always give the same run. Here are some more commands to try:

    tmp/main configs                      # the made-up configurations, and which ones sever the link
    tmp/main run dns gateway --messages   # two rollouts, one after the other, with every message
    tmp/main run dns --loss 60 --retries 5
    tmp/main run dns vlan ntp --retries 3 --rollback   # take a change off again if it gets stuck
    tmp/main run dns --routers 200 --retries 3 --window 10m   # stop when the window closes
    tmp/main sweep dns vlan --runs 10000 --straggle 40 --crash 50   # many seeds, with totals
    tmp/main --help

### Rolling back
With `--rollback`, an operator who gives up on a rollout has its change taken off again before they
go on. Each router that may have the change gets a trial of the **earlier configuration**, which is
that of the last rollout that finished, or else factory. The rollback goes down to router 1, one
router at a time, and is held and retried as a rollout is. If it's held with no retries left, the
operator stops, and starts no later configuration.

### Planning a maintenance window
With `--window TIME`, from 1ms to 1000h, each rollout has that long from its start. If it's under
way when its window closes, the controller holds it, even in mid-trial. The operator retries no
rollout after its close. A rollback has no window.

**A close stops only the controller,** and so does any other hold. A message that's already on its
way can still start a trial, or confirm one so that the router keeps the change.
- Each trial whose offer is still on its way can cut its router off for one limit. So that can
  happen more than once, even during the rollback or the next rollout.
- A message takes at most `--delay` plus six limits, so such a trial can start nearly that long
  after the close.

### Exit codes
The first row that fits gives the code.

| Code | Meaning |
|-|-|
| 2 | The command line was wrong. |
| 3 | Output was lost. |
| 4 | A rule was broken, which would be a bug. |
| 5 | `run` left a rollback held. |
| 1 | `run` left a rollout held, or rolled one back. |
| 0 | None of those happened. |

If the reader of `run`'s output stops early, as `head` does, the code is the usual 141. A run that's
too large for memory exits with 102, or is killed by the system.

## How it works
    controller                                router
      offer 7: this config, for 10s   ---->   saves "I've seen 7", and runs the config
                                      <----   started 7
      probe 7                         ---->   (both ways, on the new config)
                                      <----   reachable 7
      confirm 7                       ---->   saves the config, if 7 is still running
                                      <----   kept 7

The controller repeats each request until it's answered. Once a trial is over, its router answers
any request about it with `kept` or `reverted`. A running trial is never saved, so a router that
crashes boots on its confirmed configuration. A controller that crashes asks about the same trial
again.

A rollback is made of the same messages, so the routers can't tell it from a rollout. It includes
the held router if any of the rollout's trials there had an unknown outcome or was stopped by the
close. A later "reverted" doesn't clear that router, since it may have kept the change unheard and
then reverted to it.

The rules are in src/router.stet and src/controller.stet, and src/fleet.stet joins them.
src/simulation.stet chooses what happens next, src/operator.stet makes the operator's decisions, and
src/audit.stet watches. src/runs.tests has the checks that every run should pass. NOTES.md has the
rules that must always hold, and the choices that the spec left open.

## What's proved
In short, no router keeps a configuration that cuts its link, an unconfirmed trial undoes itself,
the controller moves on only when the router says that it kept the change, a finished rollback has
restored every router, and the controller sends nothing for a rollout after its close. The rest of
this section says exactly what that covers. Nothing is proved about panics, or about running out of
memory.

The proofs about trials, rollouts, rollbacks and windows hold for any number of routers, and any
order of lost, late and repeated messages, timers and crashes. They take for granted that a save is
all or nothing and lasts, that the controller's clock runs on through a crash, and that nobody
forges or alters a message.

### A trial can't lock you out
- No router ever keeps a configuration that cuts its link, in either direction. The table of which
  ones do that is only tested.
- A trial's deadline is one limit after its router begins it. The router is on its last confirmed
  configuration when it boots, and when its timer fires at or after that deadline.
- A router keeps a trial exactly when it hears a confirmation that names that trial, while it's
  running and before its deadline. Nothing else changes its confirmed configuration.
- No message extends a trial or restarts one that has ended, and none but its own confirmation ends
  one early.
- A router answers only about its newest trial, and truthfully.

### A rollout goes on only when it's sure
- A rollout that's under way moves on exactly when the current router reports the current trial as
  kept. Every router that it has passed is running the change.
- It's held if that router reports a revert. It's also held if the controller's timer finds no
  outcome after three limits, counted from the trial's first offer or the controller's last restart.
- Only the operator ends a hold, and until then the controller sends nothing.

### A finished rollback has taken the change off
- A rollback offers the earlier configuration, goes down the routers, and moves on and is held as a
  rollout is.
- It begins at the held router if one of the rollout's trials there was held as unknown or as the
  window closed. Otherwise it begins at the router before.
- Each router that it has passed is back on the earlier configuration, with no trial. Once it has
  finished, that's true of every router until the next rollout starts.
- The change can't come back after that, even as a trial, unless it's rolled out again or is the
  same as the earlier configuration.

Those last two need every earlier rollout to have been finished or rolled back. That's proved of
every run with `--rollback`.

### The controller keeps to its window
- A window closes its length after the rollout starts, and no retry, report or crash moves that. The
  close doesn't apply to a rollback.
- From then on the controller sends nothing for that rollout. Its timer holds the rollout if it's
  under way, and leaves a held or finished one as it is.

### The simulation plays fair
These hold for every scenario and seed.

- The clock never goes back, and never passes a trial's deadline while the trial is running and its
  router is up.
- A rollout that's under way when its window closes is held at that moment, before anything else
  that's due then. If the controller is down, it's held as soon as that restarts.
- The operator never interrupts a rollout or rollback that's under way, and doesn't retry a rollout
  after its close.
- No message, timer or operator acts on a router or a controller that's down. It comes back with
  only what it had saved.
- A run can't end with a trial still running, or with a rollout or rollback that's under way. That
  every run does end is only tested.

### The exit code can be trusted
These are about the code that main returns, which a closed pipe overrides.

- Every event of every simulation is shown to the audit, which is described below. If the audit
  finds that a rule was broken, the exit code is 4, or 3 if output was lost too.
- Unless a rule was broken or output was lost, `run` exits with 5, 1 or 0 as the table above says,
  going by the rollouts and rollbacks in its summary. That the summary lists them all rightly is
  only tested.

## What's only checked or tested
On every run, an **audit** checks rules 1 to 7 in NOTES.md again, from the events alone. It checks
that an unknown outcome ends in a hold, but not how soon.

These are only tested, on generated runs and on runs with heavy faults:
- The simulation fires the controller's timer on time, and restarts a crashed node in time.
- The operator acts on time, and retries as often as they should.
- `--rollback` and `--window` change nothing until they have to, which is rule 8 in NOTES.md.

These are only tested, mostly on examples:
- The audit notices each kind of breach, and the events tell what the nodes really did.
- Harmless changes and rollbacks do get through.
- Each of the network's faults and each kind of crash really happens.
- The command line is read rightly, and the right words and numbers are printed.

`stet prove` checks the proofs, and `stet test --scripts` runs the tests.
