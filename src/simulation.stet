// Runs a fleet in simulated time. This module only chooses what happens next, from a seed, and
// describes what it sees. The nodes' rules and the fleet decide what comes of it.
part simulation/crashes, simulation/deliveries, simulation/watching

import random { Rng }
import ./agenda { Action, Agenda, Planned }
import ./controller { Controller }
import ./events { Entry, Event, Message, Node }
import ./fleet { Fleet }
import ./network { happens, up_to }
import ./operator { Operator }
import ./router { Router }
import ./setup { Scenario }

pub type Simulation {
  pub readonly scenario: Scenario,
  rng: Rng,
  pub readonly fleet: Fleet,
  pub readonly operator: Operator = Operator(),
  now: Duration = 0s,
  agenda: Agenda = Agenda(),
  down: Set<Node> = Set(),
  unread: Deque<Entry> = Deque(),
}
  claim @fleet.controller.settings == @scenario.settings

  // An operator who rolls back never starts a rollout on top of an unfinished one, so the fleet's
  // claims about rollbacks apply to the whole run.
  claim if @scenario.rolls_back { @fleet.never_abandoned }

  // The operator is called once each time that the controller stops, and never interrupts it.
  claim @agenda.operator_calls() <= if @fleet.controller.is_rolling() { 0 } else { 1 }

  // Nothing on the agenda is overdue, so the clock never has to go back.
  claim every planned in @agenda.items() { planned.at >= @now }

  // Only a step takes anything off the agenda.
  claim every method except [next, step] {
    every planned in old @agenda.items() { @agenda.items().has(planned) }
  }

// Each node that's down has a restart on the agenda, and each other router that's running a trial
// has a timer there for its deadline.
pub spec fn Simulation.has_its_timers(self) -> Bool {
  every node in @down {
    any planned in @agenda.items() { planned.action == :restart(node) }
  }
    and every index, node in @fleet.routers {
      if node.trial is some(trial) and not @down.has(:router(index)) {
        @agenda.has_timer(index, trial.deadline)
      }
    }
}

// The controller has stopped, and the operator's turn isn't on the agenda.
spec fn Simulation.is_idle(self) -> Bool {
  not @fleet.controller.is_rolling() and @agenda.operator_calls() == 0
}

spec fn new_trials_end_at(deadline: Duration, before: [Router], after: [Router]) -> Bool {
  every index, node in after {
    if node.trial is some(trial) and before.get(index)?.trial != trial {
      trial.deadline == deadline
    }
  }
}

// No trial is running, and the rollout is finished or held.
spec fn is_at_rest(fleet: Fleet) -> Bool {
  not fleet.controller.is_rolling() and every node in fleet.routers { node.trial is none }
}

pub fn Simulation.new(take scenario: Scenario) -> Simulation {
  claim result.has_its_timers()

  rng = random.new(scenario.seed)
  fleet = Fleet.new(scenario.settings)
  var simulation = Simulation { scenario, rng, fleet }
  simulation.operate()
  simulation
}

// Returns the next thing that happens, or none once every timer and message is spent.
pub fn Simulation.next(edit self) -> Entry? {
  proved require @has_its_timers()
  claim @has_its_timers()

  // A run can't end with anything left undecided.
  claim if result is none { is_at_rest(@fleet) }

  // Only the operator ends a hold, and only a restart makes a node forget anything.
  claim never uses Fleet.start except [Simulation.operate]
  claim never uses Fleet.retry except [Simulation.operate]
  claim never uses Fleet.roll_back except [Simulation.operate]
  claim never uses Fleet.restart_controller except [Simulation.restart]
  claim never uses Fleet.restart_router except [Simulation.restart]

  while @unread.is_empty() {
    if not @step() { return none }
  }

  @unread.pop_front()
}

// Returns false if there's nothing left to do.
fn Simulation.step(edit self) -> Bool {
  proved require @has_its_timers()
  claim @has_its_timers()
  claim if not result { is_at_rest(@fleet) }

  claim @now >= old @now

  // The clock never passes the deadline of a trial that's running on a router that's up.
  claim every index, node in old @fleet.routers {
    if node.trial is some(trial) and not (old @down).has(:router(index)) { @now <= trial.deadline }
  }

  // That deadline is one limit after the router begins the trial.
  claim new_trials_end_at(@now + @scenario.settings.limit, old @fleet.routers, @fleet.routers)

  // A node that's down hears nothing and does nothing, and the operator can't use it. It comes back
  // with only what it had saved.
  spec was = old @fleet
  claim if old @down.has(:controller) {
    @fleet.requests == was.requests
      and @fleet.controller
        == if @down.has(:controller) {
          was.controller
        } else {
          Controller.boot(was.controller.settings, was.controller.saved, @now)
        }
  }

  claim every index, node in was.routers {
    if (old @down).has(:router(index)) {
      @fleet.routers.get(index)
        == if @down.has(:router(index)) { node } else { Router.boot(node.saved) }
    }
  }

  // Once a rollout's window has closed, nothing more is sent for it and it isn't retried.
  spec rollout = was.controller.saved
  claim if rollout.closes_at is some(close) and @now >= close {
    @fleet.requests == was.requests and Fleet.retry never called
  }

  // If the rollout is under way and the controller is up, the clock doesn't run past the close, and
  // the hold is the first thing to happen once that has come.
  claim if rollout.closes_at is some(close)
      and was.controller.is_rolling()
      and not old @down.has(:controller) {
    @now <= max(close, old @now)
      and if @now >= close {
        @fleet.controller.saved
            == controller.Saved { ..rollout, status: :held(:window_closed), may_have_change: true }
          and @fleet.routers == was.routers
      }
  }

  // The controller's timer isn't on the agenda, and wins a tie with anything that is. So a report
  // that arrives just as the window closes, or as patience runs out, is too late.
  wake_at = if @down.has(:controller) { none } else { @fleet.controller.wake_at() }
  if wake_at is some(at) and not @agenda.has_anything_before(at) {
    @now = max(@now, at)  // A window may have closed while the controller was down.
    @wake_controller()
    return true
  }

  planned = @agenda.take_first() else return false
  @now = planned.at
  match planned.action {
    :deliver_request(message) => @deliver_request(message)
    :deliver_report(message) => @deliver_report(message)
    :router_timer(index) => @wake_router(index)
    :operator => @operate()
    :crash(node) => @crash(node)
    :restart(node) => @restart(node)
  }

  true
}

fn Simulation.plan(edit self, delay: Duration, action: Action) {
  proved require delay >= 0s and if action == :operator { @is_idle() }
  claim @agenda.items().has(Planned { at: @now + delay, order: old @agenda.next_order, action })

  @agenda.add(@now + delay, action)
}

fn Simulation.wake_controller(edit self) {
  claim @fleet.routers == old @fleet.routers
  claim if (old self).has_its_timers() { @has_its_timers() }

  before = @fleet.controller.saved
  if @fleet.tick_controller(@now) is some(message) {
    @send(:request(@fleet.requests[message]), :deliver_request(message))
  }

  @watch_controller(before)
}

fn Simulation.wake_router(edit self, index: Size) {
  if @down.has(:router(index)) { return }
  before = @fleet.routers[index]
  @fleet.tick_router(index, @now)
  @watch_router(index, before)
}

// Gives the operator their turn, once the controller is up, and carries out their decision.
fn Simulation.operate(edit self) {
  proved require @is_idle()
  claim @fleet.routers == old @fleet.routers and @fleet.requests == old @fleet.requests
  claim if @down.has(:controller) { @fleet.controller == old @fleet.controller }
  claim if (old self).has_its_timers() { @has_its_timers() }

  // A rollout's window opens at the moment when it's started.
  claim if @operator.rollouts_started != old @operator.rollouts_started
      and @scenario.settings.window is some(window) {
    @fleet.controller.saved.closes_at == @now + window
  }

  if @down.has(:controller) { return @plan(@scenario.settings.limit, :operator) }

  stopped = @fleet.controller.saved
  match @operator.take_turn(@scenario, stopped, @now) {
    :start(config) => {
      @note(:rollout_started(config))
      @fleet.start(config, @now)
    }
    :retry => {
      @note(:retried(stopped.router))
      @fleet.retry(@now)
    }
    :roll_back => {
      @note(:rollback_started(stopped.config, stopped.earlier))
      @fleet.roll_back(@now)
      if not @fleet.controller.is_rolling() { return @call_operator() }  // No router needed it.
    }
    :stop => return
  }

  @plan_crashes()
}
