// The controller, the routers and every message that has been sent between them.
//
// Each method is one thing that can happen. A message is never removed, so the caller may deliver
// it late, many times or never. It may also fire any timer and crash any node at any point. So the
// claims on Fleet hold for every run, whatever the network and the clocks do.
import ./configs { Config, link }
import ./controller { Controller, Settings }
import ./messages { Report, Request }
import ./router { Router }

pub type Fleet {
  pub readonly controller: Controller,
  pub readonly routers: List<Router>,
  pub readonly requests: List<Request>,
  pub readonly reports: List<Report>,

  // Whether each rollout so far was finished or rolled back before the next one started.
  pub readonly never_abandoned: ProofOnly<Bool> = proof_only(true),
}
  claim @routers.size == @controller.settings.routers

  // No router ever keeps a configuration that cuts its link.
  claim every index, node in @routers { link(node.saved.confirmed, index) == :open }

  // Every router before the current one has the change, and is running it. Once a rollout has
  // finished, that goes for them all.
  claim every index, node in @routers {
    if index < @controller.saved.router or @controller.saved.is_rolled_out() {
      node.saved.confirmed == @controller.saved.config and node.trial is none
    }
  }

  // Once a rollback has finished, every router has the earlier configuration, and none has a trial.
  // Until then, the same goes for each router that it has passed, or that the rollout never
  // reached.
  claim every index, node in @routers {
    if @never_abandoned and counts_as_unchanged(index, @controller.saved) {
      node.saved.confirmed == @controller.saved.earlier and node.trial is none
    }
  }

  // Nor does the change come back during a later rollout, even as a trial. A router only ever has
  // the latest rollout's configuration, or that of the last one to finish before it.
  claim every node in @routers {
    if @never_abandoned {
      is_in_use(node.saved.confirmed, @controller.saved)
        and is_in_use(node.running(), @controller.saved)
    }
  }

  // Only the operator ends a finished rollback, or changes which configurations those are.
  claim every method except [start] {
    @controller.saved.config == old @controller.saved.config
      and @controller.saved.earlier == old @controller.saved.earlier
      and @never_abandoned == old @never_abandoned
      and if (old @controller.saved).is_rolled_back() { @controller.saved == old @controller.saved }
  }

  // A held rollout stays as it is, and sends nothing, until the operator acts.
  claim every method except [start, retry, roll_back] {
    if old @controller.saved.status is :held(_) {
      @controller.saved == old @controller.saved and @requests == old @requests
    }
  }

  // Only a report moves a rollout on, and only a request changes what a router has saved.
  claim every method except [start, roll_back, deliver_report] {
    @controller.saved.router == old @controller.saved.router
      and (@controller.saved.status == :finished) == (old @controller.saved.status == :finished)
  }
  claim every method except [deliver_request] {
    every index, node in @routers { node.saved == (old @routers)[index].saved }
  }

  // Only a restart changes when the controller gives up on a trial.
  claim every method except [restart_controller] {
    if @controller.saved.trial == old @controller.saved.trial {
      @controller.give_up_at == old @controller.give_up_at
    }
  }

  // Neither a retry, a crash nor anything else moves the close of a rollout's window, and a
  // rollback has none.
  claim every method except [start, roll_back] {
    @controller.saved.closes_at == old @controller.saved.closes_at
  }
  claim (@controller.saved.closes_at is not none)
    == (@controller.settings.window is not none
      and @controller.saved.trial > 0
      and @controller.saved.direction == :rollout)

  // Only the controller's timer sends a request.
  claim every method except [tick_controller] { @requests == old @requests }

  // What happens at the controller leaves the routers alone, and the other way around.
  claim every method except [tick_router, deliver_request, restart_router] {
    @routers == old @routers
  }
  claim every method except [
    start,
    retry,
    roll_back,
    tick_controller,
    deliver_report,
    restart_controller,
  ] { @controller == old @controller }

  // Every offer is for the limit that the fleet was made with.
  claim every method { @controller.settings == old @controller.settings }
  claim every request in @requests {
    if request.ask is :offer(_, limit) { limit == @controller.settings.limit }
  }

  // The rest are the reasons why the rules about lockouts, rollouts and rollbacks stay true.
  claim every node in @routers { agrees_with(node, @controller.saved) }
  claim every request in @requests { is_safe(request, @routers, @controller.saved) }
  claim every report in @reports { is_true(report, @routers) }
  claim if @controller.is_rolling() and @controller.stage == :confirming {
    was_probed(@routers, @controller.saved.router, @controller.saved.trial)
  }
  claim @controller.saved.router < @routers.size or @controller.saved.is_rolled_out()
  claim @controller.saved.trial > 0 or @controller.saved.status == :finished
  claim if @controller.saved.status is :held(:unknown | :window_closed) {
    @controller.saved.may_have_change
  }
  claim every request in @requests {
    if @never_abandoned { is_expected(request, @routers, @controller.saved) }
  }
  claim every index, node in @routers {
    if @never_abandoned and index == @controller.saved.router and is_sure(@controller.saved) {
      is_accounted_for(node, @controller.saved)
    }
  }

spec fn counts_as_unchanged(index: Int, rollout: controller.Saved) -> Bool {
  if rollout.status == :finished { rollout.direction == :rollback } else { index > rollout.router }
}

spec fn is_in_use(config: Config, rollout: controller.Saved) -> Bool {
  config == rollout.config or config == rollout.earlier
}

// A rollout is at some router, and has heard how each of its earlier trials there ended.
spec fn is_sure(rollout: controller.Saved) -> Bool {
  rollout.direction == :rollout and rollout.status != :finished and not rollout.may_have_change
}

// Only the latest trial can have changed the router, and if that's held, it has reverted for good.
spec fn is_accounted_for(node: Router, rollout: controller.Saved) -> Bool {
  is_unchanged = node.saved.confirmed == rollout.earlier
  if node.saved.newest_trial != rollout.trial {
    is_unchanged and node.trial is none and rollout.status == :under_way
  } else if rollout.status == :under_way {
    is_unchanged or node.saved.was_kept
  } else {
    is_unchanged and node.trial is none
  }
}

// An offer that could still start a trial is for the current router, and the controller either
// waits for that trial or knows that it lost track of one.
spec fn is_expected(request: Request, routers: [Router], rollout: controller.Saved) -> Bool {
  node = routers.get(request.router) else return false
  :offer(config, _) = request.ask else return true
  if request.trial <= node.saved.newest_trial { return true }
  request.router == rollout.router
    and rollout.status != :finished
    and is_in_use(config, rollout)
    and (request.trial == rollout.trial or not is_sure(rollout))
}

// A router knows of no trial that the controller hasn't begun, and the latest trial is of the
// configuration that the controller wants, unless a rollback has finished since.
spec fn agrees_with(node: Router, rollout: controller.Saved) -> Bool {
  if node.saved.newest_trial != rollout.trial { return node.saved.newest_trial < rollout.trial }
  if rollout.is_rolled_back() { return true }
  if node.trial is some(trial) { return trial.config == rollout.target() }
  not node.saved.was_kept or node.saved.confirmed == rollout.target()
}

// The trial is over for good, or else it's running on a link that works both ways.
spec fn was_probed(routers: [Router], index: Size, trial: Int) -> Bool {
  node = routers.get(index) else return false
  if trial != node.saved.newest_trial { return trial < node.saved.newest_trial }
  running = node.trial else return true
  link(running.config, index) == :open
}

// The request would do no harm if it arrived now.
spec fn is_safe(request: Request, routers: [Router], rollout: controller.Saved) -> Bool {
  node = routers.get(request.router) else return false
  match request.ask {
    :offer(config, _) => request.trial <= rollout.trial
      and (request.trial < rollout.trial or rollout.is_rolled_back() or config == rollout.target())
      and (request.trial <= node.saved.newest_trial
        or (request.router >= rollout.router and not rollout.is_rolled_out()))
    :probe => true
    :confirm => was_probed(routers, request.router, request.trial)
  }
}

// What the report says still holds, unless its router has gone on to a newer trial.
spec fn is_true(report: Report, routers: [Router]) -> Bool {
  node = routers.get(report.router) else return false
  if report.trial != node.saved.newest_trial { return report.trial < node.saved.newest_trial }
  match report.answer {
    :started => true
    :reachable => was_probed(routers, report.router, report.trial)
    :kept => node.saved.was_kept
    :reverted => not node.saved.was_kept and node.trial is none
  }
}

pub fn Fleet.new(settings: Settings) -> Fleet {
  claim result.controller.settings == settings
  claim result.never_abandoned and result.controller.saved.status == :finished

  Fleet {
    controller: Controller.new(settings),
    routers: List.filled(settings.routers, Router.boot(router.Saved {})),
    requests: [],
    reports: [],
  }
}

pub fn Fleet.start(edit self, config: Config, now: Duration) {
  claim Controller.start(config: config, now: now) called
  claim @never_abandoned == (old @never_abandoned and old @controller.saved.status == :finished)

  @never_abandoned = proof_only(@never_abandoned and @controller.saved.status == :finished)
  @controller.start(config, now)
}

pub fn Fleet.retry(edit self, now: Duration) {
  claim Controller.retry(now: now) called

  @controller.retry(now)
}

pub fn Fleet.roll_back(edit self, now: Duration) {
  claim Controller.roll_back(now: now) called

  @controller.roll_back(now)
}

// Returns the index in `requests` of what the controller sent, if it sent anything.
pub fn Fleet.tick_controller(edit self, now: Duration) -> Size? {
  claim Controller.tick(now: now) called

  // Once the window has closed it sends nothing, however late its timer is.
  claim if old @controller.saved.closes_at is some(close) and now >= close {
    result is none and @requests == old @requests
  }

  @requests.push(try @controller.tick(now))
  @requests.size - 1
}

pub fn Fleet.tick_router(edit self, index: Size, now: Duration) {
  spec was = (old @routers)[index]

  // It needs no help to revert, so this holds whatever its link and the controller are doing.
  claim if was.trial is some(trial) and now < trial.deadline {
    @routers[index] == was
  } else {
    @routers[index].trial is none and @routers[index].running() == was.saved.confirmed
  }

  claim only_changes(index, old @routers, @routers)

  @routers[index].tick(now)
}

spec fn only_changes(changed: Int, before: [Router], after: [Router]) -> Bool {
  every index, node in after { index == changed or before.get(index) == node }
}

pub type Delivery =
  | unheard  // The router's configuration blocked the request.
  | ignored
  | answer_blocked(Report)  // The router acted on it, but its configuration blocked the answer.
  | answered(report: Size)  // an index in `reports`

pub fn Fleet.deliver_request(edit self, message: Size, now: Duration) -> Delivery {
  spec sent = (old @requests)[message]
  spec was = (old @routers)[sent.router]

  // The router that it's addressed to gets it as it was sent, unless that router can't hear.
  claim (result == :unheard) == not link(was.running(), sent.router).can_hear
  claim if result == :unheard {
    @routers[sent.router] == was
  } else {
    Router.receive(request: sent, now: now) called
  }

  claim only_changes(sent.router, old @routers, @routers)

  // Whatever it is, it can only change what's confirmed if it confirms the running trial in time.
  claim if @routers[sent.router].saved.confirmed != was.saved.confirmed {
    sent.ask is :confirm
      and sent.trial == was.saved.newest_trial
      and was.trial is some(trial)
      and now < trial.deadline
  }

  // Nothing but its own confirmation ends or alters a trial that has time left.
  claim if was.trial is some(trial)
      and now < trial.deadline
      and not (sent.ask is :confirm and sent.trial == was.saved.newest_trial) {
    @routers[sent.router] == was
  }

  // A trial that it begins has exactly the limit to run.
  claim if @routers[sent.router].trial is some(trial) and was.trial != trial {
    trial.deadline == now + @controller.settings.limit
  }

  // The report that goes back is the router's own answer.
  claim if result is :answered(report) {
    any Router.receive(_, _, _) returned some(answer) {
      @reports.get(report) == Report { router: sent.router, trial: sent.trial, answer }
    }
  }

  request = @requests[message]
  edit node = @routers[request.router]
  if not link(node.running(), request.router).can_hear { return :unheard }
  answer = node.receive(request, now) else return :ignored
  report = Report { router: request.router, trial: request.trial, answer }
  if not link(node.running(), request.router).can_send { return :answer_blocked(report) }

  @reports.push(report)
  :answered(@reports.size - 1)
}

pub fn Fleet.deliver_report(edit self, message: Size, now: Duration) {
  claim Controller.receive(report: (old @reports)[message], now: now) called

  @controller.receive(@reports[message], now)
}

// A node that crashes comes back with nothing but what it saved. A crash partway through a step
// needs no method of its own. Before the save, it's as if the request had been lost, and after the
// save, as if the answer had.
pub fn Fleet.restart_router(edit self, index: Size) {
  claim @routers[index].saved == (old @routers)[index].saved and @routers[index].trial is none
  claim only_changes(index, old @routers, @routers)

  @routers[index] = Router.boot(@routers[index].saved)
}

pub fn Fleet.restart_controller(edit self, now: Duration) {
  claim @controller == Controller.boot(old @controller.settings, old @controller.saved, now)

  @controller = Controller.boot(@controller.settings, @controller.saved, now)
}
