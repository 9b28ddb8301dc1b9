// Carries requests and reports between the nodes.
part of simulation

fn Simulation.send(edit self, message: Message, delivery: Action) {
  proved require delivery != :operator
  claim @agenda.operator_calls() == (old @agenda).operator_calls()
  claim if (old self).has_its_timers() { @has_its_timers() }

  @note(:sent(message))
  delays = @scenario.network.delays(edit @rng, @scenario.longest_fault())
  if delays.is_empty() { @note(:dropped(message, :lost)) }
  for delay in delays { @plan(delay, delivery) }
}

fn Simulation.deliver_request(edit self, message: Size) {
  claim @fleet.controller == old @fleet.controller and @fleet.requests == old @fleet.requests
  claim every index, node in old @fleet.routers {
    if @down.has(:router(index)) { @fleet.routers.get(index) == node }
  }

  claim new_trials_end_at(@now + @scenario.settings.limit, old @fleet.routers, @fleet.routers)
  claim if (old self).has_its_timers() { @has_its_timers() }

  request = @fleet.requests[message]
  if @down.has(:router(request.router)) { return @note(:dropped(:request(request), :node_down)) }
  @wake_router(request.router)  // A timer that's due at this very moment goes first.
  prove if (old self).has_its_timers() { @has_its_timers() }

  before = @fleet.routers[request.router]
  delivery = @fleet.deliver_request(message, @now)
  @note(
    if delivery == :unheard {
      :dropped(:request(request), :blocked)
    } else {
      :arrived(:request(request))
    }
  )
  @watch_router(request.router, before)
  prove if (old self).has_its_timers() { @has_its_timers() }

  match delivery {
    :unheard | :ignored => {}
    :answer_blocked(report) => @note(:dropped(:report(report), :blocked))
    :answered(report) => @send(:report(@fleet.reports[report]), :deliver_report(report))
  }
}

fn Simulation.deliver_report(edit self, message: Size) {
  claim @fleet.routers == old @fleet.routers and @fleet.requests == old @fleet.requests
  claim if @down.has(:controller) { @fleet.controller == old @fleet.controller }
  claim if (old self).has_its_timers() { @has_its_timers() }

  report = @fleet.reports[message]
  if @down.has(:controller) { return @note(:dropped(:report(report), :node_down)) }

  before = @fleet.controller.saved
  @note(:arrived(:report(report)))
  @fleet.deliver_report(message, @now)
  @watch_controller(before)
}
