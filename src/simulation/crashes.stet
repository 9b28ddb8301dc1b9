// Crashes nodes, and restarts them.
part of simulation

// This is called as each trial begins. Crashes that were spread over the whole run would nearly all
// hit routers that have nothing to lose. A quick trial may still be over before its crash comes.
fn Simulation.plan_crashes(edit self) {
  for node in [Node.controller, Node.router(@fleet.controller.saved.router)] {
    if happens(edit @rng, @scenario.crash) {
      delay = @short_or_long(@scenario.network.delay * 3, @scenario.settings.limit)
      @plan(delay, :crash(node))
    }
  }
}

// A random time that's as likely to be on the one scale as on the other.
fn Simulation.short_or_long(edit self, short: Duration, long: Duration) -> Duration {
  longest = if happens(edit @rng, 50) { short } else { long }
  up_to(edit @rng, longest)
}

fn Simulation.crash(edit self, node: Node) {
  claim if (old self).has_its_timers() { @has_its_timers() }

  if @down.has(node) { return }
  @down.add(node)
  @note(:crashed(node))
  downtime = @short_or_long(@scenario.settings.limit / 2, @scenario.longest_fault())
  @plan(downtime, :restart(node))
}

fn Simulation.restart(edit self, node: Node) {
  spec was = old @fleet
  claim @agenda.items() == old @agenda.items() and @fleet.requests == was.requests
  claim every other: Node {
    @down.has(other) == (other != node and (old @down).has(other))
  }

  claim @fleet.controller
    == if node == :controller {
      Controller.boot(was.controller.settings, was.controller.saved, @now)
    } else {
      was.controller
    }

  claim every index, router in was.routers {
    @fleet.routers.get(index)
      == if node == :router(index) { Router.boot(router.saved) } else { router }
  }

  @down.swap_remove(node)
  @note(:restarted(node))
  match node {
    :controller => @fleet.restart_controller(@now)
    :router(index) => {
      before = @fleet.routers[index]
      @fleet.restart_router(index)
      @watch_router(index, before)
    }
  }
}
