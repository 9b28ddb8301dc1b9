// Notes each change in a node as an event, and plans what has to follow from it.
part of simulation

fn Simulation.note(edit self, event: Event) { @unread.push_back(Entry { at: @now, event }) }

// Notes how the rollout or rollback has changed, and calls the operator if it has stopped.
fn Simulation.watch_controller(edit self, before: controller.Saved) {
  proved require @fleet.controller.saved == before or @agenda.operator_calls() == 0

  after = @fleet.controller.saved
  if after == before { return }

  if after.router != before.router or after.status == :finished {
    @note(:moved_on(before.direction, before.router, before.target()))
  }

  if @fleet.controller.is_rolling() { @plan_crashes() } else { @call_operator() }
}

// Notes why the controller has stopped.
fn Simulation.call_operator(edit self) {
  proved require @is_idle()

  stopped = @fleet.controller.saved
  @note(match stopped.status {
    :held(hold) => :held(stopped.direction, stopped.router, hold)
    else => :finished(stopped.direction, stopped.config)
  })

  @plan(@scenario.settings.limit, :operator)
}

// Notes how a router has changed, and sets its timer if it has begun a trial.
fn Simulation.watch_router(edit self, index: Size, before: Router) {
  proved require if @fleet.routers[index].trial is some(trial) and before.trial != trial {
    trial.deadline >= @now
  }

  claim if @fleet.routers[index].trial is some(trial) and before.trial != trial {
    @agenda.has_timer(index, @now + (trial.deadline - @now))
  }

  after = @fleet.routers[index]
  if before.trial is not none and after.trial is none {
    ended = before.saved.newest_trial
    @note(
      if after.saved.was_kept {
        :trial_kept(index, ended, after.running())
      } else {
        :trial_reverted(index, ended, after.running())
      }
    )
  }

  if after.trial is some(trial) and after.trial != before.trial {
    @note(:trial_started(index, after.saved.newest_trial, trial.config))
    @plan(trial.deadline - @now, :router_timer(index))
  }
}
