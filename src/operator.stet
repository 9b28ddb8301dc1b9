// The simulated operator, who decides what to do each time that the controller has stopped.
import ./configs { Config }
import ./controller { Saved }
import ./outcomes { Ending, HeldAt, Outcome }
import ./setup { Scenario }

pub type Decision = start(Config) | retry | roll_back | stop

// Retries count afresh for each router, so only the latest router's are remembered.
data Retries { router: Size, used: Size }

pub type Operator {
  pub readonly rollouts_started: Size = 0,
  pub readonly outcomes: List<Outcome> = [],
  retries: Retries? = none,
  rollback_cause: HeldAt? = none,  // the latest rollout's last hold, once it's being rolled back
}

pub fn Operator.new() -> Operator { Operator {} }

// The caller has to carry out the decision, since the operator takes it as done.
pub fn Operator.take_turn(
  edit self,
  scenario: Scenario,
  stopped: Saved,
  now: Duration,
) -> Decision {
  decision = @decide(scenario, stopped, now)
  match decision {
    :retry => @retries = Retries { router: stopped.router, used: @retries_at(stopped.router) + 1 }
    :roll_back => {
      @retries = none
      @rollback_cause = held_at(stopped)
    }
    :start(_) => {
      @leave_rollout(stopped)
      @rollouts_started += 1
    }
    :stop => @leave_rollout(stopped)
  }

  decision
}

// They retry after a hold if any retries are left and no window has closed. Otherwise they go on to
// the next rollout, unless this one has to be rolled back first, or its rollback is stuck.
fn Operator.decide(self, scenario: Scenario, stopped: Saved, now: Duration) -> Decision {
  if stopped.status is :held(_) {
    has_retries_left = @retries_at(stopped.router) < scenario.retries
    if has_retries_left and not stopped.is_window_closed(now) { return :retry }
    if stopped.direction == :rollback { return :stop }
    if scenario.rolls_back { return :roll_back }
  }

  config = scenario.configs.get(@rollouts_started) else return :stop
  :start(config)
}

fn Operator.retries_at(self, router: Size) -> Size {
  if @retries is some(retries) and retries.router == router { retries.used } else { 0 }
}

// Records how the latest rollout ended, if there has been one.
fn Operator.leave_rollout(edit self, stopped: Saved) {
  if @rollouts_started == 0 { return }
  ending: Ending = match (@rollback_cause, held_at(stopped)) {
    (none, none) => :finished
    (none, some(hold)) => :abandoned(hold)
    (some(cause), none) => :rolled_back(cause, stopped.earlier)
    (some(cause), some(hold)) => :rollback_held(cause, hold)
  }

  @outcomes.push(Outcome { config: stopped.config, ending })
  @retries = none
  @rollback_cause = none
}

fn held_at(stopped: Saved) -> HeldAt? {
  :held(reason) = stopped.status else return none
  HeldAt { router: stopped.router, reason }
}
