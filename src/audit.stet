// Checks a run against the rules in NOTES.md, from its events alone. It calls none of the nodes'
// code, and it covers what their claims leave to the simulation, such as that timers fire.
import ./configs { Config, link }
import ./controller { Direction, Settings }
import ./events { Entry, Event }
import ./messages { Request }
import ./setup { Scenario }
import ./simulation { Simulation }

pub table Rule | wording: Str {
  no_lockout   | "no router keeps a configuration that cuts its link"
  trial_undone | "an unconfirmed trial undoes itself"
  named_trial  | "a confirmation counts only for the running trial that it names"
  moves_on     | "the rollout moves on only when the router says that it kept the change"
  holds        | "the rollout is held if the router reverted or nobody knows"
  restored     | "a finished rollback has taken the change off every router for good"
  in_window    | "the controller sends nothing for a rollout once its window has closed"
}

pub data Breach { rule: Rule, at: Duration, seed: Int }

// Runs a scenario to its end, and shows each event to `watch`. Fails if a rule is broken.
pub fn play<E>(scenario: Scenario, watch: fn(Entry) fails E) -> Simulation {
  // The audit is shown each event before the next one is fetched.
  claim before Simulation.next(_) {
    after Simulation.next(_) returned some(entry) { Audit.observe(entry: entry) returned _ }
  }

  claim before Audit.observe(_, entry) { last Simulation.next returned some(entry) }

  // It only succeeds if the run reached its end, and the audit found nothing wrong with any of it.
  claim before Audit.finish(_) { last Simulation.next returned none }
  claim if succeeds { Audit.finish returned _ and Audit.check never failed }

  var simulation = Simulation(scenario)
  var audit = Audit { settings: scenario.settings, seed: scenario.seed }
  while simulation.next() is some(entry) {
    watch(entry)
    audit.observe(entry)
  }

  audit.finish()
  simulation
}

data OpenTrial { id: Int, config: Config, ends_by: Duration, has_crashed: Bool = false }

type Audit {
  settings: Settings,
  seed: Int,
  now: Duration = 0s,
  previous: Event? = none,
  confirmed: Map<Size, Config> = Map(),       // by router, once it has kept something
  open_trials: Map<Size, OpenTrial> = Map(),  // by router
  started_trials: Set<Int> = Set(),
  config: Config = :factory,   // what's being rolled out, or restored
  earlier: Config = :factory,  // from the last rollout that finished
  current_router: Int = 0,     // -1 once a rollback has passed the first router
  current_trial: Int? = none,
  is_rolling: Bool = false,
  direction: Direction = :rollout,
  may_have_change: Bool = false,  // whether the current router may have kept a trial unheard
  started_at: Duration = 0s,      // when the latest rollout did
  last_sent_trial: Int = 0,
  last_undone_trial: Int = 0,  // the last one sent before the latest rollback finished
}

fn Audit.check(self, rule: Rule, is_kept: Bool) {
  if not is_kept { fail Breach { rule, at: @now, seed: @seed } }
}

fn Audit.confirmed_on(self, router: Size) -> Config { @confirmed.get(router) else :factory }

// Whether the last event was this answer arriving from the current router, about the current trial.
fn Audit.just_heard(self, answer: messages.Answer) -> Bool {
  @is_rolling
    and @previous is some(:arrived(:report(report)))
    and report.router == @current_router
    and @current_trial == report.trial
    and report.answer == answer
}

fn Audit.observe(edit self, entry: Entry) {
  @now = entry.at
  if @just_heard(:reverted) {
    @check(:holds, entry.event == :held(@direction, @current_router, :reverted))
  }

  @observe_routers(entry.event)
  @observe_controller(entry.event)
  @previous = entry.event
}

fn Audit.observe_routers(edit self, event: Event) {
  match event {
    :trial_started(router, id, config) => {
      @check(:trial_undone, not @open_trials.has(router))
      @check(:named_trial, not @started_trials.has(id))
      @check(:restored, id > @last_undone_trial)
      @started_trials.add(id)
      @open_trials[router] = OpenTrial { id, config, ends_by: @now + @settings.limit }
    }
    :trial_kept(router, id, running) => {
      @check(:no_lockout, link(running, router) == :open)
      @check(
        :named_trial,
        @previous == :arrived(:request(Request { router, trial: id, ask: :confirm })),
      )
      @check(
        :named_trial,
        @open_trials.get(router) is some(trial)
          and trial.id == id
          and trial.config == running
          and @now < trial.ends_by
          and not trial.has_crashed,
      )
      @open_trials.swap_remove(router)
      @confirmed[router] = running
    }
    :trial_reverted(router, _, running) => {
      @check(:trial_undone, running == @confirmed_on(router))
      @check(:trial_undone, @open_trials.get(router) is some(trial) and @now <= trial.ends_by)
      @open_trials.swap_remove(router)
    }
    :crashed(:router(router)) => if @open_trials.get(router) is some(trial) {
      @check(:trial_undone, @now <= trial.ends_by)
      @open_trials[router] = OpenTrial { ..trial, has_crashed: true }
    }
    :restarted(:router(router)) => if edit @open_trials.get(router) is some(trial) {
      trial.ends_by = @now
    }
    else => {}
  }
}

fn Audit.observe_controller(edit self, event: Event) {
  match event {
    :rollout_started(config) => {
      @check(:holds, not @is_rolling)
      @config = config
      @started_at = @now
      @direction = :rollout
      @may_have_change = false
      @turn_to(0)
    }
    :rollback_started(_, _) => {
      @check(:holds, not @is_rolling)
      @config = @earlier
      @direction = :rollback
      @turn_to(if @may_have_change { @current_router } else { @current_router - 1 })
    }
    :retried(_) => @turn_to(@current_router)
    :sent(:request(request)) => {
      if @settings.window is some(window) and @direction == :rollout {
        @check(:in_window, @now - @started_at < window)
      }

      @check(:holds, @is_rolling)
      @check(:moves_on, request.router == @current_router)
      @current_trial = request.trial
      @last_sent_trial = request.trial
    }
    :moved_on(direction, router, _) => {
      @check(:moves_on, direction == @direction and @may_leave(router))
      @may_have_change = false
      @turn_to(if direction == :rollout { router + 1 } else { router - 1 })
    }
    :held(_, _, hold) => {
      if hold is :unknown | :window_closed { @may_have_change = true }
      @is_rolling = false
    }
    :finished(:rollout, _) => {
      @check(:moves_on, @current_router == @settings.routers)
      @earlier = @config
      @is_rolling = false
    }
    :finished(:rollback, _) => {
      @check(:moves_on, @current_router == -1)
      @check(:restored, @open_trials.is_empty())

      // A router that has never kept anything is on factory, and then no rollout has finished.
      @check(:restored, @confirmed.all((_, config) => config == @earlier))
      @last_undone_trial = @last_sent_trial
      @is_rolling = false
    }
    else => {}
  }
}

// Whether this is the current router, and it has just said that it kept what it should have.
fn Audit.may_leave(self, router: Size) -> Bool {
  router == @current_router and @just_heard(:kept) and @confirmed_on(router) == @config
}

fn Audit.turn_to(edit self, router: Int) {
  @current_router = router
  @current_trial = none
  @is_rolling = true
}

fn Audit.finish(self) {
  @check(:trial_undone, @open_trials.is_empty())
  @check(:holds, not @is_rolling)
}
