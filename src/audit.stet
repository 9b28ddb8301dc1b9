// Checks a run against the rules in NOTES.md, from its events alone. It calls none of the nodes'
// code, and it covers what their claims leave to the simulation, such as that timers fire.
import ./configs { Config, link }
import ./controller { Settings }
import ./events { Entry, Event }
import ./messages { Request }
import ./simulation { Scenario, Simulation }

pub table Rule | wording: Str {
  no_lockout   | "no router keeps a configuration that cuts its link"
  trial_undone | "an unconfirmed trial undoes itself"
  named_trial  | "a confirmation counts only for the running trial that it names"
  moves_on     | "the rollout moves on only when the router says that it kept the change"
  holds        | "the rollout is held if the router reverted or nobody knows"
}

pub data Breach { rule: Rule, at: Duration, seed: Int }

// Runs a scenario to its end, and shows each event to `watch`. Fails if a rule is broken.
pub fn play<E>(scenario: Scenario, watch: fn(Entry) fails E) -> Simulation {
  // The audit is shown each event before the next one is fetched.
  claim before Simulation.next(_) {
    after Simulation.next(_) returned some(entry) { Audit.observe(entry: entry) returned _ }
  }

  claim before Audit.observe(_, entry) { last Simulation.next returned some(entry) }

  // It only succeeds if the run reached its end, and the audit found nothing wrong with any of it.
  claim before Audit.finish(_) { last Simulation.next returned none }
  claim if succeeds { Audit.finish returned _ and Audit.check never failed }

  var simulation = Simulation(scenario)
  var audit = Audit { settings: scenario.settings, seed: scenario.seed }
  while simulation.next() is some(entry) {
    watch(entry)
    audit.observe(entry)
  }

  audit.finish()
  simulation
}

data OpenTrial { id: Int, config: Config, ends_by: Duration, has_crashed: Bool = false }

type Audit {
  settings: Settings,
  seed: Int,
  now: Duration = 0s,
  previous: Event? = none,
  confirmed: Map<Size, Config> = Map(),       // by router, once it has kept something
  open_trials: Map<Size, OpenTrial> = Map(),  // by router
  started_trials: Set<Int> = Set(),
  config: Config = :factory,  // what's being rolled out
  current_router: Size = 0,
  current_trial: Int? = none,
  is_rolling: Bool = false,
}

fn Audit.check(self, rule: Rule, is_kept: Bool) {
  if not is_kept { fail Breach { rule, at: @now, seed: @seed } }
}

fn Audit.confirmed_on(self, router: Size) -> Config { @confirmed.get(router) else :factory }

// Whether the last event was this answer arriving from the current router, about the current trial.
fn Audit.just_heard(self, answer: messages.Answer) -> Bool {
  @is_rolling
    and @previous is some(:arrived(:report(report)))
    and report.router == @current_router
    and @current_trial == report.trial
    and report.answer == answer
}

fn Audit.observe(edit self, entry: Entry) {
  @now = entry.at
  if @just_heard(:reverted) {
    @check(:holds, entry.event == :held(@current_router, :reverted))
  }

  @observe_routers(entry.event)
  @observe_controller(entry.event)
  @previous = entry.event
}

fn Audit.observe_routers(edit self, event: Event) {
  match event {
    :trial_started(router, id, config) => {
      @check(:trial_undone, not @open_trials.has(router))
      @check(:named_trial, not @started_trials.has(id))
      @started_trials.add(id)
      @open_trials[router] = OpenTrial { id, config, ends_by: @now + @settings.limit }
    }
    :trial_kept(router, id, running) => {
      @check(:no_lockout, link(running, router) == :open)
      @check(
        :named_trial,
        @previous == :arrived(:request(Request { router, trial: id, ask: :confirm })),
      )
      @check(
        :named_trial,
        @open_trials.get(router) is some(trial)
          and trial.id == id
          and trial.config == running
          and @now < trial.ends_by
          and not trial.has_crashed,
      )
      @open_trials.swap_remove(router)
      @confirmed[router] = running
    }
    :trial_reverted(router, _, running) => {
      @check(:trial_undone, running == @confirmed_on(router))
      @check(:trial_undone, @open_trials.get(router) is some(trial) and @now <= trial.ends_by)
      @open_trials.swap_remove(router)
    }
    :crashed(:router(router)) => if @open_trials.get(router) is some(trial) {
      @check(:trial_undone, @now <= trial.ends_by)
      @open_trials[router] = OpenTrial { ..trial, has_crashed: true }
    }
    :restarted(:router(router)) => if edit @open_trials.get(router) is some(trial) {
      trial.ends_by = @now
    }
    else => {}
  }
}

fn Audit.observe_controller(edit self, event: Event) {
  match event {
    :rollout_started(config) => {
      @check(:holds, not @is_rolling)
      @config = config
      @turn_to(0)
    }
    :retried(_) => @turn_to(@current_router)
    :sent(:request(request)) => {
      @check(:holds, @is_rolling)
      @check(:moves_on, request.router == @current_router)
      @current_trial = request.trial
    }
    :moved_on(router) => {
      @check(:moves_on, router == @current_router and @just_heard(:kept))
      @check(:moves_on, @confirmed_on(router) == @config)
      @turn_to(router + 1)
    }
    :held(_, _) => @is_rolling = false
    :rollout_finished(_) => {
      @check(:moves_on, @current_router == @settings.routers)
      @is_rolling = false
    }
    else => {}
  }
}

fn Audit.turn_to(edit self, router: Size) {
  @current_router = router
  @current_trial = none
  @is_rolling = true
}

fn Audit.finish(self) {
  @check(:trial_undone, @open_trials.is_empty())
  @check(:holds, not @is_rolling)
}
