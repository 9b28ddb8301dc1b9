// What has to hold of every run, besides the audit's rules. These checks work from the timeline,
// and call none of the controller's or the operator's code.
import ./configs { Config }
import ./controller { Settings, Window }
import ./events { Entry, Event, Message, Node }
import ./outcomes { Ending, HeldAt }
import ./samples { Pace, Run, Sample, rough, run_of, scenario, storm }
import ./setup { Scenario }

fn ends_of(message: Message) -> (Node, Node) {
  match message {
    :request(request) => (:controller, :router(request.router))
    :report(report) => (:router(report.router), :controller)
  }
}

fn is_by_operator(event: Event) -> Bool {
  event is :rollout_started(_) | :rollback_started(_, _) | :retried(_)
}

// The node that has to be up for this to happen.
fn actor(event: Event) -> Node? {
  match event {
    :sent(message) => ends_of(message).0
    :arrived(message) => ends_of(message).1
    :trial_started(router, _, _) | :trial_kept(router, _, _) | :trial_reverted(router, _, _) =>
      :router(router)
    :rollout_started(_) | :rollback_started(_, _) | :retried(_) => :controller
    :moved_on(_, _, _) | :held(_, _, _) | :finished(_, _) => :controller
    :crashed(node) => node
    :dropped(_, _) | :restarted(_) => none
  }
}

// A node that's down takes no part in anything, and is back within six limits.
fn check_downtime(run: Run) {
  var down_since = Map<Node, Duration>()
  for entry in run.entries {
    if actor(entry.event) is some(node) { expect not down_since.has(node) }
    match entry.event {
      :crashed(node) => down_since[node] = entry.at
      :restarted(node) => {
        since = down_since.swap_remove(node) else panic("it wasn't down")
        expect since < entry.at <= since + run.scenario.settings.limit * 6
      }
      :dropped(message, :node_down) => expect down_since.has(ends_of(message).1)
      else => {}
    }
  }

  expect down_since.is_empty()
}

// A trial runs for exactly its limit, unless it's kept first or its router crashes. The timer goes
// before any request that comes at the same moment.
fn check_trial_times(run: Run) {
  var running = Map<Size, (Int, Duration)>(), crashed = Set<Size>()
  for entry in run.entries {
    match entry.event {
      :trial_started(router, trial, _) => {
        running[router] = (trial, entry.at + run.scenario.settings.limit)
        crashed.swap_remove(router)
      }
      :crashed(:router(router)) => crashed.add(router)
      :trial_kept(router, _, _) => running.swap_remove(router)
      :trial_reverted(router, trial, _) => {
        (started, deadline) = running.swap_remove(router) else panic("it had no trial")
        expect trial == started and (entry.at == deadline or crashed.has(router))
      }
      :arrived(:request(request)) | :dropped(:request(request), :blocked) => if running.get(
        request.router
      ) is some((_, deadline)) {
        expect entry.at < deadline
      }
      else => {}
    }
  }
}

// The outcome is unknown exactly three limits after the trial began or the controller restarted,
// and a report that comes at that moment is too late.
fn check_patience(run: Run) {
  var give_up_at = 0s
  for entry in run.entries {
    if entry.event is :sent(:request(_)) | :moved_on(_, _, _) | :held(_, _, :reverted) {
      expect entry.at < give_up_at
    }

    if entry.event is :held(_, _, :unknown) { expect entry.at == give_up_at }
    if is_by_operator(entry.event) or entry.event is :moved_on(_, _, _) | :restarted(:controller) {
      give_up_at = entry.at + run.scenario.settings.limit * 3
    }
  }
}

// The operator acts one limit after the controller stops, or later if it's down.
fn check_operator_times(run: Run) {
  var acts_at = 0s, is_put_off = false
  for entry in run.entries {
    if is_by_operator(entry.event) {
      expect entry.at == acts_at or (entry.at > acts_at and is_put_off)
    } else if entry.event is :held(_, _, _) | :finished(_, _) {
      acts_at = entry.at + run.scenario.settings.limit
      is_put_off = false
    } else if entry.event == :restarted(:controller) {
      is_put_off = entry.at >= acts_at
    }
  }
}

// When the operator acts. One more configuration shows when they abandon the last rollout, too.
fn operator_turns(scenario: Scenario) -> List<Duration> {
  run_of(Scenario { ..scenario, configs: scenario.configs + [Config.dns] }).entries
    .filter(entry => is_by_operator(entry.event))
    .map(entry => entry.at)
}

fn start_of_rollout(scenario: Scenario, index: Int) -> Event? {
  :rollout_started(try scenario.configs.get(index))
}

// The operator retries the held router until its retries are spent or its rollout's window has
// closed. Then they roll back if they're meant to, and start the next configuration unless the
// rollback was left held.
fn check_operator_choices(run: Run) {
  plan = run.scenario
  turns = operator_turns(plan)
  var owed = start_of_rollout(plan, 0)
  var started = 0, retries = 0, earlier = Config.factory, closes_at: Duration? = none
  for entry in run.entries {
    if is_by_operator(entry.event) { expect owed.take() == entry.event }

    match entry.event {
      :rollout_started(_) => {
        started += 1
        retries = 0
        closes_at = plan.settings.window.map(window => entry.at + window)
      }
      :rollback_started(_, _) => {
        retries = 0
        closes_at = none
      }
      :retried(_) => retries += 1
      :moved_on(_, _, _) => retries = 0
      :held(direction, router, _) => {
        is_too_late = closes_at is some(close) and not turns.any(turn => entry.at < turn < close)
        owed = if retries < plan.retries and not is_too_late {
          :retried(router)
        } else if direction == :rollback {
          none
        } else if plan.rolls_back {
          :rollback_started(plan.configs[started - 1], earlier)
        } else {
          start_of_rollout(plan, started)
        }
      }
      :finished(direction, config) => {
        expect config == plan.configs[started - 1]
        if direction == :rollout { earlier = config }
        owed = start_of_rollout(plan, started)
      }
      else => {}
    }
  }

  expect owed is none
}

// How a rollout was left, going by all that happened from its start until the next one's.
fn ending_of(entries: [Entry]) -> Ending? {
  var cause: HeldAt? = none, ending: Ending? = none, earlier: Config? = none
  for entry in entries {
    match entry.event {
      :finished(:rollout, _) => ending = :finished
      :held(:rollout, router, reason) => {
        cause = HeldAt { router, reason }
        ending = :abandoned(try cause)
      }
      :rollback_started(_, target) => earlier = target
      :finished(:rollback, _) => ending = :rolled_back(try cause, try earlier)
      :held(:rollback, router, reason) =>
        ending = :rollback_held(try cause, HeldAt { router, reason })
      else => {}
    }
  }

  ending
}

// Each rollout that was started has one outcome, which agrees with the timeline.
fn check_outcomes(run: Run) {
  parts = run.entries.split_where(entry => entry.event is :rollout_started(_))
  rollouts = parts[1..]
  expect run.outcomes.size == rollouts.size
  for index, outcome in run.outcomes {
    expect outcome.config == run.scenario.configs[index]
    expect ending_of(rollouts[index]) == outcome.ending
  }
}

// A rollout is held for its window exactly if it's under way at the close. That's the first thing
// to happen from then on, or else the first after the controller restarts, and nothing more of that
// rollout follows. Meanwhile the clock never goes back.
fn check_window(run: Run) {
  var closes_at: Duration? = none, under_way_at: Size? = none, is_down = false, now = 0s
  for entry in run.entries {
    expect entry.at >= now
    if closes_at is some(close) and entry.at >= close {
      if not is_down and under_way_at is some(router) {
        expect entry
          == Entry { at: max(now, close), event: :held(:rollout, router, :window_closed) }
      } else {
        expect entry.event is not :sent(:request(_)) | :retried(_) | :held(_, _, _)
      }
    } else {
      expect entry.event is not :held(_, _, :window_closed)
    }

    now = entry.at
    match entry.event {
      :rollout_started(_) => {
        closes_at = run.scenario.settings.window.map(window => now + window)
        under_way_at = 0
      }
      :retried(router) => under_way_at = router
      :moved_on(:rollout, router, _) => under_way_at = router + 1
      :held(_, _, _) | :finished(_, _) => under_way_at = none
      :rollback_started(_, _) => closes_at = none
      :crashed(:controller) => is_down = true
      :restarted(:controller) => is_down = false
      else => {}
    }
  }
}

// No trial is left running. Unless a rollback was left held, every configuration was tried, and an
// operator who rolls back leaves every router on the last one that finished.
fn check_end(run: Run) {
  expect run.routers.all(node => node.trial is none)
  if run.outcomes.last()?.ending is some(:rollback_held(_, _)) { return }

  expect run.outcomes.size == run.scenario.configs.size
  if run.scenario.rolls_back {
    config = run.outcomes.last_where(outcome => outcome.ending == :finished)?.config else :factory
    expect run.routers.all(node => node.running() == config)
  }
}

fn check_run(run: Run) {
  check_downtime(run)
  check_trial_times(run)
  check_patience(run)
  check_operator_times(run)
  check_operator_choices(run)
  check_outcomes(run)
  check_window(run)
  check_end(run)
}

// The run first differs from one with no window at a hold as a window closed, or at a retry that
// would have come after the close.
fn check_same_until_close(plain: [Entry], windowed: [Entry], window: Window) {
  var closes_at: Duration? = none
  for index in 0..max(plain.size, windowed.size) {
    if windowed.get(index)?.event is some(:held(:rollout, _, :window_closed)) { break }
    entry = plain[index]
    if entry.event is :retried(_) and closes_at is some(close) and entry.at >= close { break }

    expect windowed.get(index) == entry
    if entry.event is :rollout_started(_) { closes_at = entry.at + window }
    if entry.event is :rollback_started(_, _) { closes_at = none }
  }
}

fn check_same_until_rollback(plain: [Entry], rolled_back: [Entry]) {
  if rolled_back.find_where(entry => entry.event is :rollback_started(_, _)) is some(start) {
    expect rolled_back[..start] == plain[..start]
  } else {
    expect rolled_back == plain
  }
}

// Runs a scenario as it is, with a rollback, with the window and with both, and compares the runs.
fn check_every_way(base: Scenario, window: Window) {
  settings = Settings { ..base.settings, window }
  plain = run_of(base)
  rolled_back = run_of(Scenario { ..base, rolls_back: true })
  windowed = run_of(Scenario { ..base, settings })
  both = run_of(Scenario { ..base, settings, rolls_back: true })

  check_same_until_rollback(plain.entries, rolled_back.entries)
  check_same_until_rollback(windowed.entries, both.entries)
  check_same_until_close(plain.entries, windowed.entries, window)
  check_same_until_close(rolled_back.entries, both.entries, window)
  for run in [plain, rolled_back, windowed, both] { check_run(run) }
}

test "generated runs pass the audit and every check" (sample: Sample) {
  check_every_way(sample.scenario(), sample.window())
}

test "runs with heavy faults pass the audit and every check" {
  sample = storm(each(Pace.all), each(0..50))
  check_every_way(sample.scenario(), sample.window())
}

test "a window may close at the very moment of any event" {
  base = Scenario { ..scenario([:vlan], rough, each(0..8)), retries: 1, crash: 60 }
  for entry in run_of(base).entries {
    window = Window.of(entry.at) else continue
    check_every_way(base, window)
  }
}
