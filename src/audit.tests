import ./messages { Answer, Ask, Report, TrialId }
import ./samples { Sample }

// No command line gives this scenario. With no routers, the controller never says that it's done.
test "a run that breaks a rule fails, and names its seed" (sample: Sample) {
  scenario = Scenario {
    ..sample.scenario(),
    settings: Settings { routers: 0, limit: 10s },
    crash: 0,
  }

  expect play(scenario, _ => {}) fails Breach { rule: :holds, at: 0s, seed: sample.seed }
}

// The rest show that the audit does notice each kind of breach.
fn broken_rule(history: [(Duration, Event)], window: controller.Window? = none) -> Rule? {
  var audit = Audit { settings: Settings { routers: 1, limit: 10s, window }, seed: 0 }
  {
    for (at, event) in history { audit.observe(Entry { at, event }) }
    audit.finish()
  } catch breach {
    return breach.rule
  }

  none
}

fn request(trial: TrialId, ask: Ask) -> events.Message {
  :request(Request { router: 0, trial, ask })
}

fn report(trial: TrialId, answer: Answer) -> events.Message {
  :report(Report { router: 0, trial, answer })
}

// Trial 2 begins at 0s, and then `rest` happens.
fn after_start(config: Config, rest: [(Duration, Event)]) -> Rule? {
  var history: List<(Duration, Event)> = [
    (0s, :rollout_started(config)),
    (0s, :sent(request(2, :offer(config, 10s)))),
    (0s, :trial_started(0, 2, config)),
  ]

  history.extend(rest)
  broken_rule(history)
}

const confirm: Event = :arrived(request(2, :confirm))
const keep: Event = :trial_kept(0, 2, :dns)
const revert: Event = :trial_reverted(0, 2, :factory)
const hear_kept: Event = :arrived(report(2, :kept))
const move_on: Event = :moved_on(:rollout, 0, :dns)
const give_up: Event = :held(:rollout, 0, :unknown)
const crash: Event = :crashed(:router(0))
const restart: Event = :restarted(:router(0))

test "fair histories pass" {
  expect after_start(:dns, [
    (1s, confirm),
    (1s, keep),
    (2s, hear_kept),
    (2s, move_on),
    (2s, :finished(:rollout, :dns)),
  ]) is none
  expect after_start(:dns, [(10s, revert), (30s, give_up)]) is none
  expect after_start(:dns, [(1s, crash), (20s, restart), (20s, revert), (30s, give_up)]) is none
}

test "a lockout is noticed" {
  expect after_start(:gateway, [(1s, confirm), (1s, :trial_kept(0, 2, :gateway))]) == :no_lockout
}

test "a trial that isn't undone properly is noticed" {
  expect after_start(:dns, [(30s, give_up)]) == :trial_undone
  expect after_start(:dns, [(10_001ms, revert)]) == :trial_undone
  expect after_start(:dns, [(10s, :trial_reverted(0, 2, :ntp))]) == :trial_undone
  expect after_start(:dns, [(1s, crash), (2s, restart), (3s, revert)]) == :trial_undone
  expect after_start(:dns, [(11s, crash), (12s, restart), (12s, revert)]) == :trial_undone
}

test "a trial that's replaced before it has ended is noticed" {
  expect after_start(:dns, [
    (1s, :trial_started(0, 3, :ntp)),
    (11s, :trial_reverted(0, 3, :factory)),
    (30s, give_up),
  ]) == :trial_undone
}

test "a straggler that counts is noticed" {
  expect after_start(:dns, [(1s, :arrived(request(1, :confirm))), (1s, keep)]) == :named_trial
  expect after_start(:dns, [(10s, confirm), (10s, keep)]) == :named_trial
  expect after_start(:dns, [(10s, revert), (11s, :trial_started(0, 2, :dns))]) == :named_trial
}

test "keeping anything but the running trial is noticed" {
  older = Event.arrived(request(1, :confirm))
  expect after_start(:dns, [(1s, older), (1s, :trial_kept(0, 1, :dns))]) == :named_trial
  expect after_start(:dns, [(1s, confirm), (1s, :trial_kept(0, 2, :ntp))]) == :named_trial
  expect after_start(:dns, [(1s, crash), (2s, confirm), (2s, keep)]) == :named_trial
  expect after_start(:dns, [(10s, revert), (11s, confirm), (11s, keep)]) == :named_trial
}

test "moving on too soon is noticed" {
  expect after_start(:dns, [(1s, confirm), (1s, keep), (2s, move_on)]) == :moves_on
  expect after_start(:dns, [(2s, hear_kept), (2s, move_on)]) == :moves_on
  expect after_start(:dns, [(2s, :finished(:rollout, :dns))]) == :moves_on
}

test "moving on for any other report is noticed, though the router did keep the change" {
  other = each(
    report(1, :kept),
    report(2, :reachable),
    events.Message.report(Report { router: 1, trial: 2, answer: :kept }),
  )
  expect after_start(:dns, [(1s, confirm), (1s, keep), (2s, :arrived(other)), (2s, move_on)])
    == :moves_on
}

test "acting on a message that was dropped is noticed, even just after a copy arrived" {
  drop = each(events.Drop.all)
  lose_confirm = Event.dropped(request(2, :confirm), drop)
  expect after_start(:dns, [(1s, confirm), (2s, lose_confirm), (2s, keep)]) == :named_trial

  lose_kept = Event.dropped(report(2, :kept), drop)
  expect after_start(:dns, [
    (1s, confirm),
    (1s, keep),
    (2s, hear_kept),
    (3s, lose_kept),
    (3s, move_on),
  ]) == :moves_on
}

test "moving on from a hold, or on an earlier trial's report, is noticed" {
  var history: List<(Duration, Event)> = [(1s, confirm), (1s, keep), (30s, give_up)]
  if each(true, false) { history.push((40s, :retried(0))) }
  history.extend([(41s, hear_kept), (41s, move_on)])
  expect after_start(:dns, history) == :moves_on
}

test "turning to the wrong router is noticed" {
  // Every router has factory already, so all that's wrong here is which one the controller names.
  expect after_start(:factory, [(2s, hear_kept), (2s, :moved_on(:rollout, 1, :factory))])
    == :moves_on
  expect after_start(:dns, [
    (1s, confirm),
    (1s, keep),
    (2s, hear_kept),
    (2s, :moved_on(:rollout, 1, :dns)),
  ]) == :moves_on
  expect after_start(:dns, [(1s, :sent(:request(Request { router: 1, trial: 2, ask: :probe })))])
    == :moves_on
}

test "a rollout that's dropped without a hold is noticed" {
  expect after_start(:dns, [(10s, revert), (11s, :rollout_started(:ntp)), (41s, give_up)]) == :holds
}

test "a missing or leaky hold is noticed" {
  expect after_start(:dns, [(10s, revert)]) == :holds
  expect after_start(:dns, [(10s, revert), (11s, :arrived(report(2, :reverted))), (30s, give_up)])
    == :holds
  expect after_start(:dns, [(10s, revert), (30s, give_up), (31s, :sent(request(2, :probe)))])
    == :holds
}

const roll_back: Event = :rollback_started(:dns, :factory)
const offer_back: Event = :sent(request(3, :offer(:factory, 10s)))
const hear_back: Event = :arrived(report(3, :kept))
const move_back: Event = :moved_on(:rollback, 0, :factory)
const finish_back: Event = :finished(:rollback, :dns)

// The router keeps dns unheard. The rollback's trial 3 begins at 40s, and then `rest` happens.
fn in_rollback(rest: [(Duration, Event)], config: Config = :factory) -> Rule? {
  var history: List<(Duration, Event)> = [
    (1s, confirm),
    (1s, keep),
    (30s, give_up),
    (40s, roll_back),
    (40s, offer_back),
    (40s, :trial_started(0, 3, config)),
  ]

  history.extend(rest)
  after_start(:dns, history)
}

// The router keeps trial 3 at 41s, and then `rest` happens at 42s.
fn after_restoring(rest: [Event], config: Config = :factory) -> Rule? {
  var history: List<(Duration, Event)> = [
    (41s, :arrived(request(3, :confirm))),
    (41s, :trial_kept(0, 3, config)),
  ]
  for event in rest { history.push((42s, event)) }
  in_rollback(history, config)
}

// The rollout is held because trial 2 reverted, and then `rest` happens at 20s.
fn after_revert(rest: [Event]) -> Rule? {
  var history: List<(Duration, Event)> = [
    (10s, revert),
    (11s, :arrived(report(2, :reverted))),
    (11s, :held(:rollout, 0, :reverted)),
  ]
  for event in rest { history.push((20s, event)) }
  after_start(:dns, history)
}

test "fair rollbacks pass" {
  expect after_restoring([hear_back, move_back, finish_back]) is none
  expect after_restoring([:held(:rollback, 0, :unknown)]) is none
  expect after_revert([roll_back, finish_back]) is none
}

test "a rollback that moves on too soon, upward or from the wrong configuration is noticed" {
  expect after_restoring([move_back]) == :moves_on
  expect after_restoring([hear_back, finish_back]) == :moves_on
  expect after_restoring([hear_back, :moved_on(:rollout, 0, :factory)]) == :moves_on
  expect after_restoring([hear_back, move_back], config: :ntp) == :moves_on
  expect after_restoring([:held(:rollback, 0, :unknown), hear_back, move_back]) == :moves_on
  expect after_start(:dns, [(1s, confirm), (1s, keep), (2s, hear_kept), (2s, move_back)])
    == :moves_on
}

test "a rollback that begins at the wrong router is noticed" {
  expect after_revert([roll_back, offer_back]) == :moves_on
  expect after_revert([
    :retried(0),
    give_up,
    :retried(0),
    :held(:rollout, 0, :reverted),
    roll_back,
    finish_back,
  ]) == :moves_on
}

test "a rollback that's started without a hold, or isn't held or ended, is noticed" {
  expect after_start(:dns, [(10s, revert), (11s, roll_back), (11s, finish_back)]) == :holds
  expect after_restoring([hear_back, move_back]) == :holds
  expect after_restoring([:held(:rollback, 0, :unknown), offer_back]) == :holds

  undo = Event.trial_reverted(0, 3, :dns)
  hear_reverted = Event.arrived(report(3, :reverted))
  expect in_rollback([(50s, undo), (51s, hear_reverted), (51s, :held(:rollback, 0, :reverted))])
    is none
  expect in_rollback([(50s, undo), (51s, hear_reverted), (70s, :held(:rollback, 0, :unknown))])
    == :holds
}

test "a change that's still there after its rollback, or comes back, is noticed" {
  late_trial = Event.trial_started(0, 1, :dns)
  expect after_revert([late_trial, roll_back, finish_back]) == :restored
  expect after_revert([
    late_trial,
    :arrived(request(1, :confirm)),
    :trial_kept(0, 1, :dns),
    roll_back,
    finish_back,
  ]) == :restored
  expect after_revert([roll_back, finish_back, late_trial]) == :restored
  expect after_restoring([hear_back, move_back, finish_back, :rollout_started(:ntp), late_trial])
    == :restored
}

const probe: Event = :sent(request(2, :probe))
const close: Event = :held(:rollout, 0, :window_closed)

// A rollout's window opens at 100s and closes at 160s, and `rest` happens meanwhile or afterwards.
fn after_window_opens(rest: [(Duration, Event)]) -> Rule? {
  var history: List<(Duration, Event)> = [(100s, :rollout_started(:dns))]
  history.extend(rest)
  broken_rule(history, window: 60s)
}

test "a request may go out until the close, or later for a rollback or the next rollout" {
  expect after_window_opens([(159_999ms, probe), (160s, close)]) is none
  expect after_window_opens([
    (160s, close),
    (170s, :rollout_started(:ntp)),
    (170s, probe),
    (200s, give_up),
  ]) is none
  expect after_window_opens([
    (160s, close),
    (170s, roll_back),
    (170s, offer_back),
    (200s, :held(:rollback, 0, :unknown)),
  ]) is none
}

test "a request at or after the close is noticed, even after a retry or a crash" {
  expect after_window_opens([(160s, probe)]) == :in_window
  expect after_window_opens([(130s, give_up), (140s, :retried(0)), (161s, probe)]) == :in_window
  expect after_window_opens([
    (150s, :crashed(:controller)),
    (170s, :restarted(:controller)),
    (170s, probe),
  ]) == :in_window
}

test "a rollback that skips the router where the window closed is noticed" {
  expect after_window_opens([(160s, close), (170s, roll_back), (170s, finish_back)]) == :moves_on
}
