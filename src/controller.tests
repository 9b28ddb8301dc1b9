import ./messages { Answer, TrialId }

// Trial 1 of dns is under way on the first of two routers.
fn rolling(window: Window? = none) -> Controller {
  var controller = Controller.new(Settings { routers: 2, limit: 10s, window })
  expect controller.tick(0s) is none
  controller.start(:dns, 0s)
  expect controller.tick(0s) == offer(0, 1)
  controller
}

fn offer(router: Size, trial: TrialId, config: Config = :dns) -> Request {
  Request { router, trial, ask: :offer(config, 10s) }
}

// Gives the controller a report at 1ms, and returns what it then sends.
fn Controller.hear(edit self, router: Size, trial: TrialId, answer: Answer) -> Request? {
  @receive(Report { router, trial, answer }, 1ms)
  @tick(1ms)
}

fn Controller.has_finished(self, direction: Direction) -> Bool {
  @saved.direction == direction and @saved.status == :finished
}

test "each router in turn is offered a trial, probed and confirmed" {
  var controller = rolling()
  expect controller.hear(0, 1, :started) == Request { router: 0, trial: 1, ask: :probe }
  expect controller.hear(0, 1, :reachable) == Request { router: 0, trial: 1, ask: :confirm }
  expect controller.hear(0, 1, :kept) == offer(1, 2)
  expect controller.hear(1, 2, :started)?.ask == :probe
  expect controller.hear(1, 2, :reachable)?.ask == :confirm
  expect controller.hear(1, 2, :kept) is none
  expect controller.has_finished(:rollout) and controller.wake_at() is none
}

test "a repeated answer doesn't stand in for the probe's" {
  var controller = rolling()
  _ = controller.hear(0, 1, :started)
  expect controller.hear(0, 1, :started) is none
  expect controller.tick(2s)?.ask == :probe
}

test "a report from another router or about another trial changes nothing" {
  var controller = rolling()
  (router, trial) = each((1, 1), (0, 2))
  expect controller.hear(router, trial, each(Answer.all)) is none
  expect controller == rolling()
}

test "a request is repeated until patience runs out, and then the outcome is unknown" {
  var controller = rolling()
  for second in 1..30 {
    expect controller.wake_at() == second * 1s
    expect controller.tick(second * 1s) == offer(0, 1)
  }

  expect controller.tick(30s) is none
  expect controller.saved.status == :held(:unknown)
}

// Fires the timer whenever it's due, and returns when the controller gave up. Meanwhile `answers`
// about the current trial arrive, one after each request.
fn Controller.wait_out(edit self, answers: [Answer]) -> Duration {
  var now = 0s, heard = 0
  while @wake_at() is some(at) {
    now = at
    if @tick(now) is some(request) and answers.get(heard) is some(answer) {
      now += 7ms
      @receive(Report { router: request.router, trial: request.trial, answer }, now)
      heard += 1
    }
  }

  expect @saved.status == :held(:unknown)
  now
}

test "progress and repeated answers don't put off the hold" {
  var controller = rolling()
  answers = List.filled_by(4, _ => each(Answer.started, Answer.reachable))
  expect controller.wait_out(answers) == 30s
}

test "patience starts afresh with the next router, a retry, a new rollout or a restart" {
  var controller = rolling()
  match each("next router", "retry", "new rollout", "restart") {
    "next router" => controller.receive(Report { router: 0, trial: 1, answer: :kept }, 5s)
    "retry" => {
      _ = controller.hear(0, 1, :reverted)
      controller.retry(5s)
    }
    "new rollout" => controller.start(:ntp, 5s)
    else => controller = Controller.boot(controller.settings, controller.saved, 5s)
  }

  expect controller.wait_out([]) == 35s
}

test "a hold outlasts late reports and a crash, until the operator retries with a new trial" {
  var controller = rolling(window: 1h)
  _ = controller.hear(0, 1, :kept)
  reason = each(Hold.all)
  controller.hold(reason)
  expect controller.hear(1, 2, each(Answer.all)) is none

  controller = Controller.boot(controller.settings, controller.saved, 0s)
  expect controller.tick(0s) is none
  expect controller.saved.status == :held(reason) and controller.saved.router == 1

  controller.retry(0s)
  expect controller.tick(0s) == offer(1, 3)
}

test "after a crash the controller asks about the same trial, and checks the link again" {
  var controller = rolling()
  _ = controller.hear(0, 1, :started)
  _ = controller.hear(0, 1, :reachable)
  controller = Controller.boot(controller.settings, controller.saved, 0s)
  expect controller.tick(0s) == offer(0, 1)
  if each(true, false) {
    expect controller.hear(0, 1, :started)?.ask == :probe
  } else {
    expect controller.hear(0, 1, :kept) == offer(1, 2)
  }
}

test "a retry does nothing unless the rollout is held" {
  var controller = rolling()
  controller.retry(1s)
  expect controller == rolling()
}

// Holds the current trial for this reason. A window has to be an hour long.
fn Controller.hold(edit self, reason: Hold) {
  _ = match reason {
    :reverted => @hear(@saved.router, @saved.trial, :reverted)
    :unknown => @tick(1m)
    :window_closed => @tick(1h)
  }

  expect @saved.status == :held(reason)
}

// A crash at this point mustn't change what comes next, so the test is run with and without one.
fn Controller.maybe_crash(edit self) {
  if each(true, false) { self = Controller.boot(@settings, @saved, 0s) }
}

test "a rollback begins at the held router unless each trial there was held as reverted" {
  var controller = rolling(window: 1h)
  _ = controller.hear(0, 1, :kept)
  holds = List.filled_by(2, _ => each(Hold.all))
  for reason in holds {
    controller.retry(0s)
    controller.hold(reason)
    controller.maybe_crash()
  }

  _ = controller.hear(1, 3, each(Answer.all))
  controller.roll_back(0s)
  expect controller.tick(0s)
    == offer(if holds == [:reverted, :reverted] { 0 } else { 1 }, 4, :factory)
}

test "an unknown outcome at an earlier router doesn't count against the held one" {
  var controller = rolling()
  controller.hold(:unknown)
  controller.retry(0s)
  _ = controller.hear(0, 2, :kept)
  controller.hold(:reverted)
  controller.roll_back(0s)
  expect controller.tick(0s) == offer(0, 4, :factory)
}

test "a rollback goes down to the first router, and can be held and retried on the way" {
  var controller = rolling()
  _ = controller.hear(0, 1, :kept)
  controller.hold(:unknown)
  controller.roll_back(0s)
  expect controller.hear(1, 2, :kept) == offer(1, 3, :factory)  // That report was about the change.
  expect controller.hear(1, 3, :kept) == offer(0, 4, :factory)

  controller.hold(each(Hold.reverted, Hold.unknown))  // A rollback has no window.
  controller.maybe_crash()
  controller.roll_back(0s)  // This is no way past a held rollback.
  expect controller.hear(0, 4, :kept) is none
  expect controller.saved.direction == :rollback and controller.saved.status is :held(_)

  controller.retry(0s)
  controller.maybe_crash()
  expect controller.tick(0s) == offer(0, 5, :factory)
  expect controller.hear(0, 5, :kept) is none
  controller.maybe_crash()
  expect controller.has_finished(:rollback) and controller.wake_at() is none
}

test "a rollback with no router to restore finishes at once, and uses no trial number" {
  var controller = rolling()
  controller.hold(:reverted)
  controller.roll_back(0s)
  expect controller.has_finished(:rollback) and controller.wake_at() is none

  controller.start(:dns, 0s)
  expect controller.tick(0s) == offer(0, 2)
}

test "a rollback restores the last rollout that finished, and not one that was rolled back" {
  var controller = rolling()
  _ = controller.hear(0, 1, :kept)
  _ = controller.hear(1, 2, :kept)
  for config in [Config.ntp, Config.vlan] {
    controller.maybe_crash()
    controller.start(config, 0s)
    controller.hold(:unknown)
    controller.roll_back(0s)
    trial = controller.saved.trial
    expect controller.tick(0s) == offer(0, trial, :dns)
    _ = controller.hear(0, trial, :kept)
  }
}

test "a rollback does nothing unless the rollout is held" {
  var controller = rolling()
  controller.roll_back(1s)
  expect controller == rolling()
}

test "the timer is set for the window's close, which holds the rollout at any stage" {
  var controller = rolling(window: 500ms)
  answers = [Answer.started, Answer.reachable, Answer.kept]
  for answer in answers[..each(0..=3)] { _ = controller.hear(0, 1, answer) }
  expect controller.tick(499ms) is none and controller.wake_at() == 500ms
  expect controller.tick(500ms) is none and controller.saved.status == :held(:window_closed)
  expect controller.wake_at() is none
}

test "the close comes before a request or an unknown outcome that's due at that moment" {
  close: Window = each(1s, 30s)
  var controller = rolling(window: close)
  expect controller.tick(close) is none and controller.saved.status == :held(:window_closed)
}

test "a retry, a crash or the next router doesn't move the close, and a new rollout has its own" {
  var controller = rolling(window: 1h)
  controller.hold(:reverted)
  controller.retry(5s)
  controller = Controller.boot(controller.settings, controller.saved, 6s)
  controller.receive(Report { router: 0, trial: 2, answer: :kept }, 7s)
  expect controller.saved.router == 1 and controller.saved.closes_at == 1h

  controller.start(:ntp, 8s)
  expect controller.saved.closes_at == 1h + 8s
}

test "a controller that was down at the close holds the rollout before it sends anything" {
  var controller = rolling(window: 5s)
  now = each(5s, 1m)
  controller = Controller.boot(controller.settings, controller.saved, now)
  expect controller.tick(now) is none and controller.saved.status == :held(:window_closed)
}

test "a rollout that's held or finished at the close stays as it is" {
  var controller = rolling(window: 1h)
  if each(true, false) {
    controller.hold(each(Hold.reverted, Hold.unknown))
  } else {
    _ = controller.hear(0, 1, :kept)
    _ = controller.hear(1, 2, :kept)
  }

  before = controller.saved
  expect controller.tick(1h) is none and controller.saved == before
}

test "a rollback has no window" {
  var controller = rolling(window: 1h)
  controller.hold(:window_closed)
  controller.roll_back(2h)
  expect controller.tick(2h) == offer(0, 2, :factory)
  expect controller.tick(4h) is none and controller.saved.status == :held(:unknown)
}
