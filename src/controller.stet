// The rules that the controller follows. `now` is a reading of the controller's own clock.
//
// For each router in turn it offers a trial, probes the router over the trial's configuration, and
// then confirms. It repeats the current request until there's an answer or its patience runs out.
// A rollback does the same with the earlier configuration, and takes the routers in reverse.
// A rollout may have a window, and is held when that closes.
import ./configs { Config }
import ./messages { Ask, Report, Request }

pub type Limit = Duration where 10ms <= it <= 1h, "must be from 10ms to 1h"
pub type Window = Duration where 1ms <= it <= 1000h, "must be from 1ms to 1000h"

// The controller is given these each time that it boots.
pub data Settings { routers: Size, limit: Limit, window: Window? = none }

fn Settings.resend_interval(self) -> Duration { @limit / 10 }

// One limit for an earlier trial to end, one for this trial, and one to hear how it went.
fn Settings.patience(self) -> Duration { @limit * 3 }

pub type Hold = reverted | unknown | window_closed
pub type Direction = rollout | rollback
pub type Status = under_way | held(Hold) | finished

// All that survives a crash. It's written in one piece, before the controller sends a request.
pub data Saved {
  config: Config,   // what the latest rollout installs
  earlier: Config,  // what the last rollout to finish before it installed
  direction: Direction = :rollout,
  status: Status,
  router: Size,  // the index of the current router, or of the last one that was current
  trial: Int,    // the latest trial's number, or 0 before the first

  // Whether the current router may have `config`, whatever it reports of the latest trial.
  may_have_change: Bool = false,
  closes_at: Duration? = none,  // when the rollout's window closes; a rollback has none
} where trial >= 0

pub spec fn Saved.is_rolled_out(self) -> Bool { @direction == :rollout and @status == :finished }
pub spec fn Saved.is_rolled_back(self) -> Bool { @direction == :rollback and @status == :finished }

pub fn Saved.is_window_closed(self, now: Duration) -> Bool {
  @closes_at is some(close) and now >= close
}

// What the current router is offered.
pub fn Saved.target(self) -> Config {
  if @direction == :rollout { @config } else { @earlier }
}

pub type Stage = offering | probing | confirming

pub type Controller {
  pub readonly settings: Settings,
  pub readonly saved: Saved,
  pub readonly stage: Stage,
  send_at: Duration,
  pub readonly give_up_at: Duration,
}
  // Once a trial has begun, nothing that the controller hears or does buys it more time, or less.
  claim every method {
    if @saved.trial == old @saved.trial { @give_up_at == old @give_up_at }
  }

  // Trial numbers never go back, so none is used twice.
  claim every method {
    @saved.trial >= old @saved.trial and @settings == old @settings
  }

// A request is due at once, and the outcome will be unknown three limits from now.
spec fn Controller.is_fresh(self, now: Duration) -> Bool {
  @stage == :offering and @send_at == now and @give_up_at == now + @settings.limit * 3
}

// A new fleet looks like one where the factory configuration has been rolled out.
pub fn Controller.new(settings: Settings) -> Controller {
  claim result.settings == settings

  saved = Saved { config: :factory, earlier: :factory, status: :finished, router: 0, trial: 0 }

  Controller.boot(settings, saved, 0s)
}

// After a crash it offers the same trial again. That's harmless, and the router's answer says how
// far the trial had got.
pub fn Controller.boot(settings: Settings, saved: Saved, now: Duration) -> Controller {
  claim result.settings == settings and result.saved == saved and result.is_fresh(now)

  Controller {
    settings,
    saved,
    stage: :offering,
    send_at: now,
    give_up_at: now + settings.patience(),
  }
}

// Whether a rollout or a rollback is under way.
pub fn Controller.is_rolling(self) -> Bool {
  // The other claims lean on this: once either has begun, it only ever stops held or finished.
  claim result == (@saved.status is not :held(_) | :finished)

  @saved.status == :under_way
}

// When `tick` next has something to do, or none if the rollout is finished or held. That's in the
// past if the window closed while the controller was down.
pub fn Controller.wake_at(self) -> Duration? {
  // A rollout that's under way always has a timer, and doesn't sleep past the end of its patience.
  claim (result is not none) == @is_rolling()
  claim if result is some(at) { at <= @give_up_at and at <= @send_at }

  if not @is_rolling() { return none }
  due = min(@send_at, @give_up_at)
  if @saved.closes_at is some(close) { min(due, close) } else { due }
}

fn Controller.begin_trial(edit self, now: Duration) {
  saved = Saved { ..@saved, trial: @saved.trial + 1, status: :under_way }
  self = Controller.boot(@settings, saved, now)
}

// The operator starts a rollout at the first router, abandoning any earlier one.
pub fn Controller.start(edit self, config: Config, now: Duration) {
  spec was = old @saved
  claim @saved == Saved {
    config,
    earlier: @saved.earlier,
    status: if @settings.routers == 0 { :finished } else { :under_way },
    router: 0,
    trial: was.trial + 1,
    closes_at: if @settings.window is some(window) { some(now + window) } else { none },
  }

  claim @is_fresh(now)

  // Only a rollout that reached every router becomes the one to go back to.
  claim @saved.earlier == if was.is_rolled_out() { was.config } else { was.earlier }

  earlier = match (@saved.direction, @saved.status) {
    (:rollout, :finished) => @saved.config
    else => @saved.earlier
  }

  closes_at = @settings.window.map(window => now + window)
  @saved = Saved { config, earlier, status: :under_way, router: 0, trial: @saved.trial, closes_at }
  @begin_trial(now)
  if @settings.routers == 0 { @saved.status = :finished }
}

// The operator releases a hold, and the same router gets a new trial.
pub fn Controller.retry(edit self, now: Duration) {
  spec was = old @saved
  claim if was.status is :held(_) {
    @saved == Saved { ..was, status: :under_way, trial: was.trial + 1 } and @is_fresh(now)
  } else {
    self == old self
  }

  if @saved.status is :held(_) { @begin_trial(now) }
}

// The operator gives up on a held rollout, and has its change taken off again.
pub fn Controller.roll_back(edit self, now: Duration) {
  spec was = old @saved
  spec first = if was.may_have_change { was.router } else { was.router - 1 }
  claim if was.status is not :held(_) or was.direction == :rollback {
    self == old self
  } else if first < 0 {
    @saved == Saved { ..was, direction: :rollback, status: :finished, closes_at: none }
  } else {
    @saved == Saved {
      ..was,
      direction: :rollback,
      status: :under_way,
      router: first,
      trial: was.trial + 1,
      may_have_change: true,
      closes_at: none,
    } and @is_fresh(now)
  }

  if @saved.status is not :held(_) or @saved.direction == :rollback { return }
  @saved.direction = :rollback
  @saved.closes_at = none

  // After an unknown outcome the router may have the change, even if a later trial reverted, since
  // it would have reverted to that change. Or a late offer may yet reach it.
  if @saved.may_have_change { @begin_trial(now) } else { @move_on(now) }
}

// Turns to the next router, or finishes if there is none.
fn Controller.move_on(edit self, now: Duration) {
  match @saved.direction {
    :rollout if @saved.router + 1 < @settings.routers => @saved.router += 1
    :rollback if @saved.router > 0 => @saved.router -= 1
    else => {
      @saved.status = :finished
      return
    }
  }

  // A rollout turns to a router that it hasn't touched, and a rollback to one that kept the change.
  @saved.may_have_change = @saved.direction == :rollback
  @begin_trial(now)
}

// Returns the request that's due, if there is one.
pub fn Controller.tick(edit self, now: Duration) -> Request? {
  spec is_closed = old @saved.closes_at is some(close) and now >= close

  // Silence never moves the rollout on, and too much of it holds the rollout. So does the window's
  // close, which comes first.
  claim if (old self).is_rolling() and is_closed {
    @saved == Saved { ..old @saved, status: :held(:window_closed), may_have_change: true }
  } else if (old self).is_rolling() and now >= old @give_up_at {
    @saved == Saved { ..old @saved, status: :held(:unknown), may_have_change: true }
  } else {
    @saved == old @saved
  }

  // Only the current router is sent anything, and only while its trial is under way.
  claim if result is some(request) {
    @saved.status == :under_way
      and request.router == @saved.router
      and request.trial == @saved.trial
  }

  // Until it gives up, it repeats its request every tenth of the limit, and offers the whole limit.
  claim (result is not none)
    == ((old self).is_rolling() and not is_closed and old @send_at <= now < old @give_up_at)
  claim @stage == old @stage
  claim @send_at == if result is none { old @send_at } else { now + @settings.limit / 10 }
  claim if result?.ask is some(:offer(config, limit)) {
    limit == @settings.limit
      and config == if @saved.direction == :rollback { @saved.earlier } else { @saved.config }
  }

  if not @is_rolling() { return none }
  has_closed = @saved.is_window_closed(now)
  if has_closed or now >= @give_up_at {
    @saved.status = :held(if has_closed { :window_closed } else { :unknown })

    // Either way, the router may yet keep the trial, or may have already.
    @saved.may_have_change = true
    return none
  }

  if now < @send_at { return none }
  @send_at = now + @settings.resend_interval()
  ask: Ask = match @stage {
    :offering => :offer(@saved.target(), @settings.limit)
    :probing => :probe
    :confirming => :confirm
  }

  Request { router: @saved.router, trial: @saved.trial, ask }
}

pub fn Controller.receive(edit self, report: Report, now: Duration) {
  spec was = old @saved
  spec counts =
    (old self).is_rolling() and report.router == was.router and report.trial == was.trial

  // It moves on exactly when the current router says that it kept the current trial, and holds when
  // that router reverted. A rollout goes up, and a rollback goes down. Only moving on to another
  // router begins a new trial, or forgets that the router may have the change.
  spec moves = counts and report.answer == :kept
  spec is_rollback = was.direction == :rollback
  spec next = if is_rollback { was.router - 1 } else { was.router + 1 }
  spec has_next = if is_rollback { next >= 0 } else { next < old @settings.routers }
  claim if moves and has_next {
    @saved == Saved { ..was, router: next, trial: was.trial + 1, may_have_change: is_rollback }
      and @is_fresh(now)
  } else if moves {
    @saved == Saved { ..was, status: :finished }
  } else if counts and report.answer == :reverted {
    @saved == Saved { ..was, status: :held(:reverted) }
  } else {
    @saved == was
  }

  // Any other report changes nothing at all, unless it's the answer that the stage is waiting for.
  claim if counts and report.answer == :started and old @stage == :offering {
    @stage == :probing and @send_at == now
  } else if counts and report.answer == :reachable and old @stage == :probing {
    @stage == :confirming and @send_at == now
  } else if not (counts and report.answer is :kept | :reverted) {
    self == old self
  }

  if not @is_rolling() or report.router != @saved.router or report.trial != @saved.trial { return }

  match report.answer {
    :started => if @stage == :offering { @enter(:probing, now) }
    :reachable => if @stage == :probing { @enter(:confirming, now) }
    :reverted => @saved.status = :held(:reverted)
    :kept => @move_on(now)
  }
}

fn Controller.enter(edit self, stage: Stage, now: Duration) {
  @stage = stage
  @send_at = now
}
