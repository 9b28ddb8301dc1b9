// The rules that the controller follows. `now` is a reading of the controller's own clock.
//
// For each router in turn it offers a trial, probes the router over the trial's configuration, and
// then confirms. It repeats the current request until there's an answer or its patience runs out.
import ./configs { Config }
import ./messages { Ask, Report, Request }

pub type Limit = Duration where 10ms <= it <= 1h, "must be from 10ms to 1h"

// The controller is given these each time that it boots.
pub data Settings { routers: Size, limit: Limit }

fn Settings.resend_interval(self) -> Duration { @limit / 10 }

// One limit for an earlier trial to end, one for this trial, and one to hear how it went.
pub fn Settings.patience(self) -> Duration { @limit * 3 }

pub type Hold = reverted | unknown

// All that survives a crash. It's written in one piece, before the controller sends a request.
pub data Saved {
  config: Config,  // what the latest rollout installs
  done: Size,      // how many routers have kept it, which is also the index of the next one
  trial: Int,      // the latest trial's number, or 0 before the first
  hold: Hold?,
} where trial >= 0

pub type Stage = offering | probing | confirming

pub type Controller {
  pub readonly settings: Settings,
  pub readonly saved: Saved,
  pub readonly stage: Stage,
  send_at: Duration,
  pub readonly give_up_at: Duration,
}
  // Once a trial has begun, nothing that the controller hears or does buys it more time, or less.
  claim every method {
    if @saved.trial == old @saved.trial { @give_up_at == old @give_up_at }
  }

  // Trial numbers never go back, so none is used twice.
  claim every method {
    @saved.trial >= old @saved.trial and @settings == old @settings
  }

// A request is due at once, and the outcome will be unknown three limits from now.
spec fn Controller.is_fresh(self, now: Duration) -> Bool {
  @stage == :offering and @send_at == now and @give_up_at == now + @settings.limit * 3
}

// A new fleet looks like one where the factory configuration has been rolled out.
pub fn Controller.new(settings: Settings) -> Controller {
  claim result.settings == settings

  saved = Saved { config: :factory, done: settings.routers, trial: 0, hold: none }
  Controller.boot(settings, saved, 0s)
}

// After a crash it offers the same trial again. That's harmless, and the router's answer says how
// far the trial had got.
pub fn Controller.boot(settings: Settings, saved: Saved, now: Duration) -> Controller {
  claim result.settings == settings and result.saved == saved and result.is_fresh(now)

  Controller {
    settings,
    saved,
    stage: :offering,
    send_at: now,
    give_up_at: now + settings.patience(),
  }
}

pub fn Controller.is_rolling(self) -> Bool {
  // The other claims lean on this: a rollout that has begun only ever stops held or finished.
  claim result
    == not (@saved.trial == 0 or @saved.hold is not none or @saved.done >= @settings.routers)

  @saved.trial > 0 and @saved.hold is none and @saved.done < @settings.routers
}

// When `tick` next has something to do, or none if the rollout is finished or held.
pub fn Controller.wake_at(self) -> Duration? {
  // A rollout that's under way always has a timer, and doesn't sleep past the end of its patience.
  claim (result is not none) == @is_rolling()
  claim if result is some(at) { at <= @give_up_at and at <= @send_at }

  if @is_rolling() { min(@send_at, @give_up_at) } else { none }
}

fn Controller.begin_trial(edit self, config: Config, router: Size, now: Duration) {
  saved = Saved { config, done: router, trial: @saved.trial + 1, hold: none }
  self = Controller.boot(@settings, saved, now)
}

// The operator starts a rollout at the first router, abandoning any earlier one.
pub fn Controller.start(edit self, config: Config, now: Duration) {
  claim @saved == Saved { config, done: 0, trial: old @saved.trial + 1, hold: none }
  claim @is_fresh(now)

  @begin_trial(config, 0, now)
}

// The operator releases a hold, and the same router gets a new trial.
pub fn Controller.retry(edit self, now: Duration) {
  claim if old @saved.hold is not none {
    @saved == Saved { ..old @saved, trial: old @saved.trial + 1, hold: none } and @is_fresh(now)
  } else {
    self == old self
  }

  if @saved.hold is not none { @begin_trial(@saved.config, @saved.done, now) }
}

// Returns the request that's due, if there is one.
pub fn Controller.tick(edit self, now: Duration) -> Request? {
  // Silence never moves the rollout on, and too much of it holds the rollout.
  claim if (old self).is_rolling() and now >= old @give_up_at {
    @saved == Saved { ..old @saved, hold: :unknown }
  } else {
    @saved == old @saved
  }

  // Only the current router is sent anything, and a held rollout stays as it is and sends nothing.
  claim if old @saved.hold is not none { @saved == old @saved }
  claim if result is some(request) {
    @saved.hold is none and request.router == @saved.done and request.trial == @saved.trial
  }

  // Until it gives up, it repeats its request every tenth of the limit, and offers the whole limit.
  claim (result is not none) == ((old self).is_rolling() and old @send_at <= now < old @give_up_at)
  claim @stage == old @stage
  claim @send_at == if result is none { old @send_at } else { now + @settings.limit / 10 }
  claim if result?.ask is some(:offer(config, limit)) {
    config == @saved.config and limit == @settings.limit
  }

  if not @is_rolling() { return none }
  if now >= @give_up_at {
    @saved.hold = :unknown
    return none
  }

  if now < @send_at { return none }
  @send_at = now + @settings.resend_interval()
  ask: Ask = match @stage {
    :offering => :offer(@saved.config, @settings.limit)
    :probing => :probe
    :confirming => :confirm
  }

  Request { router: @saved.done, trial: @saved.trial, ask }
}

pub fn Controller.receive(edit self, report: Report, now: Duration) {
  spec was = old @saved
  spec counts = (old self).is_rolling() and report.router == was.done and report.trial == was.trial

  // It moves on exactly when the current router says that it kept the current trial.
  claim @saved.done == if counts and report.answer == :kept { was.done + 1 } else { was.done }

  // No report moves or releases a held rollout.
  claim if was.hold is not none { @saved == was }

  // It holds when that router reverted.
  claim @saved.hold
    == if counts and report.answer == :reverted { some(Hold.reverted) } else { was.hold }

  // Only moving on to another router begins a new trial, which is of the same configuration.
  claim @saved.config == was.config
  claim if was.done < @saved.done < @settings.routers {
    @saved.trial == was.trial + 1 and @is_fresh(now)
  } else {
    @saved.trial == was.trial
  }

  // Any other report changes nothing at all, unless it's the answer that the stage is waiting for.
  claim if counts and report.answer == :started and old @stage == :offering {
    @stage == :probing and @send_at == now
  } else if counts and report.answer == :reachable and old @stage == :probing {
    @stage == :confirming and @send_at == now
  } else if not (counts and report.answer is :kept | :reverted) {
    self == old self
  }

  if not @is_rolling() or report.router != @saved.done or report.trial != @saved.trial { return }

  match report.answer {
    :started => if @stage == :offering { @enter(:probing, now) }
    :reachable => if @stage == :probing { @enter(:confirming, now) }
    :reverted => @saved.hold = :reverted
    :kept => {
      @saved.done += 1
      if @is_rolling() { @begin_trial(@saved.config, @saved.done, now) }
    }
  }
}

fn Controller.enter(edit self, stage: Stage, now: Duration) {
  @stage = stage
  @send_at = now
}
