// The rules that the controller follows. `now` is a reading of the controller's own clock.
//
// For each router in turn it offers a trial, probes the router over the trial's configuration, and
// then confirms. It repeats the current request until there's an answer or its patience runs out.
import ./configs { Config }
import ./messages { Ask, Report, Request }

pub type Limit = Duration where 10ms <= it <= 1h, "must be from 10ms to 1h"

// The controller is given these each time that it boots.
pub data Settings { routers: Size, limit: Limit }

fn Settings.resend_interval(self) -> Duration { @limit / 10 }

// One limit for an earlier trial to end, one for this trial, and one to hear how it went.
pub fn Settings.patience(self) -> Duration { @limit * 3 }

pub type Hold = reverted | unknown

// All that survives a crash. It's written in one piece, before the controller sends a request.
pub data Saved {
  config: Config,  // what the latest rollout installs
  done: Size,      // how many routers have kept it, which is also the index of the next one
  trial: Int,      // the latest trial's number, or 0 before the first
  hold: Hold?,
} where trial >= 0

pub type Stage = offering | probing | confirming

pub type Controller {
  pub readonly settings: Settings,
  pub readonly saved: Saved,
  pub readonly stage: Stage,
  send_at: Duration,
  give_up_at: Duration,
}

// A new fleet looks like one where the factory configuration has been rolled out.
pub fn Controller.new(settings: Settings) -> Controller {
  saved = Saved { config: :factory, done: settings.routers, trial: 0, hold: none }
  Controller.boot(settings, saved, 0s)
}

// After a crash it offers the same trial again. That's harmless, and the router's answer says how
// far the trial had got.
pub fn Controller.boot(settings: Settings, saved: Saved, now: Duration) -> Controller {
  claim result.saved == saved and result.stage == :offering

  Controller {
    settings,
    saved,
    stage: :offering,
    send_at: now,
    give_up_at: now + settings.patience(),
  }
}

pub fn Controller.is_rolling(self) -> Bool {
  @saved.trial > 0 and @saved.hold is none and @saved.done < @settings.routers
}

// When `tick` next has something to do, or none if the rollout is finished or held.
pub fn Controller.wake_at(self) -> Duration? {
  if @is_rolling() { min(@send_at, @give_up_at) } else { none }
}

fn Controller.begin_trial(edit self, config: Config, router: Size, now: Duration) {
  saved = Saved { config, done: router, trial: @saved.trial + 1, hold: none }
  self = Controller.boot(@settings, saved, now)
}

// The operator starts a rollout at the first router, abandoning any earlier one.
pub fn Controller.start(edit self, config: Config, now: Duration) { @begin_trial(config, 0, now) }

// The operator releases a hold, and the same router gets a new trial.
pub fn Controller.retry(edit self, now: Duration) {
  if @saved.hold is not none { @begin_trial(@saved.config, @saved.done, now) }
}

// Returns the request that's due, if there is one.
pub fn Controller.tick(edit self, now: Duration) -> Request? {
  // Silence never moves the rollout on, and too much of it holds the rollout.
  claim if (old self).is_rolling() and now >= old @give_up_at {
    @saved == Saved { ..old @saved, hold: :unknown }
  } else {
    @saved == old @saved
  }

  // Only the current router is sent anything, and a held rollout stays as it is and sends nothing.
  claim if old @saved.hold is not none { @saved == old @saved }
  claim if result is some(request) {
    @saved.hold is none and request.router == @saved.done and request.trial == @saved.trial
  }

  if not @is_rolling() { return none }
  if now >= @give_up_at {
    @saved.hold = :unknown
    return none
  }

  if now < @send_at { return none }
  @send_at = now + @settings.resend_interval()
  ask: Ask = match @stage {
    :offering => :offer(@saved.config, @settings.limit)
    :probing => :probe
    :confirming => :confirm
  }

  Request { router: @saved.done, trial: @saved.trial, ask }
}

pub fn Controller.receive(edit self, report: Report, now: Duration) {
  spec was = old @saved
  spec counts = (old self).is_rolling() and report.router == was.done and report.trial == was.trial

  // It moves on exactly when the current router says that it kept the current trial.
  claim @saved.done == if counts and report.answer == :kept { was.done + 1 } else { was.done }

  // No report moves or releases a held rollout.
  claim if was.hold is not none { @saved == was }

  // It holds when that router reverted.
  claim @saved.hold
    == if counts and report.answer == :reverted { some(Hold.reverted) } else { was.hold }

  if not @is_rolling() or report.router != @saved.done or report.trial != @saved.trial { return }

  match report.answer {
    :started => if @stage == :offering { @enter(:probing, now) }
    :reachable => if @stage == :probing { @enter(:confirming, now) }
    :reverted => @saved.hold = :reverted
    :kept => {
      @saved.done += 1
      if @is_rolling() { @begin_trial(@saved.config, @saved.done, now) }
    }
  }
}

fn Controller.enter(edit self, stage: Stage, now: Duration) {
  @stage = stage
  @send_at = now
}
