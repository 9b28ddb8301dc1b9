// The rules that each router follows. `now` is a reading of the router's own clock.
import ./configs { Config }
import ./messages { Answer, Request }

// All that survives a crash. It's written in one piece, before the router answers a request.
pub data Saved {
  confirmed: Config = :factory,
  newest_trial: Int = 0,   // Remembering this is what stops a repeated offer from reviving a trial.
  was_kept: Bool = false,  // whether the newest trial was confirmed
}

// A running trial is never saved, so a crash reverts it, and no timer has to outlive one.
pub data Trial { config: Config, deadline: Duration }

pub type Router { pub readonly saved: Saved, pub readonly trial: Trial? }
  claim if @trial is not none { not @saved.was_kept }

pub fn Router.boot(saved: Saved) -> Router {
  claim result.saved == saved and result.trial is none
  claim result.running() == saved.confirmed

  Router { saved, trial: none }
}

pub fn Router.running(self) -> Config {
  claim result == if @trial is some(trial) { trial.config } else { @saved.confirmed }

  @trial?.config else @saved.confirmed
}

// Reverts a trial whose time is up. The router's timer calls this at the trial's deadline.
pub fn Router.tick(edit self, now: Duration) {
  claim @saved == old @saved
  claim if old @trial is some(trial) and now < trial.deadline {
    @trial == trial
  } else {
    @trial is none and @running() == old @saved.confirmed
  }

  if @trial is some(trial) and now >= trial.deadline { @trial = none }
}

spec fn has_time_left(router: Router, now: Duration) -> Bool {
  router.trial is some(trial) and now < trial.deadline
}

// Whether the request names the trial that's running, and has come before its deadline.
spec fn is_in_time(router: Router, request: Request, now: Duration) -> Bool {
  has_time_left(router, now) and request.trial == router.saved.newest_trial
}

// Returns the answer, which is about the request's trial, or none if the request is ignored.
pub fn Router.receive(edit self, request: Request, now: Duration) -> Answer? {
  // A timely confirmation keeps the trial that it names. Nothing else changes what's confirmed.
  claim if request.ask is :confirm and is_in_time(old self, request, now) {
    @saved.confirmed == (old self).running() and @trial is none and result == :kept
  } else {
    @saved.confirmed == old @saved.confirmed
  }

  // A trial is either the one from before, with the same deadline and time still left, or one with
  // a higher number than any before it, which runs what was offered for as long as was offered.
  claim @saved.newest_trial >= old @saved.newest_trial
  claim if @trial is some(trial) {
    if @saved.newest_trial == old @saved.newest_trial {
      old @trial == trial and now < trial.deadline
    } else {
      @saved.newest_trial == request.trial
        and request.ask is :offer(config, limit)
        and trial == Trial { config, deadline: now + limit }
    }
  }

  // Nothing but its own confirmation ends or alters a trial that has time left.
  claim if has_time_left(old self, now)
      and not (request.ask is :confirm and request.trial == old @saved.newest_trial) {
    self == old self
  }

  // Otherwise a newer offer is always taken, and no other request changes what's saved.
  claim if not has_time_left(old self, now) {
    if request.ask is :offer(_, _) and request.trial > old @saved.newest_trial {
      @saved.newest_trial == request.trial and @trial is not none
    } else {
      @saved == old @saved and @trial is none
    }
  }

  // It answers about its newest trial and no other, and says how that trial stands.
  claim (result is not none) == (request.trial == @saved.newest_trial)
  claim if result is some(answer) {
    match answer {
      :started => @trial is not none and request.ask is :offer(_, _)
      :reachable => @trial is not none and request.ask is :probe
      :kept => @trial is none and @saved.was_kept
      :reverted => @trial is none and not @saved.was_kept
    }
  }

  // The timer may be late, and a confirmation mustn't slip in ahead of it.
  @tick(now)

  if request.ask is :offer(config, limit)
      and request.trial > @saved.newest_trial
      and @trial is none {
    @saved = Saved { ..@saved, newest_trial: request.trial, was_kept: false }
    @trial = Trial { config, deadline: now + limit }
  }

  if request.trial != @saved.newest_trial { return none }
  trial = @trial else return if @saved.was_kept { :kept } else { :reverted }

  match request.ask {
    :offer(_, _) => :started
    :probe => :reachable
    :confirm => {
      @saved = Saved { ..@saved, confirmed: trial.config, was_kept: true }
      @trial = none
      :kept
    }
  }
}
