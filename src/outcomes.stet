// How the operator left each rollout, and what that makes of the whole run.
import ./configs { Config }
import ./controller { Hold }

pub data HeldAt { router: Size, reason: Hold }

pub type Ending =
  | finished
  | abandoned(HeldAt)
  | rolled_back(HeldAt, earlier: Config)
  | rollback_held(rollout: HeldAt, rollback: HeldAt)

pub data Outcome { config: Config, ending: Ending }

pub type Verdict = all_finished | rollout_given_up | rollback_held

// A run is judged by its worst ending.
pub fn verdict(outcomes: [Outcome]) -> Verdict {
  if outcomes.any(outcome => outcome.ending is :rollback_held(_, _)) { return :rollback_held }
  if outcomes.any(outcome => outcome.ending != :finished) { return :rollout_given_up }
  :all_finished
}
