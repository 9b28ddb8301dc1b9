// How the operator left each rollout.
import ./configs { Config }
import ./controller { Hold }

pub data HeldAt { router: Size, reason: Hold }

pub type Ending =
  | finished
  | abandoned(HeldAt)
  | rolled_back(HeldAt, earlier: Config)
  | rollback_held(rollout: HeldAt, rollback: HeldAt)

pub data Outcome { config: Config, ending: Ending }
