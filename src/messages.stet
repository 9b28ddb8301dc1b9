// What the controller and the routers say to each other. Every message names its trial, and none
// holds a time of day, so the nodes' clocks needn't agree.
import ./configs { Config }

// The controller numbers its trials 1, 2, 3 and so on, and never uses a number twice.
pub type TrialId = Int where it >= 1

pub type Ask =
  | offer(config: Config, limit: Duration)  // Run this, and revert unless it's confirmed in time.
  | probe                                   // Can you hear and answer me on the trial's settings?
  | confirm                                 // Keep it.

// `started` doesn't show that the link works, since the offer came in on the old configuration.
pub type Answer = started | reachable | kept | reverted

pub data Request { router: Size, trial: TrialId, ask: Ask }
pub data Report { router: Size, trial: TrialId, answer: Answer }
