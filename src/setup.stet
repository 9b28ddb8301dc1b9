// All that decides how a simulated run goes.
import ./configs { Config }
import ./controller { Settings }
import ./network { Network, Percent }

pub data Scenario {
  configs: List<Config>,     // The operator rolls these out, one after another.
  retries: Size,             // how many times the operator retries at each router before giving up
  rolls_back: Bool = false,  // whether they then roll the change back, or just abandon it
  settings: Settings,
  network: Network,
  crash: Percent,  // each trial's chance of bringing a crash of its router, and of the controller
  seed: Int,
}

// The "six limits" that users are told of: the most that a straggler is late, or a node is down.
// That's long enough to outlast a trial and the controller's patience, and to end in a later trial.
pub fn Scenario.longest_fault(self) -> Duration { @settings.limit * 6 }
