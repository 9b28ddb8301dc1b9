// All that decides how a simulated run goes.
import ./configs { Config }
import ./controller { Settings }
import ./network { Network, Percent }

pub data Scenario {
  configs: List<Config>,     // The operator rolls these out, one after another.
  retries: Size,             // how many times the operator retries at each router before giving up
  rolls_back: Bool = false,  // whether they then roll the change back, or just abandon it
  settings: Settings,
  network: Network,
  crash: Percent,  // each trial's chance of bringing a crash of its router, and of the controller
  seed: Int,
}
