// Scenarios for tests that have to hold of every run.
import ./configs { Config }
import ./controller { Limit, Settings, Window }
import ./network { Delay, Network, Percent }
import ./setup { Scenario }

// These make the lives of trials and messages overlap in every way.
pub table Pace | limit: Limit | delay: Delay {
  ties         | 10ms         | 3ms
  tight        | 1s           | 400ms
  easy         | 10s          | 200ms
  hopeless     | 1s           | 5s
}

pub type Few = Int where 1 <= it <= 5

pub data Sample {
  configs: [Config; 3],
  routers: Few,
  retries: Few,
  pace: Pace,
  chances: [Percent; 4],
  seed: Int,
}

pub fn Sample.scenario(self) -> Scenario {
  [loss, repeat, straggle, crash] = @chances
  Scenario {
    configs: copy @configs[..],
    retries: @retries - 1,
    settings: Settings { routers: @routers, limit: @pace.limit },
    network: Network { loss, repeat, straggle, delay: @pace.delay },
    crash,
    seed: @seed,
  }
}

// The scenario as it is, and with an operator who rolls back.
pub fn both_ways(scenario: Scenario) -> List<Scenario> {
  [scenario, Scenario { ..scenario, rolls_back: true }]
}

// Generated samples lean toward mild faults, so these add plenty of crashes and stragglers.
pub fn stormy_scenarios() -> List<Scenario> {
  Pace.all.flat_map(pace => List.filled_by(50, seed => {
    configs: [Config; 3] = [:dns, :gateway, :vlan]
    Sample { configs, routers: 3, retries: 3, pace, chances: [20, 40, 30, 60], seed }.scenario()
  }))
}

pub fn with_window(scenario: Scenario, window: Window) -> Scenario {
  Scenario { ..scenario, settings: Settings { ..scenario.settings, window } }
}

// A window's length in tenths of the limit, so that it often closes just as a timer is due.
pub type Tenths = Int where 1 <= it <= 200

pub fn Sample.windowed(self, tenths: Tenths) -> Scenario {
  with_window(@scenario(), @pace.limit / 10 * tenths)
}

pub fn stormy_windows() -> List<Scenario> {
  stormy_scenarios()
    .map(stormy => with_window(stormy, stormy.settings.limit / 10 * (1 + stormy.seed * 3)))
}
