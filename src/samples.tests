// Scenarios for the tests, and a way to run them.
import ./audit
import ./configs { Config }
import ./controller { Limit, Settings, Window }
import ./events { Entry }
import ./network { Delay, Network, Percent }
import ./outcomes { Outcome }
import ./router { Router }
import ./setup { Scenario }

pub const perfect = Network { loss: 0, repeat: 0, straggle: 0, delay: 1ms }
pub const rough = Network { loss: 30, repeat: 30, straggle: 20, delay: 500ms }

pub fn scenario(configs: [Config], network: Network = perfect, seed: Int = 1) -> Scenario {
  Scenario {
    configs: copy configs,
    retries: 0,
    settings: Settings { routers: 4, limit: 10s },
    network,
    crash: 0,
    seed,
  }
}

pub data Run {
  scenario: Scenario,
  entries: List<Entry>,
  outcomes: List<Outcome>,
  routers: List<Router>,  // as they were left
}

// Runs to the end. Fails if the audit finds that a rule was broken.
pub fn run_of(scenario: Scenario) -> Run {
  var entries = List<Entry>()
  ended = audit.play(scenario, entry => entries.push(entry))
  Run { scenario, entries, outcomes: ended.operator.outcomes, routers: ended.fleet.routers }
}

pub fn Run.without_traffic(self) -> List<Entry> {
  @entries.filter(entry => not entry.event.is_traffic())
}

pub fn Run.running(self) -> List<Config> { @routers.map(node => node.running()) }

// These make the lives of trials and messages overlap in every way.
pub table Pace | limit: Limit | delay: Delay {
  ties         | 10ms         | 3ms
  tight        | 1s           | 400ms
  easy         | 10s          | 200ms
  hopeless     | 1s           | 5s
}

pub type Few = Int where 1 <= it <= 5

pub data Sample {
  configs: [Config; 3],
  routers: Few,
  retries: Few,
  pace: Pace,
  chances: [Percent; 4],
  seed: Int,
}

pub fn Sample.scenario(self) -> Scenario {
  [loss, repeat, straggle, crash] = @chances
  Scenario {
    configs: copy @configs[..],
    retries: @retries - 1,
    settings: Settings { routers: @routers, limit: @pace.limit },
    network: Network { loss, repeat, straggle, delay: @pace.delay },
    crash,
    seed: @seed,
  }
}

// The scenario as it is, and with an operator who rolls back.
pub fn both_ways(scenario: Scenario) -> List<Scenario> {
  [scenario, Scenario { ..scenario, rolls_back: true }]
}

// Generated samples lean toward mild faults, so these add plenty of crashes and stragglers.
pub fn stormy_scenarios() -> List<Scenario> {
  Pace.all.flat_map(pace => List.filled_by(50, seed => {
    configs: [Config; 3] = [:dns, :gateway, :vlan]
    Sample { configs, routers: 3, retries: 3, pace, chances: [20, 40, 30, 60], seed }.scenario()
  }))
}

pub fn with_window(scenario: Scenario, window: Window) -> Scenario {
  Scenario { ..scenario, settings: Settings { ..scenario.settings, window } }
}

// A window's length in tenths of the limit, so that it often closes just as a timer is due.
pub type Tenths = Int where 1 <= it <= 200

pub fn Sample.windowed(self, tenths: Tenths) -> Scenario {
  with_window(@scenario(), @pace.limit / 10 * tenths)
}

pub fn stormy_windows() -> List<Scenario> {
  stormy_scenarios()
    .map(stormy => with_window(stormy, stormy.settings.limit / 10 * (1 + stormy.seed * 3)))
}
