// Scenarios for the tests, and a way to run them.
import ./audit
import ./configs { Config }
import ./controller { Limit, Settings, Window }
import ./events { Entry }
import ./network { Delay, Network, Percent }
import ./outcomes { Outcome }
import ./router { Router }
import ./setup { Scenario }

pub const perfect = Network { loss: 0, repeat: 0, straggle: 0, delay: 1ms }
pub const rough = Network { loss: 30, repeat: 30, straggle: 20, delay: 500ms }

pub fn scenario(configs: [Config], network: Network = perfect, seed: Int = 1) -> Scenario {
  Scenario {
    configs: copy configs,
    retries: 0,
    settings: Settings { routers: 4, limit: 10s },
    network,
    crash: 0,
    seed,
  }
}

pub data Run {
  scenario: Scenario,
  entries: List<Entry>,
  outcomes: List<Outcome>,
  routers: List<Router>,  // as they were left
}

// Runs to the end. Fails if the audit finds that a rule was broken.
pub fn run_of(scenario: Scenario) -> Run {
  var entries = List<Entry>()
  ended = audit.play(scenario, entry => entries.push(entry))
  Run { scenario, entries, outcomes: ended.operator.outcomes, routers: ended.fleet.routers }
}

pub fn Run.without_traffic(self) -> List<Entry> {
  @entries.filter(entry => not entry.event.is_traffic())
}

pub fn Run.running(self) -> List<Config> { @routers.map(node => node.running()) }

// These make the lives of trials and messages overlap in every way.
pub table Pace | limit: Limit | delay: Delay {
  ties         | 10ms         | 3ms
  tight        | 1s           | 400ms
  easy         | 10s          | 200ms
  hopeless     | 1s           | 5s
}

pub type FewRouters = Int where 1 <= it <= 5
pub type FewRetries = Int where 0 <= it <= 4

// A window's length in tenths of the limit, so that it often closes just as a timer is due.
pub type Tenths = Int where 1 <= it <= 200

pub data Sample {
  configs: [Config; 3],
  routers: FewRouters,
  retries: FewRetries,
  pace: Pace,
  chances: [Percent; 4],
  window_tenths: Tenths,
  seed: Int,
}

// It has no window and no rollback, so that a test can compare it with runs that do.
pub fn Sample.scenario(self) -> Scenario {
  [loss, repeat, straggle, crash] = @chances
  Scenario {
    configs: copy @configs[..],
    retries: @retries,
    settings: Settings { routers: @routers, limit: @pace.limit },
    network: Network { loss, repeat, straggle, delay: @pace.delay },
    crash,
    seed: @seed,
  }
}

pub fn Sample.window(self) -> Window { @pace.limit / 10 * @window_tenths }

// Generated samples lean toward mild faults, so this has plenty of crashes and stragglers.
pub fn storm(pace: Pace, seed: Int) -> Sample {
  Sample {
    configs: [:dns, :gateway, :vlan],
    routers: 3,
    retries: 2,
    pace,
    chances: [20, 40, 30, 60],
    window_tenths: 1 + seed * 3,
    seed,
  }
}
