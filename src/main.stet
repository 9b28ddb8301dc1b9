// The command that drives the simulation.
import cli
import io
import ./audit
import ./configs { Config }
import ./controller { Limit, Settings, Window }
import ./narration
import ./network { Delay, Network, Percent }
import ./outcomes { Verdict, verdict }
import ./setup { Scenario }
import ./simulation
import ./tally { Tally }

const exit_output_lost: u8 = 3
const exit_rule_broken: u8 = 4

table exit_code(ended: Verdict) -> u8 {
  :all_finished     => 0
  :rollout_given_up => 1
  :rollback_held    => 5
}

// Simulates a controller that rolls out trial configurations to routers, over a bad network.
data CommandLine {
  command: Command,
  routers: Routers = 4,    // how many routers there are
  limit: Limit = 10s,      // how long a trial lasts unless it's confirmed
  retries: Size = 0,       // how often the operator retries a held router
  rollback: Bool = false,  // roll back a rollout that the operator gives up on
  window: Window? = none,  // hold each rollout this long after it starts
  loss: Percent = 10,      // the chance that a message is lost
  repeat: Percent = 10,    // the chance that it arrives twice
  straggle: Percent = 5,   // the chance that it's up to six limits late
  delay: Delay = 200ms,    // the longest that it takes otherwise
  crash: Percent = 10,     // the chance of a crash during or after each trial
  seed: Int = 1,           // the same seed gives the same run
}

type Command =
  | run(configs: Configs, Run)      // roll out each configuration in turn, and show what happens
  | sweep(configs: Configs, Sweep)  // do that with many seeds, and count what happens
  | configs                         // list the made-up configurations

data Run {
  messages: Bool,  // show every message too
  quiet: Bool,     // show only how it ended
} where not (messages and quiet), "--messages and --quiet don't go together"

data Sweep {
  runs: Runs = 1000,  // how many seeds to try, from --seed up
}

type Runs = Int where it >= 1
type Routers = Int where 1 <= it <= 1_000_000  // Every router and message is kept in memory.
type Configs = List<Config> where it.size > 0

CommandLine is cli.Cli {
  command as "COMMAND",
  loss as "--loss PERCENT",
  repeat as "--repeat PERCENT",
  straggle as "--straggle PERCENT",
  crash as "--crash PERCENT"
}

Run is cli.Cli { messages as "-m --messages", quiet as "-q --quiet" }

fn CommandLine.scenario(self, configs: [Config]) -> Scenario {
  Scenario {
    configs: copy configs,
    retries: @retries,
    rolls_back: @rollback,
    settings: Settings { routers: @routers, limit: @limit, window: @window },
    network: Network { loss: @loss, repeat: @repeat, straggle: @straggle, delay: @delay },
    crash: @crash,
    seed: @seed,
  }
}

fn run(scenario: Scenario, options: Run) -> u8 {
  // The exit code is 5 if a rollback was left held. Otherwise it's 0 if all of the rollouts
  // finished, and 1 if any was left held or rolled back.
  claim if succeeds {
    any audit.play(_, _) returned ended {
      result
        == if ended.operator.outcomes.any(outcome => outcome.ending is :rollback_held(_, _)) {
          5
        } else if ended.operator.outcomes.all(outcome => outcome.ending == :finished) {
          0
        } else {
          1
        }
    }
  }

  var code: u8 = 0  // with_stdout can't return a value.
  io.with_stdout(add => {
    ended = audit.play(scenario, entry => {
      is_shown = if entry.event.is_traffic() { options.messages } else { not options.quiet }
      if is_shown { add(narration.timeline_line(entry)) }
    })

    if not options.quiet { add("\n") }
    add(narration.summary(ended))
    code = exit_code(verdict(ended.operator.outcomes))
  })

  code
}

fn sweep(take scenario: Scenario, options: Sweep) -> u8 {
  last_seed = scenario.seed.checked_add(options.runs - 1)
    else return cli.report(cli.invalid("rollout", "--seed is too large for so many --runs"))

  var tally = Tally(scenario)
  for seed in scenario.seed..=last_seed {
    scenario.seed = seed
    tally.add_run(scenario)
  }

  io.write_stdout(tally.report())
  0
}

// cli can print the help by itself, but then losing it would exit with the code for a panic.
fn help_or_refuse(stop: cli.Error) -> u8 {
  if stop.reason != :help { return cli.report(stop) }
  io.write_stdout(stop.help.map(line => "{line}\n").join(""))
  0
}

fn perform() -> u8 {
  rollout = cli.read<CommandLine>("rollout", prints_help: false) catch e {
    return help_or_refuse(e)
  }

  match rollout.command {
    :run(configs, options) => run(rollout.scenario(configs), options)
    :sweep(configs, options) => sweep(rollout.scenario(configs), options)
    :configs => {
      io.write_stdout(narration.config_list())
      0
    }
  }
}

// No command can run a simulation that the audit doesn't watch.
claim never uses simulation.Simulation.next except [audit.play]

fn main() -> u8 {
  // A broken rule ends in exit code 4, unless output was lost too and that's reported in its place.
  claim audit.Audit.check never failed or result == 4 or perform failed io.Error(_)
  claim if perform failed io.Error(_) { result == 3 }
  claim every run(_, _) returned code { result == code }

  perform() catch e {
    match e {
      io.Error(error) => io.report(exit_output_lost, "rollout: {error}")
      audit.Breach(breach) => io.report(
        exit_rule_broken,
        "rollout: with seed {breach.seed}, a rule was broken at {breach.at}: {breach.rule.wording}",
      )
    }
  }
}
