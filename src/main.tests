// These tests run the real main on a simulated machine.
import server/scenarios { CommandResult, run_command }

const perfect_network = "--loss 0 --repeat 0 --straggle 0 --delay 1ms --crash 0"

fn with_tool(scene: fn()) { scenarios.run(main, autostart: false, scene) }

test "run tells the story of a rollout that finishes and one that's held" with scenarios {
  stdout = """
       0.000s  operator    starts rolling out dns
       0.001s  router 1    starts trial 1 of dns
       0.005s  router 1    keeps dns, as trial 1 is confirmed
       0.006s  controller  hears that router 1 kept the change
       0.006s  controller  has finished rolling out dns
      10.006s  operator    starts rolling out shutdown
      10.007s  router 1    starts trial 2 of shutdown
      20.007s  router 1    reverts to dns, as trial 2 wasn't confirmed
      20.008s  controller  HOLDS the rollout: router 1 reverted

    dns: finished on 1 router
    shutdown: held, because router 1 reverted
    router 1 runs dns

    """
  with_tool(() => {
    expect run_command("run dns shutdown --routers 1 {perfect_network}")
      == CommandResult { exit_code: 1, stdout }
  })
}

const readme_run_until_restart = """
     0.000s  operator    starts rolling out vlan
     0.046s  router 1    starts trial 1 of vlan
     1.216s  router 1    keeps vlan, as trial 1 is confirmed
     1.286s  controller  hears that router 1 kept the change
     2.311s  router 2    starts trial 2 of vlan
     2.661s  router 2    keeps vlan, as trial 2 is confirmed
     2.788s  controller  hears that router 2 kept the change
     2.821s  router 3    crashes
     7.517s  router 3    restarts
     7.928s  router 3    starts trial 3 of vlan
     8.099s  controller  crashes
    17.928s  router 3    reverts to factory, as trial 3 wasn't confirmed
    32.636s  controller  restarts

  """

test "the run in README.md goes as it's shown there" with scenarios {
  stdout = readme_run_until_restart + """
      32.700s  controller  HOLDS the rollout: router 3 reverted

    vlan: held, because router 3 reverted
    routers 1 to 2 run vlan
    router 3 runs factory

    """
  with_tool(() => {
    expect run_command("run vlan --routers 3 --crash 25 --seed 4")
      == CommandResult { exit_code: 1, stdout }
  })
}

test "each option reaches the simulation" with scenarios {
  scenario = Scenario {
    configs: [:dns, :gateway],
    retries: 101,
    settings: Settings { routers: 2, limit: 3s },
    network: Network { loss: 20, repeat: 40, straggle: 15, delay: 70ms },
    crash: 60,
    seed: 9,
  }

  var stdout = ""
  ended = audit.play(scenario, entry => stdout.add(narration.timeline_line(entry)))
  stdout.add("\n" + narration.summary(ended))

  faults = "--loss 20 --repeat 40 --straggle 15 --delay 70ms --crash 60"
  with_tool(() => {
    expect run_command("run -m dns gateway --retries 101 --routers 2 --limit 3s --seed 9 {faults}")
      == CommandResult { exit_code: 1, stdout }
  })
}

test "--quiet shows only how it ended" with scenarios {
  with_tool(() => {
    expect run_command("run -q ntp {perfect_network}")
      == CommandResult { stdout: "ntp: finished on 4 routers\nrouters 1 to 4 run ntp\n" }
    expect run_command("run -q ntp --loss 100") == CommandResult {
      exit_code: 1,
      stdout: "ntp: held, because the outcome at router 1 is unknown\nrouters 1 to 4 run factory\n",
    }
  })
}

test "run exits with 1 if any rollout was left held, wherever it comes" with scenarios {
  configs = List.filled_by(3, _ => each("dns", "shutdown", "vlan"))
  with_tool(() => {
    expect run_command("run -q {configs.join(" ")} {perfect_network}").exit_code
      == if configs.all(config => config == "dns") { 0 } else { 1 }
  })
}

test "a retry is a new trial on the same router" with scenarios {
  stdout = """
       0.000s  operator    starts rolling out firewall
       0.001s  router 1    starts trial 1 of firewall
      10.001s  router 1    reverts to factory, as trial 1 wasn't confirmed
      10.004s  controller  HOLDS the rollout: router 1 reverted
      20.004s  operator    releases the hold, to try router 1 again
      20.005s  router 1    starts trial 2 of firewall
      30.005s  router 1    reverts to factory, as trial 2 wasn't confirmed
      30.008s  controller  HOLDS the rollout: router 1 reverted

    firewall: held, because router 1 reverted
    routers 1 to 2 run factory

    """
  with_tool(() => {
    expect run_command("run firewall --routers 2 --retries 1 {perfect_network}")
      == CommandResult { exit_code: 1, stdout }
  })
}

test "an abandoned rollout stays on the routers that kept it" with scenarios {
  stdout = """
    ntp: finished on 5 routers
    vlan: held, because router 3 reverted
    gateway: held, because router 1 reverted
    routers 1 to 2 run vlan
    routers 3 to 5 run ntp

    """
  with_tool(() => {
    expect run_command("run ntp vlan gateway --routers 5 -q {perfect_network}")
      == CommandResult { exit_code: 1, stdout }
  })
}

test "a hold that a retry got past doesn't count against the run" with scenarios {
  with_tool(() => {
    ran = run_command("run dns --loss 70 --retries 100")
    expect ran.exit_code == 0 and ran.stdout.contains("HOLDS the rollout")
  })
}

const vlan_rollback = """
     0.000s  operator    starts rolling out vlan
     0.001s  router 1    starts trial 1 of vlan
     0.005s  router 1    keeps vlan, as trial 1 is confirmed
     0.006s  controller  hears that router 1 kept the change
     0.007s  router 2    starts trial 2 of vlan
     0.011s  router 2    keeps vlan, as trial 2 is confirmed
     0.012s  controller  hears that router 2 kept the change
     0.013s  router 3    starts trial 3 of vlan
    10.013s  router 3    reverts to factory, as trial 3 wasn't confirmed
    10.014s  controller  HOLDS the rollout: router 3 reverted
    20.014s  operator    starts rolling back vlan to factory
    20.015s  router 2    starts trial 4 of factory
    20.019s  router 2    keeps factory, as trial 4 is confirmed
    20.020s  controller  hears that router 2 is back on factory
    20.021s  router 1    starts trial 5 of factory
    20.025s  router 1    keeps factory, as trial 5 is confirmed
    20.026s  controller  hears that router 1 is back on factory
    20.026s  controller  has finished rolling back vlan

  vlan: rolled back to factory, because router 3 reverted
  routers 1 to 4 run factory

  """

test "a rollback goes down from the router before the one that reverted" with scenarios {
  with_tool(() => {
    expect run_command("run vlan --rollback {perfect_network}")
      == CommandResult { exit_code: 1, stdout: vlan_rollback }
  })
}

test "a rollback with no router to restore finishes at once, and the next rollout follows"
    with scenarios {
  stdout = """
       0.000s  operator    starts rolling out gateway
       0.001s  router 1    starts trial 1 of gateway
      10.001s  router 1    reverts to factory, as trial 1 wasn't confirmed
      10.002s  controller  HOLDS the rollout: router 1 reverted
      20.002s  operator    starts rolling back gateway to factory
      20.002s  controller  has finished rolling back gateway
      30.002s  operator    starts rolling out dns
      30.003s  router 1    starts trial 2 of dns
      30.007s  router 1    keeps dns, as trial 2 is confirmed
      30.008s  controller  hears that router 1 kept the change
      30.008s  controller  has finished rolling out dns

    gateway: rolled back to factory, because router 1 reverted
    dns: finished on 1 router
    router 1 runs dns

    """
  with_tool(() => {
    expect run_command("run gateway dns --routers 1 --rollback {perfect_network}")
      == CommandResult { exit_code: 1, stdout }
  })
}

test "a rollback that's left held stops the operator, and exits with 5" with scenarios {
  stdout = """
       0.000s  operator    starts rolling out dns
      30.000s  controller  HOLDS the rollout: the outcome at router 1 is unknown
      40.000s  operator    releases the hold, to try router 1 again
      70.000s  controller  HOLDS the rollout: the outcome at router 1 is unknown
      80.000s  operator    starts rolling back dns to factory
     110.000s  controller  HOLDS the rollback: the outcome at router 1 is unknown
     120.000s  operator    releases the hold, to try router 1 again
     150.000s  controller  HOLDS the rollback: the outcome at router 1 is unknown

    dns: held, because the outcome at router 1 is unknown; rollback held, because the outcome at router 1 is unknown
    ntp: not started
    routers 1 to 2 run factory

    """
  with_tool(() => {
    expect run_command("run dns ntp --routers 2 --loss 100 --crash 0 --retries 1 --rollback")
      == CommandResult { exit_code: 5, stdout }
  })
}

test "each rollback restores the last rollout that finished" with scenarios {
  stdout = """
    dns: finished on 7 routers
    vlan: rolled back to dns, because router 3 reverted
    shutdown: rolled back to dns, because router 1 reverted
    ntp: finished on 7 routers
    vlan: rolled back to ntp, because router 3 reverted
    routers 1 to 7 run ntp

    """
  with_tool(() => {
    expect run_command("run dns vlan shutdown ntp vlan --routers 7 -q --rollback {perfect_network}")
      == CommandResult { exit_code: 1, stdout }
  })
}

test "a rollout that's rolled back is given the reason for its last hold" with scenarios {
  stdout = """
    ntp: finished on 5 routers
    vlan: rolled back to ntp, because the outcome at router 3 is unknown
    routers 1 to 5 run ntp

    """
  with_tool(() => {
    expect run_command("run ntp vlan --routers 5 --retries 20 --seed 9 -q --rollback")
      == CommandResult { exit_code: 1, stdout }
  })
}

test "with nothing to roll back, --rollback exits with 0" with scenarios {
  stdout = """
    dns: finished on 2 routers
    vlan: finished on 2 routers
    routers 1 to 2 run vlan

    """
  with_tool(() => {
    expect run_command("run dns vlan --routers 2 -q --rollback {perfect_network}")
      == CommandResult { stdout }
  })
}

test "a router that says it reverted is rolled back if an earlier outcome there was unknown"
    with scenarios {
  arguments = "run dns --routers 1 --retries 1 --loss 70 --crash 0 --seed 5"
  with_tool(() => {
    expect run_command("{arguments} -q").stdout
      == "dns: held, because router 1 reverted\nrouter 1 runs dns\n"
    expect run_command("{arguments} --rollback").stdout
      .contains("router 1    starts trial 3 of factory\n")
  })
}

test "each rollout is held when its own window closes, and isn't retried" with scenarios {
  stdout = """
       0.000s  operator    starts rolling out dns
       0.001s  router 1    starts trial 1 of dns
       0.005s  router 1    keeps dns, as trial 1 is confirmed
       0.006s  controller  hears that router 1 kept the change
       0.007s  router 2    starts trial 2 of dns
       0.009s  controller  HOLDS the rollout: its window closed at router 2
      10.007s  router 2    reverts to factory, as trial 2 wasn't confirmed
      10.009s  operator    starts rolling out ntp
      10.010s  router 1    starts trial 3 of ntp
      10.014s  router 1    keeps ntp, as trial 3 is confirmed
      10.015s  controller  hears that router 1 kept the change
      10.016s  router 2    starts trial 4 of ntp
      10.018s  controller  HOLDS the rollout: its window closed at router 2
      20.016s  router 2    reverts to factory, as trial 4 wasn't confirmed

    dns: held, because its window closed at router 2
    ntp: held, because its window closed at router 2
    router 1 runs ntp
    routers 2 to 3 run factory

    """
  with_tool(() => {
    expect run_command("run dns ntp --routers 3 --retries 3 --window 9ms {perfect_network}")
      == CommandResult { exit_code: 1, stdout }
  })
}

test "the close comes before a report that arrives at that moment" with scenarios {
  stdout = """
       0.000s  operator    starts rolling out dns
       0.000s  network     "offer" for trial 1, to router 1: sent
       0.001s  network     "offer" for trial 1, to router 1: arrived
       0.001s  router 1    starts trial 1 of dns
       0.001s  network     "started" for trial 1, from router 1: sent
       0.002s  controller  HOLDS the rollout: its window closed at router 1
       0.002s  network     "started" for trial 1, from router 1: arrived
      10.001s  router 1    reverts to factory, as trial 1 wasn't confirmed

    dns: held, because its window closed at router 1
    router 1 runs factory

    """
  with_tool(() => {
    expect run_command("run dns --routers 1 --window 2ms --messages {perfect_network}")
      == CommandResult { exit_code: 1, stdout }
  })
}

test "a rollout that finishes inside its window gets no new line" with scenarios {
  stdout = """
       0.000s  operator    starts rolling out dns
       0.001s  router 1    starts trial 1 of dns
       0.005s  router 1    keeps dns, as trial 1 is confirmed
       0.006s  controller  hears that router 1 kept the change
       0.007s  router 2    starts trial 2 of dns
       0.011s  router 2    keeps dns, as trial 2 is confirmed
       0.012s  controller  hears that router 2 kept the change
       0.012s  controller  has finished rolling out dns
      10.012s  operator    starts rolling out ntp
      10.013s  router 1    starts trial 3 of ntp
      10.017s  router 1    keeps ntp, as trial 3 is confirmed
      10.018s  controller  hears that router 1 kept the change
      10.019s  router 2    starts trial 4 of ntp
      10.023s  router 2    keeps ntp, as trial 4 is confirmed
      10.024s  controller  hears that router 2 kept the change
      10.024s  controller  has finished rolling out ntp

    dns: finished on 2 routers
    ntp: finished on 2 routers
    routers 1 to 2 run ntp

    """
  with_tool(() => {
    expect run_command("run dns ntp --routers 2 --window 13ms {perfect_network}")
      == CommandResult { stdout }
  })
}

test "a retry doesn't move the close" with scenarios {
  stdout = """
       0.000s  operator    starts rolling out dns
      30.000s  controller  HOLDS the rollout: the outcome at router 1 is unknown
      40.000s  operator    releases the hold, to try router 1 again
      60.000s  controller  HOLDS the rollout: its window closed at router 1

    dns: held, because its window closed at router 1
    router 1 runs factory

    """
  with_tool(() => {
    expect run_command("run dns --routers 1 --loss 100 --crash 0 --retries 5 --window 60s")
      == CommandResult { exit_code: 1, stdout }
  })
}

test "a rollout that's held at the close keeps its reason, and its rollback has no window"
    with scenarios {
  with_tool(() => {
    expect run_command("run vlan --retries 5 --window 15s --rollback {perfect_network}")
      == CommandResult { exit_code: 1, stdout: vlan_rollback }
  })
}

test "a controller that's down at the close holds the rollout as it restarts" with scenarios {
  stdout = readme_run_until_restart + """
      32.636s  controller  HOLDS the rollout: its window closed at router 3

    vlan: held, because its window closed at router 3
    routers 1 to 2 run vlan
    router 3 runs factory

    """
  with_tool(() => {
    expect run_command("run vlan --routers 3 --crash 25 --seed 4 --window 20s")
      == CommandResult { exit_code: 1, stdout }
  })
}

test "a rollback restores the router that kept the change as the window closed" with scenarios {
  arguments = "run dns -q --routers 1 --window 5ms {perfect_network}"
  reason = "because its window closed at router 1"
  with_tool(() => {
    expect run_command(arguments)
      == CommandResult { exit_code: 1, stdout: "dns: held, {reason}\nrouter 1 runs dns\n" }
    expect run_command("{arguments} --rollback") == CommandResult {
      exit_code: 1,
      stdout: "dns: rolled back to factory, {reason}\nrouter 1 runs factory\n",
    }
  })
}

test "a rollback begins at the router whose confirmation arrived at the close" with scenarios {
  stdout = """
       0.000s  operator    starts rolling out dns
       0.001s  router 1    starts trial 1 of dns
       0.005s  controller  HOLDS the rollout: its window closed at router 1
       0.005s  router 1    keeps dns, as trial 1 is confirmed
      10.005s  operator    starts rolling back dns to factory
      10.006s  router 1    starts trial 2 of factory
      10.010s  router 1    keeps factory, as trial 2 is confirmed
      10.011s  controller  hears that router 1 is back on factory
      10.011s  controller  has finished rolling back dns

    dns: rolled back to factory, because its window closed at router 1
    routers 1 to 2 run factory

    """
  with_tool(() => {
    expect run_command("run dns --routers 2 --window 5ms --rollback {perfect_network}")
      == CommandResult { exit_code: 1, stdout }
  })
}

test "a rollback that follows a close can be left held at an earlier router" with scenarios {
  stdout = """
       0.000s  operator    starts rolling out dns
       0.138s  router 1    starts trial 1 of dns
       0.536s  router 1    keeps dns, as trial 1 is confirmed
       0.661s  controller  hears that router 1 kept the change
       0.747s  router 2    starts trial 2 of dns
       2.000s  controller  HOLDS the rollout: its window closed at router 2
       2.018s  router 2    keeps dns, as trial 2 is confirmed
      12.000s  operator    starts rolling back dns to factory
      12.130s  router 2    starts trial 3 of factory
      12.530s  router 2    keeps factory, as trial 3 is confirmed
      12.649s  controller  hears that router 2 is back on factory
      12.747s  router 1    starts trial 4 of factory
      13.425s  controller  crashes
      22.747s  router 1    reverts to dns, as trial 4 wasn't confirmed
      59.361s  controller  restarts
      59.727s  controller  HOLDS the rollback: router 1 reverted

    dns: held, because its window closed at router 2; rollback held, because router 1 reverted
    router 1 runs dns
    routers 2 to 3 run factory

    """
  with_tool(() => {
    expect run_command("run dns --routers 3 --window 2s --rollback --seed 2")
      == CommandResult { exit_code: 5, stdout }
  })
}

test "late offers can cut a router off more than once after the close" with scenarios {
  stdout = """
       0.000s  operator    starts rolling out shutdown
       0.169s  router 1    crashes
      30.000s  controller  HOLDS the rollout: the outcome at router 1 is unknown
      40.000s  operator    releases the hold, to try router 1 again
      45.000s  controller  HOLDS the rollout: its window closed at router 1
      59.927s  router 1    restarts
      62.492s  router 1    starts trial 1 of shutdown
      72.492s  router 1    reverts to factory, as trial 1 wasn't confirmed
      88.861s  router 1    starts trial 2 of shutdown
      98.861s  router 1    reverts to factory, as trial 2 wasn't confirmed

    shutdown: held, because its window closed at router 1
    routers 1 to 4 run factory

    """
  with_tool(() => {
    expect run_command("run shutdown --retries 3 --window 45s --loss 60 --straggle 60 --seed 245")
      == CommandResult { exit_code: 1, stdout }
  })
}

test "a late offer can cut a router off during the rollback" with scenarios {
  stdout = """
       0.000s  operator    starts rolling out shutdown
       1.000s  controller  HOLDS the rollout: its window closed at router 1
      11.000s  operator    starts rolling back shutdown to factory
      11.406s  controller  crashes
      24.707s  router 1    starts trial 1 of shutdown
      26.862s  controller  restarts
      34.707s  router 1    reverts to factory, as trial 1 wasn't confirmed
      35.018s  router 1    starts trial 2 of factory
      35.460s  router 1    keeps factory, as trial 2 is confirmed
      35.640s  controller  hears that router 1 is back on factory
      35.640s  controller  has finished rolling back shutdown

    shutdown: rolled back to factory, because its window closed at router 1
    routers 1 to 4 run factory

    """
  with_tool(() => {
    expect run_command("run shutdown --window 1s --rollback --straggle 40 --seed 179")
      == CommandResult { exit_code: 1, stdout }
  })
}

test "a window is from 1ms to 1000h" with scenarios {
  command = each("run", "sweep")
  with_tool(() => {
    for window in ["1ms", "1000h"] {
      expect run_command("{command} dns --window {window}").stderr == ""
    }

    for window in ["0s", "999us", "1000h1ms", "-1s", "5", "soon"] {
      refusal = run_command("{command} dns --window={window}")
      expect refusal.exit_code == 2 and refusal.stdout == "" and refusal.stderr.contains("--window")
    }
  })
}

// No command line breaks a rule, so this uses a fleet with no routers, which never finishes.
test "run and sweep both fail if a rule is broken" {
  broken = CommandLine { command: :configs, crash: 0, seed: 7 }.scenario([:dns])
  scenario = Scenario { ..broken, settings: Settings { routers: 0, limit: 10s } }
  expect sweep(scenario, Sweep {}) fails audit.Breach { rule: :holds, at: 0s, seed: 7 }
  expect run(scenario, Run { messages: false, quiet: true }) fails audit.Breach {
    rule: :holds,
    at: 0s,
    seed: 7,
  }
}

test "--messages shows the traffic" with scenarios {
  with_tool(() => {
    expect run_command("run -m gateway {perfect_network}").stdout.lines()[1..5] == [
      `   0.000s  network     "offer" for trial 1, to router 1: sent`,
      `   0.001s  network     "offer" for trial 1, to router 1: arrived`,
      `   0.001s  router 1    starts trial 1 of gateway`,
      `   0.001s  network     "started" for trial 1, from router 1: blocked by the router's configuration`,
    ]
  })
}

test "sweep counts what happened in all of its runs" with scenarios {
  // Each run sends 12 messages for dns, and for shutdown 11 offers and one report.
  stdout = """
    No rule was broken in 5 runs.

      5  rollouts finished
      5  holds after a revert
      0  holds on an unknown outcome
     10  trials kept
      5  trials reverted
      0  confirmations that came after the revert
      0  router crashes
      0  controller crashes
    120  messages sent

    """
  with_tool(() => {
    expect run_command("sweep dns shutdown --runs 5 --routers 2 {perfect_network}")
      == CommandResult { stdout }
  })
}

test "sweep counts finished rollbacks apart from finished rollouts" with scenarios {
  stdout = """
    No rule was broken in 10 runs.

     10  rollouts finished
     10  holds after a revert
      0  holds on an unknown outcome
     10  rollbacks finished
      0  rollbacks left held
     80  trials kept
     10  trials reverted
      0  confirmations that came after the revert
      0  router crashes
      0  controller crashes
    600  messages sent

    """
  with_tool(() => {
    expect run_command("sweep dns vlan --runs 10 --rollback {perfect_network}")
      == CommandResult { stdout }
  })
}

test "sweep counts a rollback's holds with the others" with scenarios {
  stdout = """
    No rule was broken in 10 runs.

      0  rollouts finished
      0  holds after a revert
     20  holds on an unknown outcome
      0  rollbacks finished
     10  rollbacks left held
      0  trials kept
      0  trials reverted
      0  confirmations that came after the revert
      0  router crashes
      0  controller crashes
    600  messages sent

    """
  with_tool(() => {
    expect run_command("sweep dns ntp --runs 10 --loss 100 --crash 0 --rollback")
      == CommandResult { stdout }
  })
}

test "sweep counts a rollback as left held once, however often it was retried" with scenarios {
  with_tool(() => {
    lines = run_command("sweep dns --runs 10 --loss 100 --retries 2 --rollback").stdout
      .lines()
      .map(line => copy line.trim())
    expect lines[4..7]
      == ["60  holds on an unknown outcome", "0  rollbacks finished", "10  rollbacks left held"]
  })
}

test "sweep counts a hold as a window closed in a row of its own" with scenarios {
  stdout = """
    No rule was broken in 10 runs.

     0  rollouts finished
     0  holds after a revert
     0  holds on an unknown outcome
    10  holds as a window closed
    10  trials kept
    10  trials reverted
     0  confirmations that came after the revert
     0  router crashes
     0  controller crashes
    80  messages sent

    """
  with_tool(() => {
    expect run_command("sweep dns --routers 2 --runs 10 --window 8ms {perfect_network}")
      == CommandResult { stdout }
  })
}

test "sweep counts both the close and the rollback that follows it" with scenarios {
  stdout = """
    No rule was broken in 10 runs.

      0  rollouts finished
      0  holds after a revert
      0  holds on an unknown outcome
     10  holds as a window closed
     10  rollbacks finished
      0  rollbacks left held
     30  trials kept
     10  trials reverted
      0  confirmations that came after the revert
      0  router crashes
      0  controller crashes
    200  messages sent

    """
  with_tool(() => {
    expect run_command("sweep dns --routers 3 --runs 10 --window 8ms --rollback {perfect_network}")
      == CommandResult { stdout }
  })
}

test "sweep shows the window's row before the rollbacks', even if no window closed" with scenarios {
  with_tool(() => {
    lines = run_command("sweep dns --runs 10 --loss 100 --window 1h --rollback").stdout
      .lines()
      .map(line => copy line.trim())
    expect lines[4..7]
      == ["20  holds on an unknown outcome", "0  holds as a window closed", "0  rollbacks finished"]
  })
}

test "sweep tries each seed from --seed up, once" with scenarios {
  scenario = CommandLine { command: :configs }.scenario([:dns, :vlan])
  var tally = Tally(scenario)
  for seed in 5..=7 { tally.add_run(Scenario { ..scenario, seed }) }

  with_tool(() => {
    expect run_command("sweep dns vlan --seed 5 --runs 3")
      == CommandResult { stdout: tally.report() }
  })
}

test "configs lists every configuration" with scenarios {
  with_tool(() => {
    lines = run_command("configs").stdout.lines().map(line => copy line.cut(' ').0)
    expect lines == ["factory", "dns", "ntp", "shutdown", "firewall", "gateway", "vlan"]
  })
}

test "--help describes the program, or the command that it follows" with scenarios {
  (arguments, usage) = each(
    ("--help", "usage: rollout [options] COMMAND"),
    ("sweep -h", "usage: rollout sweep [options] CONFIGS..."),
  )
  with_tool(() => {
    help = run_command(arguments)
    expect help.exit_code == 0 and help.stderr == ""
    expect help.stdout.lines()[0] == usage and help.stdout.ends_with("\n  -h, --help\n")
  })
}

test "--quiet is refused with --messages, by name" with scenarios {
  with_tool(() => {
    refusal = run_command("run dns --quiet --messages")
    expect refusal.exit_code == 2 and refusal.stdout == "" and refusal.stderr.contains("--quiet")
  })
}

test "a wrong command line is refused" with scenarios {
  arguments = each(
    "run",
    "run nonsense",
    "run dns -q -m",
    "run dns --routers 0",
    "run dns --loss 101",
    "run dns --limit 9ms",
    "run dns --delay 0s",
    "run dns --window 0s",
    "sweep dns --runs 0",
    "sweep dns --runs 2 --seed 9223372036854775807",
    "run dns --retries=-1",
    "run dns --routers 9223372036854775807",
  )
  with_tool(() => {
    refusal = run_command(arguments)
    expect refusal.exit_code == 2 and refusal.stdout == ""
  })
}
