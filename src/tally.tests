import ./controller { Settings, Window }
import ./network { Network }
import ./messages

test "rough runs reach every case that's counted, and break no rule" {
  rolls_back = each(false, true)
  window: Window? = each(none, some(60s))
  rough = Scenario {
    configs: [:dns, :gateway, :ntp, :firewall, :vlan, :shutdown],
    retries: 1,
    rolls_back,
    settings: Settings { routers: 3, limit: 10s, window },
    network: Network { loss: 30, repeat: 30, straggle: 30, delay: 500ms },
    crash: 30,
    seed: 0,
  }

  var tally = Tally(rough)
  for seed in 0..200 { tally.add_run(Scenario { ..rough, seed }) }

  for count in Count.all {
    if (count is :rollback_finished | :rollback_held and not rolls_back)
        or (count == :held_closed and window is none) {
      expect not tally.counts.has(count)
    } else {
      expect tally.counts.get(count) is some(times) and times >= 20
    }
  }
}

fn arrival(trial: messages.TrialId, ask: messages.Ask) -> Event {
  :arrived(:request(messages.Request { router: 0, trial, ask }))
}

test "a confirmation is only late if its own trial has reverted" {
  reverted = Set.of([1])
  expect counted_as(arrival(1, :confirm), reverted) == :late_confirmation
  expect counted_as(each(arrival(2, :confirm), arrival(1, :probe)), reverted) is none
}

expect counted_as(:crashed(:router(0)), Set()) == :router_crash
expect counted_as(:crashed(:controller), Set()) == :controller_crash
expect counted_as(:held(:rollback, 0, :reverted), Set()) == :held_reverted
