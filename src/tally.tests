import ./controller { Settings }
import ./network { Network }

test "rough runs reach every case that's counted, and break no rule" {
  var tally = Tally()
  for seed in 0..200 {
    tally.add_run(Scenario {
      configs: [:dns, :gateway, :ntp, :firewall, :vlan, :shutdown],
      retries: 1,
      settings: Settings { routers: 3, limit: 10s },
      network: Network { loss: 30, repeat: 30, straggle: 30, delay: 500ms },
      crash: 30,
      seed,
    })
  }

  for count in Count.all {
    expect tally.counts.get(count) is some(times) and times >= 20
  }
}
