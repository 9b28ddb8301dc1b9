import ./configs { Config }
import ./controller { Settings }
import ./messages { Report, Request }
import ./network { Network }
import ./outcomes { HeldAt, Outcome }
import ./samples { perfect, rough, run_of, scenario }

test "on a perfect network, a router takes three round trips" {
  run = run_of(scenario([:dns]))
  entries = run.without_traffic()
  expect entries[1] == Entry { at: 1ms, event: :trial_started(0, 1, :dns) }
  expect entries[2] == Entry { at: 5ms, event: :trial_kept(0, 1, :dns) }
  expect entries[3] == Entry { at: 6ms, event: :moved_on(:rollout, 0, :dns) }
  expect entries.last() == Entry { at: 24ms, event: :finished(:rollout, :dns) }
}

test "a rollout is held at the first router that it cuts off, which reverts at its limit" {
  run = run_of(scenario([:dns, :vlan]))
  entries = run.without_traffic()
  started =
    entries.first_where(entry => entry.event == :trial_started(2, 7, :vlan)) else panic("no trial")
  expect entries.has(Entry { at: started.at + 10s, event: :trial_reverted(2, 7, :dns) })
  expect run.outcomes[1]
    == Outcome { config: :vlan, ending: :abandoned(HeldAt { router: 2, reason: :reverted }) }
  expect run.running() == [:vlan, :vlan, :dns, :dns]
}

test "if nothing gets through, the outcome is unknown after each retry" {
  run = run_of(Scenario { ..scenario([:dns], Network { ..perfect, loss: 100 }), retries: 1 })
  expect run.without_traffic().map(entry => (entry.at, entry.event)) == [
    (0s, :rollout_started(:dns)),
    (30s, :held(:rollout, 0, :unknown)),
    (40s, :retried(0)),
    (70s, :held(:rollout, 0, :unknown)),
  ]
}

test "with enough retries, a harmless change gets through a rough network" (seed: Int) {
  run = run_of(Scenario { ..scenario([:gateway, :dns], rough, seed), retries: 50 })
  expect run.outcomes.map(outcome => outcome.ending)
    is [:abandoned(HeldAt { router: 0, .. }), :finished]
  expect run.running() == [:dns, :dns, :dns, :dns]
}

test "a router that crashes in a trial comes back on its confirmed configuration" {
  var interrupted = 0
  for seed in 0..20 {
    run = run_of(Scenario { ..scenario([:shutdown], perfect, seed), crash: 100 })
    entries = run.without_traffic()
    for index, entry in entries {
      if entry.event == :trial_reverted(0, 1, :factory)
          and entries[index - 1] == Entry { at: entry.at, event: :restarted(:router(0)) } {
        interrupted += 1
      }
    }

    expect run.running() == [:factory, :factory, :factory, :factory]
    expect run.outcomes[0].ending is :abandoned(HeldAt { router: 0, .. })
  }

  expect interrupted >= 5
}

test "with enough retries, a harmless change gets through two crashes per trial" (seed: Int) {
  run = run_of(Scenario { ..scenario([:dns], perfect, seed), crash: 100, retries: 100 })
  expect run.outcomes == [Outcome { config: :dns, ending: :finished }]
  expect run.running() == [:dns, :dns, :dns, :dns]
}

test "the seed decides the run" {
  [first, again, other] = [1, 1, 2].map(
    seed => run_of(scenario([:dns], rough, seed)).without_traffic()
  ) else panic("three runs")

  expect first == again and first != other
}

test "with enough retries, a rollback gets through a rough network and crashes" (seed: Int) {
  run = run_of(Scenario {
    ..scenario([:dns, :vlan], rough, seed),
    retries: 50,
    crash: 50,
    rolls_back: true,
  })

  expect run.outcomes[1].ending is :rolled_back(_, :dns)
  expect run.running() == [:dns, :dns, :dns, :dns]
}

// A simulation that left out a fault would pass runs.tests, so the rest look for each one.
fn times_of(entries: [Entry], event: Event) -> List<Duration> {
  entries.filter(entry => entry.event == event).map(entry => entry.at)
}

const first_offer: Message = :request(Request { router: 0, trial: 1, ask: :offer(:dns, 10s) })
const first_answer: Message = :report(Report { router: 0, trial: 1, answer: :started })

test "a repeated request or report arrives twice" {
  entries = run_of(scenario([:dns], Network { ..perfect, repeat: 100 })).entries
  expect times_of(entries, :sent(first_offer)) == [0s]
  expect times_of(entries, :arrived(first_offer)) == [1ms, 1ms]
  expect times_of(entries, :sent(first_answer)) == [1ms, 1ms]
  expect times_of(entries, :arrived(first_answer)) == [2ms, 2ms, 2ms, 2ms]
}

test "a request is repeated every tenth of the limit, and each loss is shown" {
  limit = each(10ms, 10s, 1h)
  entries = run_of(Scenario {
    ..scenario([:dns], Network { ..perfect, loss: 100 }),
    settings: Settings { routers: 1, limit },
  }).entries

  offer: Message = :request(Request { router: 0, trial: 1, ask: :offer(:dns, limit) })
  expect times_of(entries, :sent(offer)) == List.filled_by(30, count => limit / 10 * count)
  expect times_of(entries, :dropped(offer, :lost)) == times_of(entries, :sent(offer))
}

test "a straggler can be nearly six limits late, and no more" {
  var latest = 0s
  for seed in 0..50 {
    entries = run_of(scenario([:dns], Network { ..perfect, straggle: 100 }, seed)).entries
    last_sent = times_of(entries, :sent(first_offer)).last() else panic("no offer")
    last_arrived = times_of(entries, :arrived(first_offer)).last() else panic("no arrival")
    latest = max(latest, last_arrived - last_sent)
  }

  expect 50s < latest <= 60s + 1ms
}

test "a router's configuration blocks just the direction that it cuts" {
  (config, hears, answers) = each(
    (Config.shutdown, false, false),
    (Config.firewall, false, true),
    (Config.gateway, true, false),
  )
  entries = run_of(scenario([config])).entries
  offer: Message = :request(Request { router: 0, trial: 1, ask: :offer(config, 10s) })
  expect times_of(entries, :arrived(first_answer)).is_empty() != answers
  expect times_of(entries, :dropped(first_answer, :blocked)).is_empty() == answers

  second_try: Message = if answers {
    :request(Request { router: 0, trial: 1, ask: :probe })
  } else {
    offer
  }

  expect times_of(entries, :dropped(second_try, :blocked)).is_empty() == hears
}

test "crashes are planned for each router's trial, and for each retry" {
  entries = run_of(Scenario { ..scenario([:dns]), crash: 100, retries: 100 }).entries
  expect not times_of(entries, :crashed(:controller)).is_empty()
  expect not times_of(entries, :crashed(:router(each(0..4)))).is_empty()

  retried = run_of(Scenario { ..scenario([:shutdown]), crash: 100, retries: 20 }).entries
  expect times_of(retried, :crashed(each(Node.controller, Node.router(0)))).size > 10
}

test "crashes are planned for each trial of a rollback, and for no other router" {
  entries =
    run_of(Scenario { ..scenario([:vlan]), crash: 100, retries: 20, rolls_back: true }).entries
  start =
    entries.find_where(entry => entry.event is :rollback_started(_, _)) else panic("no rollback")
  expect not times_of(
    entries[start..],
    :crashed(each(Node.controller, Node.router(0), Node.router(1))),
  ).is_empty()
  expect times_of(entries, :crashed(:router(3))).is_empty()
}

test "crashes are planned for a rollback's first trial, and not if it finishes at once" {
  (network, trials) = each((Network { ..perfect, loss: 100 }, 2), (perfect, 1))
  node = each(Node.controller, Node.router(0))
  crashes = List.filled_by(20, seed => {
    entries = run_of(Scenario {
      ..scenario([:shutdown], network, seed),
      crash: 100,
      rolls_back: true,
    }).entries

    is_unknown = entries.any(entry => entry.event == :held(:rollout, 0, :unknown))
    if is_unknown == (trials == 2) { times_of(entries, :crashed(node)).size } else { 0 }
  })

  // A node that's still down misses its crash.
  expect crashes.max() == trials
}

test "a trial's crashes come within one limit or three delays, which may be after it has ended" {
  (delay, longest) = each((200ms, 10s), (4s, 12s))
  var latest = 0s, in_trial = 0, after_trial = 0
  for seed in 0..100 {
    entries = run_of(Scenario {
      ..scenario([:dns], Network { ..perfect, delay }, seed),
      settings: Settings { routers: 1, limit: 10s },
      crash: 100,
    }).entries

    [controller_crash] = times_of(entries, :crashed(:controller)) else panic("one crash")
    [router_crash] = times_of(entries, :crashed(:router(0))) else panic("one crash")
    latest = max(latest, max(controller_crash, router_crash))

    started = times_of(entries, :trial_started(0, 1, :dns)).first() else continue
    ended = entries.first_where(
      entry => entry.event is :trial_kept(_, _, _) | :trial_reverted(_, _, _)
    ) else panic("the trial never ended")
    if started < router_crash < ended.at { in_trial += 1 }
    if router_crash > ended.at { after_trial += 1 }
  }

  expect longest - 1s < latest <= longest
  expect in_trial > 0 and after_trial > 0
}
