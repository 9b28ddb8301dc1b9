import ./messages { TrialId }

fn offer(trial: TrialId, config: Config) -> Request {
  Request { router: 0, trial, ask: :offer(config, 10s) }
}

fn probe(trial: TrialId) -> Request { Request { router: 0, trial, ask: :probe } }
fn confirm(trial: TrialId) -> Request { Request { router: 0, trial, ask: :confirm } }

// Trial 1 runs dns until 10s.
fn router_on_trial() -> Router {
  var router = Router.boot(Saved {})
  expect router.receive(offer(1, :dns), 0s) == :started
  expect router.running() == :dns
  router
}

test "a trial that's confirmed in time outlasts its deadline and a crash" {
  var router = router_on_trial()
  expect router.receive(probe(1), 1s) == :reachable
  expect router.receive(confirm(1), 9999ms) == :kept
  router.tick(1h)
  expect router.running() == :dns

  router = Router.boot(router.saved)
  expect router.running() == :dns
  expect router.receive(each(offer(1, :dns), probe(1), confirm(1)), 0s) == :kept
}

test "an unconfirmed trial reverts at its deadline, which no request extends" {
  var router = router_on_trial()
  _ = router.receive(each(offer(1, :dns), probe(1)), 9s)
  router.tick(9999ms)
  expect router.running() == :dns
  router.tick(10s)
  expect router.running() == :factory
}

test "a trial reverts to the last confirmed configuration, not the first" {
  var router = router_on_trial()
  _ = router.receive(confirm(1), 1s)
  _ = router.receive(offer(2, :shutdown), 2s)
  if each(true, false) { router.tick(12s) } else { router = Router.boot(router.saved) }
  expect router.running() == :dns
}

test "nothing revives an expired trial, even if the timer hasn't fired yet" {
  var router = router_on_trial()
  expect router.receive(each(offer(1, :dns), probe(1), confirm(1)), 10s) == :reverted
  expect router.running() == :factory
}

test "nothing revives a trial after a crash, though the clock starts again" {
  var router = Router.boot(router_on_trial().saved)
  expect router.receive(each(offer(1, :dns), probe(1), confirm(1)), 0s) == :reverted
  expect router.running() == :factory
}

test "a confirmation for another trial doesn't approve the one that's running" {
  var router = router_on_trial()
  expect router.receive(offer(2, :gateway), 10s) == :started
  expect router.receive(confirm(each(1, 3)), 11s) is none
  router.tick(20s)
  expect router.running() == :factory
}

test "no request about another trial disturbs the one that's running" {
  var router = router_on_trial()
  expect router.receive(offer(2, :ntp), 10s) == :started
  before = router
  other = each(1, 3)
  expect router.receive(each(offer(other, :dns), probe(other), confirm(other)), 11s) is none
  expect router == before
  expect router.receive(confirm(2), 12s) == :kept
  expect router.running() == :ntp
}

test "a newer offer has to wait for the running trial to end" {
  var router = router_on_trial()
  expect router.receive(offer(2, :ntp), 5s) is none
  expect router.running() == :dns
}

test "an offer that a newer one overtook is ignored" {
  var router = Router.boot(Saved {})
  _ = router.receive(offer(2, :ntp), 0s)
  expect router.receive(offer(1, :dns), 1m) is none
  expect router.running() == :factory
}
