// These tests play the network by hand, to reach the exact orders of events that are dangerous.

fn fleet_rolling(config: Config, routers: Size = 1, window: controller.Window? = none) -> Fleet {
  var fleet = Fleet.new(Settings { routers, limit: 10s, window })
  fleet.start(config, 0s)
  fleet
}

fn Fleet.send(edit self, now: Duration) -> Size {
  @tick_controller(now) else panic("nothing is due")
}

// Delivers a request, and its answer if one gets out.
fn Fleet.relay(edit self, request: Size, now: Duration) {
  if @deliver_request(request, now) is :answered(report) { @deliver_report(report, now) }
}

// Runs on a perfect network, for as long as the controller has something to send right now.
fn Fleet.settle(edit self, now: Duration) {
  while @tick_controller(now) is some(request) { @relay(request, now) }
}

// Gets the trial as far as its confirmation, and returns that without delivering it.
fn Fleet.withhold_confirmation(edit self) -> Size {
  for _ in 0..2 { @relay(@send(0s), 0s) }
  confirmation = @send(0s)
  expect @requests[confirmation].ask == :confirm
  confirmation
}

fn Fleet.running(self) -> List<Config> { @routers.map(node => node.running()) }

fn Fleet.has_finished(self, direction: controller.Direction) -> Bool {
  @controller.saved.direction == direction and @controller.saved.status == :finished
}

test "a harmless change reaches every router" {
  var fleet = fleet_rolling(:dns, routers: 3)
  fleet.settle(0s)
  expect fleet.has_finished(:rollout)
  expect fleet.running() == [:dns, :dns, :dns]
}

test "a link that's cut in either direction is never confirmed, and the rollout is held" {
  config = each(Config.shutdown, Config.firewall, Config.gateway)
  var fleet = fleet_rolling(config, routers: 2)
  for second in 0..10 { fleet.settle(second * 1s) }
  expect fleet.running() == [config, :factory]
  expect fleet.requests.all(request => request.ask != :confirm)

  fleet.tick_router(0, 10s)
  expect fleet.running() == [:factory, :factory]
  fleet.settle(10s)
  expect fleet.controller.saved.status == :held(:reverted)
}

test "a straggling confirmation doesn't revive its expired trial" {
  var fleet = fleet_rolling(:dns)
  straggler = fleet.withhold_confirmation()
  fleet.relay(straggler, 10s)
  expect fleet.running() == [:factory]
  expect fleet.controller.saved.status == :held(:reverted)
}

test "a straggling confirmation doesn't approve a newer trial that cuts the link" {
  var fleet = fleet_rolling(:dns)
  straggler = fleet.withhold_confirmation()
  fleet.start(:gateway, 20s)
  fleet.settle(20s)
  expect fleet.running() == [:gateway]

  expect fleet.deliver_request(straggler, 21s) == :ignored
  fleet.tick_router(0, 30s)
  expect fleet.running() == [:factory]
}

test "an offer that arrives after the hold still starts its trial, which only reverts" {
  var fleet = fleet_rolling(:shutdown)
  straggler = fleet.send(0s)
  fleet.settle(30s)
  expect fleet.controller.saved.status == :held(:unknown)

  fleet.relay(straggler, 35s)
  expect fleet.running() == [:shutdown] and fleet.controller.saved.status == :held(:unknown)

  // The next rollout has to wait for that trial's whole limit.
  fleet.start(:dns, 40s)
  fleet.tick_router(0, 44s)
  fleet.settle(44s)
  expect fleet.running() == [:shutdown]
  fleet.tick_router(0, 45s)
  expect fleet.running() == [:factory]
  fleet.settle(45s)
  expect fleet.running() == [:dns] and fleet.has_finished(:rollout)
}

test "a change that was kept isn't counted until the router's report arrives" {
  var fleet = fleet_rolling(:dns, routers: 2)
  _ = fleet.deliver_request(fleet.withhold_confirmation(), 0s)
  fleet.settle(30s)
  expect fleet.controller.saved.status == :held(:unknown) and fleet.controller.saved.router == 0
  expect fleet.running() == [:dns, :factory]

  fleet.retry(1m)
  fleet.settle(1m)
  expect fleet.has_finished(:rollout)
}

test "either node may crash just before or just after the confirmation arrives" {
  var fleet = fleet_rolling(:dns)
  confirmation = fleet.withhold_confirmation()
  has_arrived = each(true, false)
  router_crashes = each(true, false)
  if has_arrived { _ = fleet.deliver_request(confirmation, 0s) }
  if router_crashes { fleet.restart_router(0) } else { fleet.restart_controller(0s) }

  fleet.settle(2s)
  if router_crashes and not has_arrived {
    expect fleet.running() == [:factory] and fleet.controller.saved.status == :held(:reverted)
  } else {
    expect fleet.running() == [:dns] and fleet.has_finished(:rollout)
  }
}

test "replaying every old message undoes nothing" {
  var fleet = fleet_rolling(:dns, routers: 2)
  fleet.settle(0s)
  fleet.start(:ntp, 1s)
  fleet.settle(1s)
  for request in 0..fleet.requests.size { fleet.relay(request, 2s) }
  expect fleet.running() == [:ntp, :ntp]
}

// The rollback has finished, and no crash or old message starts a trial or changes a router.
fn Fleet.expect_restored(edit self, earlier: Config, now: Duration) {
  expect @has_finished(:rollback)
  if each(true, false) {
    @restart_controller(now)
    for index in 0..@routers.size { @restart_router(index) }
  }

  for request in 0..@requests.size {
    @relay(request, now)
    expect @routers.all(node => node.trial is none and node.running() == earlier)
  }

  for report in 0..@reports.size { @deliver_report(report, now) }
  expect @tick_controller(now) is none
}

test "a rollback restores the routers that kept the change, and leaves the others alone" {
  var fleet = fleet_rolling(:dns, routers: 4)
  fleet.settle(0s)
  fleet.start(:vlan, 0s)
  fleet.settle(0s)
  fleet.settle(9s)
  fleet.tick_router(2, 10s)
  fleet.settle(10s)
  expect fleet.running() == [:vlan, :vlan, :dns, :dns]

  sent = fleet.requests.size
  fleet.roll_back(20s)
  fleet.settle(20s)
  expect fleet.requests[sent..].map(request => request.router) == [1, 1, 1, 0, 0, 0]
  fleet.expect_restored(:dns, 21s)
}

test "a rollback restores a router that kept the change unheard, though its retry reverted" {
  var fleet = fleet_rolling(:dns)
  _ = fleet.deliver_request(fleet.withhold_confirmation(), 0s)
  fleet.settle(30s)
  fleet.retry(40s)
  _ = fleet.deliver_request(fleet.send(40s), 40s)
  fleet.settle(50s)
  expect fleet.controller.saved.status == :held(:reverted) and fleet.running() == [:dns]

  fleet.roll_back(1m)
  fleet.settle(1m)
  fleet.expect_restored(:factory, 61s)
}

test "a late offer of the change delays the rollback if it comes first, and is ignored after it" {
  var fleet = fleet_rolling(:dns)
  straggler = fleet.send(0s)
  fleet.settle(30s)
  fleet.roll_back(40s)
  if each(true, false) {
    fleet.relay(straggler, 40s)
    fleet.settle(49s)
    expect fleet.running() == [:dns] and fleet.controller.is_rolling()
  }

  fleet.settle(50s)
  fleet.expect_restored(:factory, 51s)
}

test "a rollback undoes a late confirmation that comes after it has begun" {
  var fleet = fleet_rolling(:dns)
  straggler = fleet.withhold_confirmation()

  // The router's clock is slow, so its trial is still running when the controller gives up.
  fleet.settle(30s)
  fleet.roll_back(40s)
  fleet.relay(straggler, 9s)
  expect fleet.running() == [:dns] and fleet.controller.is_rolling()

  fleet.settle(40s)
  fleet.expect_restored(:factory, 41s)
}

test "a confirmation that's on its way at the close still keeps the trial, and is rolled back" {
  var fleet = fleet_rolling(:dns, window: 1s)
  straggler = fleet.withhold_confirmation()
  expect fleet.tick_controller(1s) is none
  fleet.relay(straggler, 2s)
  expect fleet.routers[0].saved.confirmed == :dns
    and fleet.controller.saved.status == :held(:window_closed)

  fleet.roll_back(11s)
  fleet.settle(11s)
  fleet.expect_restored(:factory, 12s)
}

test "an offer that's on its way at the close can't start its trial after the rollback" {
  var fleet = fleet_rolling(:dns, window: 1s)
  _ = fleet.send(0s)
  expect fleet.tick_controller(1s) is none
  fleet.roll_back(11s)
  fleet.settle(11s)
  fleet.expect_restored(:factory, 12s)
}
