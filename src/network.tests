test "messages are lost, repeated and held up about as often as asked" {
  network = Network { loss: 20, repeat: 25, straggle: 10, delay: 50ms }
  var rng = random.new(1), lost = 0, arrivals = List<Duration>()
  for _ in 0..10_000 {
    delays = network.delays(edit rng, 40s)
    if delays.is_empty() { lost += 1 }
    arrivals.extend(delays)
  }

  expect 1850 < lost < 2150
  expect 9750 < arrivals.size < 10_250
  expect 900 < arrivals.count(delay => delay > 50ms) < 1100
  expect arrivals.all(delay => 1ms <= delay <= 40s + 50ms)
}

test "0 percent is never, and 100 percent is always" (seed: u32) {
  var rng = random.new(seed)
  expect not happens(edit rng, 0) and happens(edit rng, 100)
}
