test "packets are lost, doubled and delayed about as often as asked" {
  conditions = Conditions { latency: 1ms, jitter: 1ms, loss: 20, duplicates: 50 }
  var network = Network(conditions, random.new(1)), lost = 0, arrivals = List<Duration>()
  for _ in 0..1000 {
    match network.carry(1, 2, 0s) {
      :lost(_) => lost += 1
      :arrives(times) => arrivals.extend(times)
    }
  }

  expect 160 <= lost <= 240
  expect 1100 <= arrivals.size <= 1300
  expect arrivals.all(at => 1ms <= at <= 2ms) and not arrivals.is_sorted()
}

test "an isolated node can neither send nor receive, until its longest isolation ends" {
  var network = Network(Conditions { latency: 1ms, jitter: 0s }, random.new(1))
  network.isolate(2, 5s)
  network.isolate(2, 1s)
  expect network.carry(1, 2, 3s) == :lost(5s)
  expect network.carry(2, 1, 3s) == :lost(5s)
  expect network.carry(1, 3, 3s) == :arrives([3001ms])
  expect network.carry(1, 2, 5s) == :arrives([5001ms])
}
