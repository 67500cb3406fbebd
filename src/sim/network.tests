test "packets are lost, doubled and delayed about as often as asked" {
  conditions = Conditions { latency: 1ms, jitter: 1ms, loss: 20, duplicates: 50 }
  var network = Network(conditions, random.new(1)), lost = 0, arrivals = List<Duration>()
  for _ in 0..1000 {
    match network.carry(1, 2, 0s) {
      :lost(_) => lost += 1
      :arrives(times) => arrivals.extend(times)
    }
  }

  expect 160 <= lost <= 240
  expect 1100 <= arrivals.size <= 1300
  expect arrivals.all(at => 1ms <= at <= 2ms) and not arrivals.is_sorted()
}

test "an isolated node can neither send nor receive, until its longest isolation ends" {
  var network = Network(Conditions { latency: 1ms, jitter: 0s }, random.new(1))
  network.isolate(2, Span { start: 0s, end: 5s })
  network.isolate(2, Span { start: 0s, end: 1s })
  expect network.carry(1, 2, 3s) == :lost(5s)
  expect network.carry(2, 1, 3s) == :lost(5s)
  expect network.carry(1, 3, 3s) == :arrives([3001ms])
  expect network.carry(1, 2, 5s) == :arrives([5001ms])
}

// Node 0 is the coordinator.
const members: List<List<NodeId>> = [[1, 3], [2, 4], [5]]

test "a packet is cut off just while some isolation lies between its two ends" (seed: u32) {
  var rng = random.new(seed), cuts = List<(List<NodeId>, Duration)>()
  var network = Network(Conditions {}, random.new(1), Racks(members))
  for _ in 0..rng.between(1, 5) {
    until = 1s * rng.between(1, 9)
    if rng.chance(0.5) {
      rack = rng.below(members.size)
      network.isolate_rack(rack, Span { start: 0s, end: until })
      cuts.push((members[rack], until))
    } else {
      server = NodeId(rng.between(1, 5))
      network.isolate(server, Span { start: 0s, end: until })
      cuts.push(([server], until))
    }
  }

  now = 1s * rng.below(9)
  for from in 0..=5 {
    for to in 0..=5 {
      if from == to { continue }
      between = cuts.filter(((inside, _)) => inside.has(NodeId(from)) != inside.has(NodeId(to)))
      healed_at = between.map(((_, until)) => until).max() else 0s
      fate = network.carry(NodeId(from), NodeId(to), now)
      expect if now < healed_at { fate == :lost(healed_at) } else { fate is :arrives(_) }
      if from == 0 { expect network.reachable_from(NodeId(to)) == healed_at }
    }
  }
}
