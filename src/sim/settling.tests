// Holds `settle` to the moment at which the living have nothing left to do.

const heartbeat = 10ms
const all_rows: List<RowId> = List.filled_by(8, key => RowId { tablet: key % 4, key })

// A row takes a microsecond, or ten seconds.
fn fast_or_stuck(edit rng: random.Rng) -> Rate {
  if rng.chance(0.3) { 10 } else { 1_000_000_000 }
}

// Servers 1 to 4 each own a tablet. Only the rack of servers 2 and 3 has any slow hardware.
fn random_cluster(edit rng: random.Rng) -> Cluster {
  var hardware = List.filled(6, Hardware {})
  for edit doomed in hardware[1..3] {
    doomed.disk = fast_or_stuck(edit rng)
    doomed.processor = fast_or_stuck(edit rng)
    doomed.link = fast_or_stuck(edit rng)
  }

  Cluster(Config {
    hardware,
    owners: [1, 2, 3, 4],
    racks: [
      Rack { name: "sound", servers: [1, 4, 5, 6] },
      Rack { name: "doomed", servers: [2, 3], uplink: fast_or_stuck(edit rng) },
    ],
    policy: Policy { copies: 4, segment_bytes: 100 },
    conditions: Conditions { latency: 0s, jitter: 0s },
    seed: rng.below(1000),
  })
}

// Once the slow servers are gone, all that's left takes less than a heartbeat.
test "settling ends with the last recovery or isolation, whatever the dead had to do" (seed: u32) {
  var rng = random.new(seed)
  var cluster = random_cluster(edit rng)
  cluster.write(all_rows, :sized(100))
  cluster.run_for(1ms * rng.below(20))
  if rng.chance(0.7) { cluster.crash(1) }
  cluster.run_for(1ms * rng.below(200))

  var last = cluster.now
  for server in 2..=3 {
    if each(true, false) {
      cluster.crash(NodeId(server))
    } else {
      length = 1ms * rng.between(120, 400)
      cluster.isolate(NodeId(server), length)
      last = max(last, cluster.now + length)
    }
  }

  cluster.settle()
  coordinator = cluster.coordinator
  for _, declared_at in coordinator.declared_at { last = max(last, declared_at) }
  expect coordinator.roster.dead.has(2) and coordinator.roster.dead.has(3)
  expect coordinator.recoveries.all((_, recovery) => recovery.is_open)
  expect cluster.acknowledged.count(entry => entry.row.tablet == 3) == 2
  expect last <= cluster.now <= last + heartbeat
}

// Server 2 is cut off while its link or its uplink sends an heir a piece every few milliseconds.
// The last messages of the living take a round trip at most.
test "settling doesn't follow what a server still sends after it's taken for dead" (seed: u32) {
  var rng = random.new(seed), hardware = List.filled(3, Hardware {})
  (slow, latency) = (Rate(1000 * rng.between(5, 30)), 1ms * rng.below(30))
  is_link_slow = each(true, false)
  hardware[1] = Hardware { memory: 1, link: if is_link_slow { slow } else { 1_000_000_000 } }
  var cluster = Cluster(Config {
    hardware,
    owners: [1, 1, 1, 1],
    racks: [
      Rack { name: "sound", servers: [1, 3] },
      Rack { name: "doomed", servers: [2], uplink: if is_link_slow { none } else { slow } },
    ],
    policy: Policy { segment_bytes: 100 },
    conditions: Conditions { latency, jitter: 0s },
  })

  for _ in 0..20 { cluster.write(all_rows, :sized(100)) }
  cluster.settle()
  cluster.crash(1)
  cluster.run_for(1ms * rng.between(150, 300))
  healed_at = cluster.now + 150ms
  cluster.isolate(2, 150ms)
  cluster.settle()

  recovery = cluster.coordinator.recoveries[1]
  last = max(healed_at, recovery.changed_at)
  expect recovery.is_open and last <= cluster.now <= last + latency * 2 + heartbeat
}
