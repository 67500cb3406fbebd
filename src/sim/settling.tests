// Holds `settle` to the moment at which the living have nothing left to do.
import random
import /src/node/roster { NodeId }
import /src/node/rows { RowId }
import /src/node/scatter { Policy }
import ./cluster { Cluster, Config, Rack }
import ./hardware { Hardware, Rate }
import ./network { Conditions }

const heartbeat = 10ms
const all_rows: List<RowId> = List.filled_by(8, key => RowId { tablet: key % 4, key })

// A row takes a microsecond, or ten seconds.
fn fast_or_stuck(edit rng: random.Rng) -> Rate {
  if rng.chance(0.3) { 10 } else { 1_000_000_000 }
}

// Servers 1 to 4 each own a tablet. Only the rack of servers 2 and 3 has any slow hardware.
fn random_cluster(edit rng: random.Rng) -> Cluster {
  var hardware = List.filled(6, Hardware {})
  for edit doomed in hardware[1..3] {
    doomed.disk = fast_or_stuck(edit rng)
    doomed.processor = fast_or_stuck(edit rng)
    doomed.link = fast_or_stuck(edit rng)
  }

  Cluster(Config {
    hardware,
    owners: [1, 2, 3, 4],
    racks: [
      Rack { name: "sound", servers: [1, 4, 5, 6] },
      Rack { name: "doomed", servers: [2, 3], uplink: fast_or_stuck(edit rng) },
    ],
    policy: Policy { copies: 4, segment_bytes: 100 },
    conditions: Conditions { latency: 0s, jitter: 0s },
    seed: rng.below(1000),
  })
}

// Once the slow servers are gone, all that's left takes less than a heartbeat.
test "settling ends with the last recovery or isolation, whatever the dead had to do" (seed: u32) {
  var rng = random.new(seed)
  var cluster = random_cluster(edit rng)
  cluster.write(all_rows, :sized(100))
  cluster.run_for(1ms * rng.below(20))
  if rng.chance(0.7) { cluster.crash(1) }
  cluster.run_for(1ms * rng.below(200))

  var last = cluster.now
  for server in 2..=3 {
    if each(true, false) {
      cluster.crash(NodeId(server))
    } else {
      length = 1ms * rng.between(120, 400)
      cluster.isolate(NodeId(server), length)
      last = max(last, cluster.now + length)
    }
  }

  cluster.settle()
  coordinator = cluster.coordinator
  for _, declared_at in coordinator.declared_at { last = max(last, declared_at) }
  expect coordinator.roster.dead.has(2) and coordinator.roster.dead.has(3)
  expect coordinator.recoveries.all((_, recovery) => recovery.is_open)
  expect cluster.acknowledged.count(entry => entry.row.tablet == 3) == 2
  expect last <= cluster.now <= last + heartbeat
}
