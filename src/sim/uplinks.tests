// Holds the uplinks of random clusters against the bytes that ended up in another rack.
import random
import /src/draws { pick, random_racks }
import /src/node/roster { NodeId }
import /src/node/rows { RowId }
import /src/node/scatter { Policy }
import ./cluster { Cluster, Config, Rack }
import ./hardware { Direction, Hardware, Purpose, Rate }
import ./network { Conditions }

// At each of these speeds, a row takes a whole number of microseconds.
const row_bytes = 100
const speeds: List<Rate> = [2000, 20_000, 1_000_000]
const tablets = 6

// Server 1 owns every tablet.
fn random_config(edit rng: random.Rng) -> Config {
  servers = rng.between(2, 8)
  racks = random_racks(edit rng, servers, speeds.map(speed => some(speed)))
  Config {
    hardware: List.filled(servers, Hardware { link: pick(edit rng, speeds[1..]) }),
    owners: List.filled(tablets, NodeId(1)),
    racks,
    policy: Policy { copies: rng.between(1, 4), segment_bytes: 3 * row_bytes },
    seed: rng.below(1000),
  }
}

const all_rows: List<RowId> = List.filled_by(18, key => RowId { tablet: key % tablets, key })

data Transfer { from: NodeId, to: NodeId, bytes: Int }

// What each living server holds of each one's log.
fn copies_made(cluster: Cluster) -> List<Transfer> {
  living = cluster.coordinator.roster.living
  living.flat_map(to => living.map(from => {
    bytes = Int(cluster.machine(to).server.good_bytes_held(owner => owner == from))
    Transfer { from, to, bytes }
  }))
}

// With no faults, each row goes to its heir from the first holder that heirs are told to ask.
fn pieces_sent(cluster: Cluster) -> List<Transfer> {
  findings = cluster.coordinator.recoveries[1].findings else panic("the census has ended")
  all_rows.map(row => Transfer {
    from: findings.sources.value[row.key / 3][0],
    to: cluster.coordinator.roster.owner(row.tablet),
    bytes: row_bytes,
  })
}

// How long the rack's uplink needs for those of the transfers that leave the rack, or enter it.
fn time_needed(transfers: [Transfer], rack: Rack, direction: Direction) -> Duration {
  bytes = transfers.sum(each => {
    (near, far) = if direction == :outward { (each.from, each.to) } else { (each.to, each.from) }
    if rack.servers.has(near) and not rack.servers.has(far) { each.bytes } else { 0 }
  })

  1s * bytes / (rack.uplink else panic("every uplink here has a limit"))
}

fn check_busy_times(cluster: Cluster, purpose: Purpose, transfers: [Transfer]) {
  for (id, direction), uplink in cluster.uplinks {
    expect uplink.busy_between(purpose, 0s, 1h)
      == time_needed(transfers, cluster.racks[id], direction)
    expect uplink.busy_between(:other, 0s, 1h) == 0s
  }
}

test "an uplink is busy with just the copies and pieces that leave its rack or enter it" (
  seed: u32,
) {
  var rng = random.new(seed)
  var cluster = Cluster(random_config(edit rng))
  expect cluster.uplinks.size == 2 * cluster.racks.size
  cluster.write(all_rows, :sized(row_bytes))
  cluster.settle()
  check_busy_times(cluster, :log(1), copies_made(cluster))

  cluster.crash(1)
  cluster.settle()
  check_busy_times(cluster, :recovery(1), pieces_sent(cluster) + copies_made(cluster))
}

test "however many servers write at once, no bytes pass an uplink faster than its speed" (
  seed: u32,
) {
  var rng = random.new(seed)
  var config = random_config(edit rng)
  config.owners = List.filled_by(tablets, _ => NodeId(rng.between(1, config.hardware.size)))
  config.conditions = Conditions { jitter: 2ms, loss: 5, duplicates: 30 }
  var cluster = Cluster(config)
  start = cluster.now
  cluster.write(all_rows, :sized(row_bytes))
  while cluster.acknowledged.size < all_rows.size {
    cluster.run_for(1ms + (cluster.now - start) / 10)
    copies = copies_made(cluster)
    for rack in config.racks {
      for direction in Direction.all {
        expect time_needed(copies, rack, direction) <= cluster.now - start
      }
    }
  }
}
