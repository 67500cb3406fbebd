// Random recoveries on busy clusters, judged by what can't have held them up.
import random
import /src/node/rows { RowId }
import /src/node/scatter { Policy }
import /src/sim/cluster { Config }
import /src/sim/hardware { Hardware }
import /src/sim/network { Conditions }
import ./deaths { describe_death }

const tablets_each = 4

fn row_of(server: Int, key: Size) -> RowId {
  RowId { tablet: (server - 1) * tablets_each + key % tablets_each, key }
}

// Messages take no time. A disk takes 100 ms to load a segment, and a link 1 ms to carry it.
fn random_config(edit rng: random.Rng) -> Config {
  servers = rng.between(4, 7)
  Config {
    hardware: List.filled(servers, Hardware { disk: 10_000, link: 1_000_000 }),
    owners: List.filled_by(servers * tablets_each, tablet => NodeId(tablet / tablets_each + 1)),
    policy: Policy { copies: rng.between(1, 3), segment_bytes: 1000, heirs: rng.between(1, 6) },
    conditions: Conditions { latency: 0s, jitter: 0s },
    seed: rng.below(1000),
  }
}

fn Cluster.fill(edit self, server: Int, segments: Size) {
  @write(List.filled_by(segments, key => row_of(server, key)), :sized(1000))
  @settle()
}

fn device_rows(cluster: Cluster) -> List<Text> {
  describe_death(cluster, 1)
    .lines()
    .filter(line => Part.all.any(part => line.trim().starts_with(part.label)))
    .map(line => "{line}")
}

test "writes that are over before any segment is loaded change no device's time" (seed: u32) {
  var rng = random.new(seed)
  var config = random_config(edit rng)
  config.policy.copies = config.hardware.size  // So no write changes where later copies go.
  var quiet = Cluster(config)
  quiet.fill(1, rng.between(1, 12))
  quiet.crash(1)
  quiet.run_for(115ms)

  var busy = copy quiet
  for _ in 0..3 {
    busy.write([row_of(rng.between(2, config.hardware.size), 0)], :sized(rng.between(1, 3000)))
  }

  quiet.settle()
  busy.settle()
  expect device_rows(quiet).size == Part.all.size
  expect device_rows(busy) == device_rows(quiet)
}

test "messages that take no time aren't blamed for the wait behind a large write" (seed: u32) {
  var rng = random.new(seed)
  var config = random_config(edit rng)
  writer = rng.between(2, config.hardware.size)
  config.hardware[writer - 1].link = 100_000
  if rng.chance(0.7) { config.hardware[writer - 1].memory *= 2 }  // That makes it an heir.
  var cluster = Cluster(config)
  cluster.fill(1, rng.between(1, 4))
  cluster.crash(1)
  cluster.run_for(50ms * rng.below(6))
  cluster.write([row_of(writer, 0)], :sized(200_000))
  cluster.settle()
  expect cluster.coordinator.recoveries[1].is_open
  expect not describe_death(cluster, 1).contains("waiting for messages")
}

// With little memory, a recovery may also wait for room that another's replay will give back.
test "messages that take no time aren't blamed when servers die together" (seed: u32) {
  var rng = random.new(seed)
  var config = random_config(edit rng)
  config.policy.copies = 3
  if rng.chance(0.5) {
    for edit hardware in config.hardware[3..] { hardware.memory = 12_000 }
  }

  var cluster = Cluster(config)
  for server in 1..=3 {
    for _ in 0..rng.between(1, 3) { cluster.fill(server, rng.between(1, 4)) }
  }

  for server in 1..=rng.between(2, 3) { cluster.crash(NodeId(server)) }
  cluster.settle()
  for dead in cluster.coordinator.roster.dead {
    expect not describe_death(cluster, dead).contains("waiting for messages")
  }
}

test "another recovery isn't blamed if there's none" (seed: u32) {
  var rng = random.new(seed)
  var config = random_config(edit rng)
  config.policy.copies = 3
  config.owners.truncate(tablets_each)
  for edit hardware in config.hardware[1..] { hardware.memory = 1000 * rng.between(3, 9) }
  var cluster = Cluster(config)
  for _ in 0..3 { cluster.fill(1, rng.between(1, 4)) }

  // This heir's share waits its turn, or waits for room, behind other shares of the same recovery.
  cluster.crash(1)
  cluster.run_for(115ms)
  cluster.crash(2)
  cluster.settle()
  expect not describe_death(cluster, 1).contains("another recovery")
}
