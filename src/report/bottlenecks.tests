// Random recoveries on busy clusters, judged by what did and what can't have held them up.
import random
import /src/draws { pick, random_racks }
import /src/node/protocol { SegmentId }
import /src/node/rows { RowId }
import /src/node/scatter { Policy }
import /src/sim/cluster { Config }
import /src/sim/hardware { Hardware, Rate }
import /src/sim/network { Conditions }
import ./helpers { section_on }

const tablets_each = 4

fn row_of(server: Int, key: Size) -> RowId {
  RowId { tablet: (server - 1) * tablets_each + key % tablets_each, key }
}

// Messages take no time. A disk takes 100 ms to load a segment, and a link 1 ms to carry it.
fn random_config(edit rng: random.Rng) -> Config {
  servers = rng.between(4, 7)
  Config {
    hardware: List.filled(servers, Hardware { disk: 10_000, link: 1_000_000 }),
    owners: List.filled_by(servers * tablets_each, tablet => NodeId(tablet / tablets_each + 1)),
    policy: Policy { copies: rng.between(1, 3), segment_bytes: 1000, heirs: rng.between(1, 6) },
    conditions: Conditions { latency: 0s, jitter: 0s },
    seed: rng.below(1000),
  }
}

fn Cluster.fill(edit self, server: Int, segments: Size) {
  @write(List.filled_by(segments, key => row_of(server, key)), :sized(1000))
  @settle()
}

fn device_rows(cluster: Cluster) -> List<Text> {
  section_on(cluster, 1)
    .lines()
    .filter(line => Part.all.any(part => line.trim().starts_with(part.label)))
    .map(line => "{line}")
}

test "writes that are over before any segment is loaded change no device's time" (seed: u32) {
  var rng = random.new(seed)
  var config = random_config(edit rng)
  config.policy.copies = config.hardware.size  // So no write changes where later copies go.
  var quiet = Cluster(config)
  quiet.fill(1, rng.between(1, 12))
  quiet.crash(1)
  quiet.run_for(115ms)

  var busy = copy quiet
  for _ in 0..3 {
    busy.write([row_of(rng.between(2, config.hardware.size), 0)], :sized(rng.between(1, 3000)))
  }

  quiet.settle()
  busy.settle()
  expect device_rows(quiet).size == Part.all.size
  expect device_rows(busy) == device_rows(quiet)
}

test "messages that take no time aren't blamed for the wait behind a large write" (seed: u32) {
  var rng = random.new(seed)
  var config = random_config(edit rng)
  writer = rng.between(2, config.hardware.size)
  config.hardware[writer - 1].link = 100_000
  if rng.chance(0.7) { config.hardware[writer - 1].memory *= 2 }  // That makes it an heir.
  var cluster = Cluster(config)
  cluster.fill(1, rng.between(1, 4))
  cluster.crash(1)
  cluster.run_for(50ms * rng.below(6))
  cluster.write([row_of(writer, 0)], :sized(200_000))
  cluster.settle()
  expect cluster.coordinator.recoveries[1].is_open
  expect not section_on(cluster, 1).contains("waiting for messages")
}

// With little memory, a recovery may also wait for room that another's replay will give back.
test "messages that take no time aren't blamed when servers die together" (seed: u32) {
  var rng = random.new(seed)
  var config = random_config(edit rng)
  config.policy.copies = 3
  if rng.chance(0.5) {
    for edit hardware in config.hardware[3..] { hardware.memory = 12_000 }
  }

  var cluster = Cluster(config)
  for server in 1..=3 {
    for _ in 0..rng.between(1, 3) { cluster.fill(server, rng.between(1, 4)) }
  }

  for server in 1..=rng.between(2, 3) { cluster.crash(NodeId(server)) }
  cluster.settle()
  for dead in cluster.coordinator.roster.dead {
    expect not section_on(cluster, dead).contains("waiting for messages")
  }
}

test "another recovery isn't blamed if there's none" (seed: u32) {
  var rng = random.new(seed)
  var config = random_config(edit rng)
  config.policy.copies = 3
  config.owners.truncate(tablets_each)
  for edit hardware in config.hardware[1..] { hardware.memory = 1000 * rng.between(3, 9) }
  var cluster = Cluster(config)
  for _ in 0..3 { cluster.fill(1, rng.between(1, 4)) }

  // This heir's share waits its turn, or waits for room, behind other shares of the same recovery.
  cluster.crash(1)
  cluster.run_for(115ms)
  cluster.crash(2)
  cluster.settle()
  expect not section_on(cluster, 1).contains("another recovery")
}

// At each of these speeds, a segment takes a whole number of milliseconds.
const speeds: List<Rate> = [20_000, 100_000, 1_000_000]

// Any kind of device may be the slow one, and half of the clusters have racks.
fn uneven_config(edit rng: random.Rng) -> Config {
  var config = random_config(edit rng)
  for edit hardware in config.hardware {
    hardware = Hardware {
      disk: pick(edit rng, speeds),
      processor: pick(edit rng, speeds),
      link: pick(edit rng, speeds),
    }
  }

  if rng.chance(0.5) {
    config.racks = random_racks(edit rng, config.hardware.size, speeds.map(speed => some(speed)))
  }

  config
}

test "messages that take no time are never blamed for the recovery from one crash" (seed: u32) {
  var rng = random.new(seed)
  var config = uneven_config(edit rng)
  config.timeout = 10ms  // So even a short wait would be named.
  config.conditions.duplicates = each(0, 30)
  var cluster = Cluster(config)
  cluster.fill(1, rng.between(1, 3))
  _ = cluster.damage(SegmentId { owner: 1, number: 0 }, :corrupt, rng.below(config.policy.copies))
  cluster.crash(1)
  for _ in 0..rng.below(4) {
    cluster.write([row_of(rng.between(2, config.hardware.size), 0)], :sized(rng.between(1, 9000)))
    cluster.run_for(1ms * rng.below(100))
  }

  cluster.settle()
  expect cluster.coordinator.recoveries[1].is_open
  expect not section_on(cluster, 1).contains("waiting for messages")
}

// The devices of the living servers, and the uplinks of the racks in which one of those runs.
fn Cluster.devices_in_use(self) -> List<(Text, Device)> {
  living = @coordinator.roster.living
  var devices = List<(Text, Device)>()
  for server in living {
    for part in Part.all {
      devices.push(("{part.label} on server {server}", @machine(server).device(part)))
    }
  }

  for (id, direction), uplink in @uplinks {
    rack = @racks[id]
    if rack.servers.any(server => living.has(server) and @machine(server).crashed_at is none) {
      devices.push(("{direction.label} on rack {rack.name}", uplink))
    }
  }

  devices
}

const for_heirs = "waiting for heirs that were busy with another recovery"
const for_messages = "waiting for messages, or for other failures to be noticed"

// All that server 1's recovery spends the coming millisecond on.
fn Cluster.pursuits(self) -> List<Text> {
  recovery = @coordinator.recoveries.get(1) else return ["noticing the crash"]
  var pursuits = @devices_in_use()
    .filter(((_, device)) => device.busy_between(:recovery(1), @now, @now + 1ms) > 0s)
    .map(((name, _)) => name)
  if recovery.assignments.any(each => {
    each.progress is :queued and @coordinator.inheriting_from(each.heir) != 1
  }) {
    pursuits.push(for_heirs)
  }

  if pursuits.is_empty() { [for_messages] } else { pursuits }
}

// Server 2 may die too, before server 1 or in the middle of its recovery. Every heir has room.
test "the bottleneck is what a look at every millisecond finds most often" (seed: u32) {
  var rng = random.new(seed)
  var config = uneven_config(edit rng)
  config.policy.copies = rng.between(2, 3)
  config.conditions.latency = 1ms * rng.below(25)
  config.timeout = 30ms
  var cluster = Cluster(config)
  for server in 1..=2 { cluster.fill(server, rng.between(1, 3)) }

  var spent = Map<Text, Int>(), step = -rng.below(20)
  second_crash = if rng.chance(0.5) { step } else { rng.below(400) }
  while cluster.coordinator.recoveries.get(1)?.is_open != true {
    if step == second_crash { cluster.crash(2) }
    if step >= 0 {
      cluster.crash(1)
      for pursuit in cluster.pursuits() { spent.increment(pursuit) }
    }

    cluster.run_for(1ms)
    step += 1
  }

  report = section_on(cluster, 1)
  longest = spent.filter((_, count) => count == spent.values().max()).keys()
  expect longest.any(pursuit => report.contains("Bottleneck: {pursuit}\n"))
  expect report.contains(for_messages) == (longest == [for_messages])
}
