// Random runs of the whole cluster, judged by what a client can see.
import random
import /src/draws { pick, random_racks }
import /src/node/backup { Damage }
import /src/node/helpers { some_division_fits }
import /src/node/placement { place }
import /src/node/plan { Share, Tablet }
import /src/node/protocol { SegmentId }
import /src/node/recovery { Recovery }
import /src/node/roster { NodeId }
import /src/node/rows { Entry, RowId, Value }
import /src/node/scatter { Policy }
import ./cluster { Cluster, Config }
import ./hardware { Hardware, Rate }
import ./network { Conditions }

const all_rows: List<RowId> = List.filled_by(12, key => RowId { tablet: key % 6, key })
const uplinks: List<Rate?> = [none, 5000, 100_000]

fn random_config(edit rng: random.Rng, memories: [Size], conditions: Conditions) -> Config {
  servers = rng.between(3, 8)
  hardware = List.filled_by(servers, _ => Hardware {
    memory: pick(edit rng, memories),
    disk: pick(edit rng, [5000, 1_000_000]),
    processor: pick(edit rng, [20_000, 1_000_000]),
    link: pick(edit rng, [20_000, 1_000_000]),
  })

  heirs: Size? = if rng.chance(0.3) { rng.between(1, 2) } else { none }
  policy = Policy { copies: rng.between(1, 3), segment_bytes: 300, heirs }
  owners = List.filled_by(6, _ => NodeId(rng.between(1, 2)))
  Config { hardware, owners, policy, conditions, seed: rng.below(1000) }
}

// Mostly picks a server that owns something.
fn pick_victim(edit rng: random.Rng, cluster: Cluster) -> NodeId {
  if rng.chance(0.3) { return NodeId(rng.between(1, cluster.machines.size)) }
  cluster.coordinator.roster.owner(rng.below(6))
}

// Later writes are larger, so a row's size says which write it holds.
fn value_at(edit rng: random.Rng, step: Size) -> Value {
  if rng.chance(0.3) { :deleted } else { :sized(50 + step) }
}

test "while a copy of each segment survives, the cluster agrees with a plain map" (seed: u32) {
  var rng = random.new(seed), model = Map<RowId, Value>()
  conditions = Conditions { jitter: 8ms, loss: 5, duplicates: 30 }
  config = random_config(edit rng, [1_000_000], conditions)
  var cluster = Cluster(config)
  for round in 0..4 {
    for step in 0..4 {
      rows = rng.sample(all_rows, 5)
      value = value_at(edit rng, round * 4 + step)
      cluster.write(rows, value)
      for row in rows { model[row] = value }
    }

    cluster.settle()
    for _ in 0..min(config.policy.copies, cluster.coordinator.roster.living.size - 1) {
      cluster.crash(pick_victim(edit rng, cluster))
      cluster.run_for(1ms * rng.below(300))
    }

    cluster.settle()
    for row in all_rows {
      expect cluster.read(row) is :answered(_, entry) and entry?.value == model.get(row)
    }
  }
}

// `seen` has what earlier reads returned, which mustn't be undone either.
fn check_reads(cluster: Cluster, attempted: [(RowId, Value)], edit seen: List<Entry>) {
  for row in all_rows {
    :answered(_, found) = cluster.read(row) else continue
    promised = (cluster.acknowledged + seen).filter(entry => entry.row == row)
    entry = found else {
      expect promised.is_empty()
      continue
    }

    expect attempted.has((row, entry.value))
    for earlier in promised {
      expect entry == earlier or entry.version > earlier.version
      if (entry.value, earlier.value) is (:sized(now), :sized(before)) { expect now >= before }
    }

    seen.push_unique(entry)
  }
}

// The tablets in the dead server's plan that have no heir.
fn waiting_tablets(cluster: Cluster, recovery: Recovery) -> List<Tablet> {
  plan = recovery.findings?.census.plan() else panic("the whole log was found")
  plan.amended(cluster.coordinator.roster.tablets_of(recovery.dead))
    .flat_map(share => share.tablets)
    .filter(tablet => not recovery.assignments.any(each => each.share.tablets.has(tablet)))
}

fn really_free(cluster: Cluster) -> List<Size> {
  cluster.coordinator.roster.living.map(id => cluster.machine(id).server.memory.free())
}

fn check_ending(cluster: Cluster, config: Config) {
  for at, machine in cluster.machines {
    expect machine.server.rows.winners.values().sum(entry => entry.value.bytes())
      <= config.hardware[at].memory
  }

  roster = cluster.coordinator.roster
  for server in roster.living { expect cluster.machine(server).server.memory.reserved == 0 }
  for dead, recovery in cluster.coordinator.recoveries {
    findings = recovery.findings else panic("the census never ended")
    has_reason = findings.census.head is none
      or not recovery.unobtainable.is_empty()
      or not recovery.last_try.leftover.tablets.is_empty()
    expect recovery.is_open == not has_reason
    expect recovery.is_open == roster.tablets_of(dead).is_empty()
    expect recovery.assignments.all(each => each.progress is not :running)
    if recovery.unobtainable.is_empty() {
      expect recovery.assignments.all(each => each.progress is not :queued)
    }

    // Room is blamed only while a living peer still holds each segment, and no division fits.
    if not recovery.is_open
        and findings.census.head is not none
        and recovery.unobtainable.is_empty() {
      expect findings.census.holders.all(holders => holders.any(peer => roster.living.has(peer)))
      sizes = waiting_tablets(cluster, recovery).map(tablet => tablet.bytes)
      expect not some_division_fits(sizes, really_free(cluster))
    }
  }
}

test "whatever fails, an open table has every acknowledged write, and recoveries end" (seed: u32) {
  var rng = random.new(seed), attempted = List<(RowId, Value)>(), seen = List<Entry>()
  conditions = Conditions {
    jitter: pick(edit rng, [100us, 10ms, 60ms]),
    loss: pick(edit rng, [0, 10, 40]),
    duplicates: 40,
  }

  var config = random_config(edit rng, [600, 2000, 100_000], conditions)
  (has_racks, has_local) = each((false, false), (true, false), (true, true))
  if has_racks {
    config.racks = random_racks(edit rng, config.hardware.size, uplinks)
  }

  if has_local { config.policy.local = rng.between(1, config.policy.copies) }
  var cluster = Cluster(config)
  for step in 0..30 {
    victim = pick_victim(edit rng, cluster)
    rack = config.racks.find_where(each => each.servers.has(victim))
    match rng.below(20) {
      0 => cluster.crash(victim)
      1..=2 => cluster.isolate(victim, 1ms * rng.between(60, 130))
      3 => {
        segment = SegmentId { owner: victim, number: rng.below(6) }
        _ = cluster.damage(segment, pick(edit rng, Damage.all), rng.between(1, 3))
      }
      4 => cluster.settle()
      5 if rack is some(id) => if rng.chance(0.3) {
        cluster.crash_rack(id)
      } else {
        cluster.isolate_rack(id, 1ms * rng.between(60, 200))
      }
      else => {
        rows = rng.sample(all_rows, 4)
        value = value_at(edit rng, step)
        cluster.write(rows, value)
        for row in rows { attempted.push((row, value)) }
      }
    }

    cluster.run_for(pick(edit rng, [0ms, 1ms, 20ms, 120ms]))
    check_reads(cluster, attempted, edit seen)
  }

  cluster.settle()
  check_reads(cluster, attempted, edit seen)
  check_ending(cluster, config)

  // Every write has ended too, though a server that was taken for dead may still have work queued.
  answered = cluster.acknowledged.size
  cluster.run_for(1s)
  expect cluster.acknowledged.size == answered
}

// An heir declines only if the coordinator overrated its room, and without writes nothing excuses
// that. Memory is tight, and each owner's rows are written once, so a replay frees none of it.
test "while clients are quiet, recoveries that overlap never overrate an heir's room" (seed: u32) {
  var rng = random.new(seed)
  var config = random_config(edit rng, [400, 700, 1500], Conditions { jitter: 8ms, duplicates: 30 })
  config.owners = List.filled_by(6, _ => NodeId(rng.between(1, 3)))
  config.policy.copies = config.hardware.size
  var cluster = Cluster(config)
  for row in all_rows { cluster.write([row], :sized(rng.between(20, 150))) }
  cluster.settle()

  for _ in 1..config.hardware.size {
    cluster.crash(pick_victim(edit rng, cluster))
    cluster.run_for(pick(edit rng, [0ms, 0ms, 20ms, 150ms]))
  }

  cluster.settle()
  check_ending(cluster, config)
  for _, recovery in cluster.coordinator.recoveries {
    expect not recovery.setbacks.any(setback => setback is :declined(_))
  }
}

test "a recovery that loses its survivors one by one ends with a true reason" (seed: u32) {
  var rng = random.new(seed)
  var config = random_config(edit rng, [100, 400, 2000], Conditions { jitter: 8ms })
  config.hardware[0].memory = 2000
  config.owners = List.filled(6, NodeId(1))
  var cluster = Cluster(config)
  cluster.write(all_rows, :sized(100))
  cluster.settle()

  for server in 1..=rng.between(2, config.hardware.size) {
    cluster.crash(NodeId(server))
    cluster.run_for(pick(edit rng, [20ms, 60ms, 150ms]))
  }

  cluster.settle()
  check_ending(cluster, config)
}

// Servers 1 and 2 have uneven tablets, with some rows overwritten, so a replay gives room back. The
// others have about as much room as that takes. Both die, and so may an heir.
fn crowded_run(seed: u32) -> (Cluster, Config) {
  var rng = random.new(seed)
  var config = random_config(edit rng, [10_000], Conditions { jitter: 8ms })
  config.policy.copies = config.hardware.size
  config.hardware.truncate(5)
  writes = (all_rows[..6] + rng.sample(all_rows[..6], 2)).map(row => (row, rng.between(20, 99)))
  fair_room = writes.sum(((_, bytes)) => bytes) / (config.hardware.size - 2)
  for edit hardware in config.hardware[2..] {
    hardware.memory = fair_room * rng.between(70, 130) / 100
  }

  var cluster = Cluster(config)
  for (row, bytes) in writes { cluster.write([row], :sized(bytes)) }
  cluster.settle()
  for server in 1..=rng.between(2, 3) {
    cluster.crash(NodeId(server))
    cluster.run_for(pick(edit rng, [0ms, 0ms, 20ms, 150ms]))
  }

  cluster.settle()
  (cluster, config)
}

test "when room is short, memory is blamed only if no division of the waiting tablets fits" (
  seed: u32,
) {
  (cluster, config) = crowded_run(seed)
  check_ending(cluster, config)
}

test "what's left over is what a fresh try would leave, once every recovery has ended" (seed: u32) {
  (cluster, _) = crowded_run(seed)
  roomiest_first = really_free(cluster).sorted().reversed()
  for _, recovery in cluster.coordinator.recoveries {
    if not recovery.needs_heirs() { continue }
    fresh = place([Share { tablets: waiting_tablets(cluster, recovery) }], roomiest_first)
    expect recovery.last_try.leftover.bytes() == fresh.leftover.bytes()
  }
}

test "no share ever waits for an heir that has no job" (seed: u32) {
  var rng = random.new(seed)
  var config = random_config(edit rng, [100_000], Conditions { jitter: 8ms })
  config.policy.copies = 3
  var cluster = Cluster(config)
  cluster.write(all_rows, :sized(100))
  cluster.settle()

  for server in 1..=rng.between(2, 3) { cluster.crash(NodeId(server)) }
  for _ in 0..100 {
    cluster.run_for(5ms)
    for _, recovery in cluster.coordinator.recoveries {
      for each in recovery.assignments {
        if each.progress is not :queued { continue }
        expect cluster.coordinator.inheriting_from(each.heir) is not none
      }
    }
  }
}

// An isolation of about a timeout gets only some of a rack's servers taken for dead.
test "losing one rack at any moment leaves no segment missing, and loses no write" (seed: u32) {
  var rng = random.new(seed), attempted = List<(RowId, Value)>(), seen = List<Entry>()
  var config =
    random_config(edit rng, [1_000_000], Conditions { jitter: 8ms, loss: 5, duplicates: 30 })
  config.racks = random_racks(edit rng, config.hardware.size, uplinks)
  if each(false, true) { config.policy.local = rng.between(1, config.policy.copies) }
  var cluster = Cluster(config)

  // Each rack but one is lost in turn, once the cluster has got over the one before.
  racks: List<Size> = List.filled_by(config.racks.size, id => id)
  for round, rack in rng.sample(racks, racks.size - 1) {
    for step in 0..3 {
      rows = rng.sample(all_rows, 5)
      value = value_at(edit rng, round * 3 + step)
      cluster.write(rows, value)
      for row in rows { attempted.push((row, value)) }
      cluster.run_for(1ms * rng.below(100))
      check_reads(cluster, attempted, edit seen)
    }

    if rng.chance(0.5) {
      cluster.crash_rack(rack)
    } else {
      cluster.isolate_rack(rack, pick(edit rng, [90ms, 100ms, 1s]))
    }

    // Whoever wasn't heard from in time has been taken for dead after one more timeout.
    cluster.run_for(1s + config.timeout)
    cluster.settle()
    expect cluster.coordinator.recoveries.all(
      (_, each) => each.is_open and each.unobtainable.is_empty()
    )
    expect all_rows.all(row => cluster.read(row) is :answered(_, _))
    check_reads(cluster, attempted, edit seen)
  }
}

// Each owner's log takes as much of its memory as one copy of it holds.
test "as servers die, `local` moves copies to the owner's rack and keeps their number" (seed: u32) {
  var rng = random.new(seed)
  var config = random_config(edit rng, [1_000_000], Conditions { jitter: 8ms, duplicates: 30 })
  config.racks = random_racks(edit rng, config.hardware.size, uplinks)
  config.policy.local = rng.between(1, config.policy.copies)
  var cluster = Cluster(config)
  for _ in 1..config.hardware.size {
    cluster.write(all_rows, :sized(100))
    cluster.settle()
    cluster.crash(pick_victim(edit rng, cluster))
    cluster.settle()

    living = cluster.coordinator.roster.living
    for owner in living {
      home = config.racks.first_where(rack => rack.servers.has(owner)) else panic("it has a rack")
      peers = living.filter(peer => peer != owner)
      near = peers.filter(peer => home.servers.has(peer))
      logged = cluster.machine(owner).server.memory.logged
      wanted_near = min(config.policy.local, config.policy.copies - 1)
      expect bytes_held(cluster, peers, owner) == logged * min(config.policy.copies, peers.size)
      expect bytes_held(cluster, near, owner) >= logged * min(wanted_near, near.size)
    }
  }
}

fn bytes_held(cluster: Cluster, peers: [NodeId], owner: NodeId) -> Int {
  peers.sum(peer => Int(cluster.machine(peer).server.good_bytes_held(each => each == owner)))
}
