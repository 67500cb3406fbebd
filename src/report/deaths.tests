import random
import /src/draws { pick }
import /src/node/backup { Damage }
import /src/node/protocol { SegmentId }
import /src/node/rows { RowId }
import /src/node/scatter { Policy }
import /src/sim/cluster { Config, Rack }
import /src/sim/hardware { Hardware }
import /src/sim/network { Conditions }
import ./helpers { printed, section_on }

// Server 1 has tablets 0 to 5, and each other server has one. No figure is rounded below 1,000.
test "the report says what each heir really had free when its replay began" (seed: u32) {
  var rng = random.new(seed)
  var cluster = Cluster(Config {
    hardware: List.filled(5, Hardware { memory: 999, disk: 5000, processor: 5000 }),
    owners: [1, 1, 1, 1, 1, 1, 2, 3, 4, 5],
    conditions: Conditions { latency: 2ms },
    seed: rng.below(1000),
  })

  cluster.write(List.filled_by(6, key => RowId { tablet: key, key }), :sized(rng.between(10, 50)))
  cluster.settle()
  cluster.crash(1)

  // This watches the servers' own memory, while clients write and one heir may die. It looks
  // every millisecond, and the processors take at least two for a replay.
  var began_with = List<Text>()
  second_crash = rng.below(200)
  for step in 0..600 {
    if step == second_crash { cluster.crash(2) }
    if rng.chance(0.3) {
      cluster.write([RowId { tablet: rng.between(7, 9), key: 0 }], :sized(1))
    }

    idle = cluster.coordinator.roster.living.filter(
      id => cluster.machine(id).server.memory.reserved == 0
    )
    cluster.run_for(1ms)
    for id in idle {
      memory = cluster.machine(id).server.memory
      if memory.reserved > 0 {
        began_with.push("server {id} {size_text(memory.reserved)} {size_text(memory.unlogged())}")
      }
    }
  }

  cluster.settle()
  expect cluster.coordinator.recoveries[1].is_open
  heirs = describe_heirs(Death(cluster, 1), cluster.coordinator.recoveries[1])
  for line in heirs.lines()[1..] {
    words = line.words().list()
    expect began_with.has("server {words[1]} {words[3..7].join(" ")}")
  }
}

test "what's reported of a recovery that opened stands, whoever dies later" (seed: u32) {
  var rng = random.new(seed)
  var cluster = Cluster(Config { hardware: List.filled(4, Hardware {}), owners: [1, 1, 1] })
  cluster.write(List.filled_by(3, key => RowId { tablet: key, key }), :sized(100))
  cluster.settle()
  cluster.crash(1)
  cluster.settle()
  reported = section_on(cluster, 1)
  expect reported.starts_with("Server 1: recovered in")

  var survivors = copy cluster.coordinator.roster.living
  rng.shuffle(edit survivors)
  for server in survivors {
    cluster.crash(server)
    cluster.run_for(1ms * rng.below(200))
    expect section_on(cluster, 1) == reported
  }

  cluster.settle()
  expect section_on(cluster, 1) == reported
}

// Time goes in steps of 5 ms, and `is_cut` says in which of them server 1 is isolated. Isolations
// begin between heartbeats, so never just as it's taken for dead. They go on after its death.
test "a death during an isolation is timed from when the table went out of reach" (seed: u32) {
  var rng = random.new(seed), is_cut = List.filled(100, false)
  var cluster = Cluster(Config {
    hardware: List.filled(4, Hardware {}),
    owners: [1],
    racks: [Rack { name: "a", servers: [1, 2] }, Rack { name: "b", servers: [3, 4] }],
    conditions: Conditions { latency: 0s, jitter: 0s },
  })

  cluster.write([RowId { tablet: 0, key: 0 }], :sized(1_000_000))
  cluster.run_for(50ms - cluster.now)
  crash_step = rng.between(10, 69)
  for step in 10..70 {
    if step % 2 == 1 and rng.chance(0.4) {
      (target, steps) = (rng.below(3), rng.below(16))
      match target {
        0 => cluster.isolate_rack(0, 5ms * steps)
        else => cluster.isolate(NodeId(target), 5ms * steps)
      }

      if target != 2 {
        for edit cut in is_cut[step..step + steps] { cut = true }
      }
    }

    if step == crash_step { cluster.crash(1) }
    cluster.run_for(5ms)
  }

  cluster.settle()
  declared_at = cluster.coordinator.declared_at[1]
  died = min(crash_step, declared_at / 5ms)
  var first = died
  while is_cut[died] and is_cut[first - 1] { first -= 1 }

  start = 5ms * first
  report = section_on(cluster, 1)
  expect report.contains("cut off") == is_cut[died]
  if is_cut[died] {
    expect report.lines()[1] == "  It was cut off at {time_text(start)}."
  }

  expect report.lines()[1 + Int(is_cut[died])].contains(" at {time_text(5ms * died)}")

  recovery = cluster.coordinator.recoveries[1]
  whole = recovery.changed_at - start
  expect report.starts_with("Server 1: recovered in {time_text(whole)} by")
  expect printed(report, "noticing the crash") == time_text(declared_at - start)
  expect printed(report, "server {recovery.assignments[0].heir}").ends_with(" {time_text(whole)}")
}

fn Cluster.good_bytes_of(self, owner: NodeId) -> i128 {
  @coordinator.roster.living.sum(peer => @machine(peer).server.good_bytes_held(id => id == owner))
}

// The survivors have a good copy of a segment if corrupting it would cost them any good bytes.
fn Cluster.could_read(self, segment: SegmentId) -> Bool {
  var spoiled = copy self
  _ = spoiled.damage(segment, :corrupt, @machines.size)
  spoiled.good_bytes_of(segment.owner) < @good_bytes_of(segment.owner)
}

// Server 1 may die in the middle of a write, and survivors may have no room. Copies are damaged and
// their holders die, before the recovery, during it and after it has failed.
test "a failed recovery names every segment that no survivor could read" (seed: u32) {
  var rng = random.new(seed)
  var hardware = List.filled(5, Hardware { memory: each(50, 10_000), disk: 5000, link: 5000 })
  hardware[0].memory = 10_000
  var cluster = Cluster(Config {
    hardware,
    owners: [1, 1, 1],
    policy: Policy { copies: rng.between(1, 3), segment_bytes: 100 },
    seed: rng.below(1000),
  })

  cluster.write(List.filled_by(4, key => RowId { tablet: key % 3, key }), :sized(100))
  cluster.run_for(1ms * rng.below(400))
  crash_step = rng.below(4)
  for step in 0..6 {
    if step == crash_step { cluster.crash(1) }
    match rng.below(8) {
      0 => cluster.crash(NodeId(rng.between(2, 5)))
      1 => cluster.isolate(NodeId(rng.between(2, 5)), 150ms)
      2..=4 => {
        segment = SegmentId { owner: 1, number: rng.below(5) }
        _ = cluster.damage(segment, pick(edit rng, Damage.all), rng.between(1, 3))
      }
      else => cluster.run_for(1ms * rng.below(300))
    }
  }

  cluster.settle()
  report = section_on(cluster, 1)
  recovery = cluster.coordinator.recoveries[1]
  census = recovery.findings?.census else panic("the census has ended")
  missing = List.filled_by(census.holders.size, number => number).filter(number => {
    not recovery.is_open
      and (recovery.unobtainable.has(number)
        or not cluster.could_read(SegmentId { owner: 1, number }))
  })

  is_whole = missing.is_empty() and census.head is not none
  expect report.contains("none is missing") == is_whole
  expect report.contains("because its log is incomplete") == not is_whole
  expect report.contains("Missing: segment") == not missing.is_empty()
  expect missing.is_empty() or report.contains("  Missing: {numbered("segment", missing)}.\n")
}
