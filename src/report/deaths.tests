import random
import /src/node/rows { RowId }
import /src/sim/cluster { Config }
import /src/sim/hardware { Hardware }
import /src/sim/network { Conditions }

// Server 1 has tablets 0 to 5, and each other server has one. No figure is rounded below 1,000.
test "the report says what each heir really had free when its replay began" (seed: u32) {
  var rng = random.new(seed)
  var cluster = Cluster(Config {
    hardware: List.filled(5, Hardware { memory: 999, disk: 5000, processor: 5000 }),
    owners: [1, 1, 1, 1, 1, 1, 2, 3, 4, 5],
    conditions: Conditions { latency: 2ms },
    seed: rng.below(1000),
  })

  cluster.write(List.filled_by(6, key => RowId { tablet: key, key }), :sized(rng.between(10, 50)))
  cluster.settle()
  cluster.crash(1)

  // This watches the servers' own memory, while clients write and one heir may die. It looks
  // every millisecond, and the processors take at least two for a replay.
  var began_with = List<Text>()
  second_crash = rng.below(200)
  for step in 0..600 {
    if step == second_crash { cluster.crash(2) }
    if rng.chance(0.3) {
      cluster.write([RowId { tablet: rng.between(7, 9), key: 0 }], :sized(1))
    }

    idle = cluster.coordinator.roster.living.filter(
      id => cluster.machine(id).server.memory.reserved == 0
    )
    cluster.run_for(1ms)
    for id in idle {
      memory = cluster.machine(id).server.memory
      if memory.reserved > 0 {
        began_with.push("server {id} {size_text(memory.reserved)} {size_text(memory.unlogged())}")
      }
    }
  }

  cluster.settle()
  expect cluster.coordinator.recoveries[1].is_open
  for line in describe_heirs(cluster.coordinator.recoveries[1], 0s).lines()[1..] {
    words = line.words().list()
    expect began_with.has("server {words[1]} {words[3..7].join(" ")}")
  }
}

test "what's reported of a recovery that opened stands, whoever dies later" (seed: u32) {
  var rng = random.new(seed)
  var cluster = Cluster(Config { hardware: List.filled(4, Hardware {}), owners: [1, 1, 1] })
  cluster.write(List.filled_by(3, key => RowId { tablet: key, key }), :sized(100))
  cluster.settle()
  cluster.crash(1)
  cluster.settle()
  reported = describe_death(cluster, 1)
  expect reported.starts_with("Server 1: recovered in")

  var survivors = copy cluster.coordinator.roster.living
  rng.shuffle(edit survivors)
  for server in survivors {
    cluster.crash(server)
    cluster.run_for(1ms * rng.below(200))
    expect describe_death(cluster, 1) == reported
  }

  cluster.settle()
  expect describe_death(cluster, 1) == reported
}
