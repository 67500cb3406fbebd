fn row_at(key: Size) -> RowId { RowId { tablet: key % 8, key } }

fn first_rows(count: Size) -> List<RowId> { List.filled_by(count, key => row_at(key)) }

// Server 1 of 5 has 40 rows of 100 bytes, in 10 segments.
fn loaded(copies: Size = 2) -> Cluster {
  var cluster = Cluster(Config {
    hardware: List.filled(5, Hardware { disk: 10_000 }),
    owners: List.filled(8, NodeId(1)),
    policy: Policy { copies, segment_bytes: 400 },
  })

  cluster.write(first_rows(40), :sized(100))
  cluster.settle()
  cluster
}

fn Cluster.count_rows(self, value: Value) -> Int {
  first_rows(40).count(row => @read(row) is :answered(_, some(entry)) and entry.value == value)
}

fn Machine.time_receiving_log_of(self, owner: NodeId, since: Duration) -> Duration {
  link = @device(:link_in)
  link.busy_between(:log(owner), since, 1h) + link.busy_between(:other, since, 1h)
}

test "every survivor rebuilds a share of a crashed server" {
  var cluster = loaded()
  cluster.write(first_rows(15), :sized(7))
  cluster.write(first_rows(5), :deleted)
  cluster.settle()
  cluster.crash(1)
  expect cluster.read(row_at(20)) == :unavailable

  cluster.settle()
  expect cluster.coordinator.recoveries[1].assignments.size == 4
  expect cluster.count_rows(:deleted) == 5
  expect cluster.count_rows(:sized(7)) == 10
  expect cluster.count_rows(:sized(100)) == 25
}

test "rows outlive one heir after another" {
  var cluster = loaded(copies: 1)
  for server in 1..=4 {
    cluster.crash(NodeId(server))
    cluster.settle()
    expect cluster.count_rows(:sized(100)) == 40
  }
}

test "a second crash at any point of a recovery loses nothing" {
  var cluster = loaded()
  cluster.crash(1)
  cluster.run_for(15ms * each(0..20))
  cluster.crash(2)
  cluster.settle()
  expect cluster.count_rows(:sized(100)) == 40
}

test "tables open if a good copy of each segment is left, and not otherwise" {
  var cluster = loaded()
  copies = each(1, 2)
  expect cluster.damage(SegmentId { owner: 1, number: each(0, 9, 10) }, each(Damage.all), copies)
    == copies
  cluster.crash(1)
  cluster.settle()
  expect cluster.count_rows(:sized(100)) == if copies == 1 { 40 } else { 0 }
}

test "a server that comes back after it was declared dead can't finish its writes" {
  var cluster = loaded()
  cluster.write(first_rows(40), :deleted)
  cluster.isolate(1, 150ms)
  cluster.settle()
  expect cluster.acknowledged.size == 40
  expect cluster.count_rows(:sized(100)) == 40
}

test "a short isolation only delays writes" {
  var cluster = loaded()
  cluster.write(first_rows(40), :deleted)
  cluster.isolate(1, 50ms)
  cluster.settle()
  expect cluster.coordinator.recoveries.is_empty()
  expect cluster.count_rows(:deleted) == 40
}

test "clients can't reach an isolated server, even before it's taken for dead" {
  var cluster = loaded()
  cluster.isolate(1, 50ms)
  cluster.run_for(49_999us)
  cluster.write([row_at(0)], :deleted)
  expect cluster.read(row_at(0)) == :unavailable
  expect cluster.results.get(:unavailable) == 1

  cluster.run_for(1us)
  expect cluster.read(row_at(0)) is :answered(_, some(_))
  cluster.settle()
  expect cluster.count_rows(:sized(100)) == 40
}

test "a crash ends the work that a server's devices had queued" {
  var cluster = loaded()
  cluster.crash(1)
  cluster.run_for(120ms)
  crashed_at = cluster.now
  cluster.crash(2)
  cluster.settle()

  disk = cluster.machine(2).device(:disk)
  expect disk.busy_between(:recovery(1), crashed_at - 1ms, crashed_at) == 1ms
  expect disk.busy_between(:recovery(1), crashed_at, cluster.now) == 0s
}

test "a server that crashes sends nothing more, though its link had segments queued" {
  var cluster = loaded()
  cluster.write([row_at(0)], :sized(1_000_000_000))
  cluster.run_for(500ms)
  cluster.crash(1)
  cluster.settle()
  expect cluster.count_rows(:sized(100)) == 40
  expect cluster.machines.all(machine => machine.time_receiving_log_of(1, 0s) < 1ms)
}

test "clients aren't sent to a server that was taken for dead, even once it's back" {
  var cluster = loaded()
  cluster.isolate(1, 120ms)
  cluster.run_for(120ms)
  expect cluster.coordinator.roster.owner(0) == 1
  expect cluster.read(row_at(0)) == :unavailable
}

test "settling waits for an isolation to end" {
  var cluster = loaded()
  cluster.isolate(1, 50ms)
  cluster.settle()
  expect cluster.read(row_at(0)) is :answered(_, some(_))
}

test "a crashed server takes nothing in, has no copy to damage, and can't crash again" {
  var cluster = loaded(copies: 4)
  crashed_at = cluster.now
  cluster.write([row_at(0)], :sized(1_000_000))
  cluster.run_for(500us)
  cluster.crash(2)
  expect cluster.damage(SegmentId { owner: 1, number: 0 }, :lost, 4) == 3
  cluster.settle()
  cluster.crash(2)
  expect cluster.machine(2).crashed_at == crashed_at + 500us
  expect cluster.machine(2).time_receiving_log_of(1, crashed_at) == 0s
}

type Few = Int where 1 <= it <= 4

// Good copies go first. Only then is a corrupt one lost, and a lost one is gone for good.
test "any run of damage leaves the copies that it says" (faults: List<(Damage, Few)>) {
  var cluster = loaded(copies: 4), good = 4, corrupt = 0
  for (damage, copies) in faults.first_items(4) {
    of_good = min(copies, good)
    of_corrupt = if damage == :lost { min(copies - of_good, corrupt) } else { 0 }
    expect cluster.damage(SegmentId { owner: 1, number: 3 }, damage, copies) == of_good + of_corrupt
    good -= of_good
    corrupt += if damage == :corrupt { of_good } else { -of_corrupt }
  }

  cluster.crash(1)
  cluster.settle()
  recovery = cluster.coordinator.recoveries[1]
  expect recovery.findings is some(found) and found.census.holders[3].size == good + corrupt
  expect recovery.is_open == (good > 0)
}
