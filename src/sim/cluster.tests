fn row_at(key: Size) -> RowId { RowId { tablet: key % 8, key } }

fn first_rows(count: Size) -> List<RowId> { List.filled_by(count, key => row_at(key)) }

// Server 1 of 5 has 40 rows of 100 bytes, in 10 segments.
fn loaded(copies: Size = 2) -> Cluster {
  var cluster = Cluster(Config {
    hardware: List.filled(5, Hardware { disk: 10_000 }),
    owners: List.filled(8, NodeId(1)),
    policy: Policy { copies, segment_bytes: 400 },
  })

  cluster.write(first_rows(40), :sized(100))
  cluster.settle()
  cluster
}

fn Cluster.count_rows(self, value: Value) -> Int {
  first_rows(40).count(row => @read(row) is :answered(_, some(entry)) and entry.value == value)
}

test "every survivor rebuilds a share of a crashed server" {
  var cluster = loaded()
  cluster.write(first_rows(15), :sized(7))
  cluster.write(first_rows(5), :deleted)
  cluster.settle()
  cluster.crash(1)
  expect cluster.read(row_at(20)) == :unavailable

  cluster.settle()
  expect cluster.coordinator.recoveries[1].assignments.size == 4
  expect cluster.count_rows(:deleted) == 5
  expect cluster.count_rows(:sized(7)) == 10
  expect cluster.count_rows(:sized(100)) == 25
}

test "rows outlive one heir after another" {
  var cluster = loaded(copies: 1)
  for server in 1..=4 {
    cluster.crash(NodeId(server))
    cluster.settle()
    expect cluster.count_rows(:sized(100)) == 40
  }
}

test "a second crash at any point of a recovery loses nothing" {
  var cluster = loaded()
  cluster.crash(1)
  cluster.run_for(15ms * each(0..20))
  cluster.crash(2)
  cluster.settle()
  expect cluster.count_rows(:sized(100)) == 40
}

test "tables open if a good copy of each segment is left, and not otherwise" {
  var cluster = loaded()
  copies = each(1, 2)
  expect cluster.damage(SegmentId { owner: 1, number: each(0, 9, 10) }, each(Damage.all), copies)
    == copies
  cluster.crash(1)
  cluster.settle()
  expect cluster.count_rows(:sized(100)) == if copies == 1 { 40 } else { 0 }
}

test "a server that comes back after it was declared dead can't finish its writes" {
  var cluster = loaded()
  cluster.write(first_rows(40), :deleted)
  cluster.isolate(1, 150ms)
  cluster.settle()
  expect cluster.acknowledged.size == 40
  expect cluster.count_rows(:sized(100)) == 40
}

test "a short isolation only delays writes" {
  var cluster = loaded()
  cluster.write(first_rows(40), :deleted)
  cluster.isolate(1, 50ms)
  cluster.settle()
  expect cluster.coordinator.recoveries.is_empty()
  expect cluster.count_rows(:deleted) == 40
}

test "settling waits for an isolation to end" {
  var cluster = loaded()
  cluster.isolate(1, 50ms)
  cluster.settle()
  expect cluster.read(row_at(0)) is :answered(_, some(_))
}
