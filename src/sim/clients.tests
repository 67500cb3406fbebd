test "clients can't reach an isolated server, even before it's taken for dead" {
  var cluster = loaded()
  cluster.isolate(1, 50ms)
  cluster.run_for(49_999us)
  cluster.write([row_at(0)], :deleted)
  expect cluster.read(row_at(0)) == :unavailable
  expect cluster.results.get(:unavailable) == 1

  cluster.run_for(1us)
  expect cluster.read(row_at(0)) is :answered(_, some(_))
  cluster.settle()
  expect cluster.count_rows(:sized(100)) == 40
}

test "clients aren't sent to a server that was taken for dead, even once it's back" {
  var cluster = loaded()
  cluster.isolate(1, 120ms)
  cluster.run_for(120ms)
  expect cluster.coordinator.roster.owner(0) == 1
  expect cluster.read(row_at(0)) == :unavailable
}
