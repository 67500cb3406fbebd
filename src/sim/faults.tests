fn Machine.time_receiving_log_of(self, owner: NodeId, since: Duration) -> Duration {
  link = @device(:link_in)
  link.busy_between(:log(owner), since, 1h) + link.busy_between(:other, since, 1h)
}

test "a crash ends the work that a server's devices had queued" {
  var cluster = loaded()
  cluster.crash(1)
  cluster.run_for(120ms)
  crashed_at = cluster.now
  cluster.crash(2)
  cluster.settle()

  disk = cluster.machine(2).device(:disk)
  expect disk.busy_between(:recovery(1), crashed_at - 1ms, crashed_at) == 1ms
  expect disk.busy_between(:recovery(1), crashed_at, cluster.now) == 0s
}

test "a server that crashes sends nothing more, though its link had segments queued" {
  var cluster = loaded()
  cluster.write([row_at(0)], :sized(1_000_000_000))
  cluster.run_for(500ms)
  cluster.crash(1)
  cluster.settle()
  expect cluster.count_rows(:sized(100)) == 40
  expect cluster.machines.all(machine => machine.time_receiving_log_of(1, 0s) < 1ms)
}

test "a crashed server takes nothing in, has no copy to damage, and can't crash again" {
  var cluster = loaded(copies: 4)
  crashed_at = cluster.now
  cluster.write([row_at(0)], :sized(1_000_000))
  cluster.run_for(500us)
  cluster.crash(2)
  expect cluster.damage(SegmentId { owner: 1, number: 0 }, :lost, 4) == 3
  cluster.settle()
  cluster.crash(2)
  expect cluster.machine(2).crashed_at == crashed_at + 500us
  expect cluster.machine(2).time_receiving_log_of(1, crashed_at) == 0s
}

type Few = Int where 1 <= it <= 4

// Good copies go first. Only then is a corrupt one lost, and a lost one is gone for good.
test "any run of damage leaves the copies that it says" (faults: List<(Damage, Few)>) {
  var cluster = loaded(copies: 4), good = 4, corrupt = 0
  for (damage, copies) in faults.first_items(4) {
    of_good = min(copies, good)
    of_corrupt = if damage == :lost { min(copies - of_good, corrupt) } else { 0 }
    expect cluster.damage(SegmentId { owner: 1, number: 3 }, damage, copies) == of_good + of_corrupt
    good -= of_good
    corrupt += if damage == :corrupt { of_good } else { -of_corrupt }
  }

  cluster.crash(1)
  cluster.settle()
  recovery = cluster.coordinator.recoveries[1]
  expect recovery.findings is some(found) and found.census.holders[3].size == good + corrupt
  expect recovery.is_open == (good > 0)
}
