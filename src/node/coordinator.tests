import ./census { Head, Inventory }
import ./helpers { sent }
import ./plan { Plan, Tablet }

// Returns the heir and the size of each offer that follows.
fn Coordinator.hear(edit self, from: NodeId, message: Message) -> List<(NodeId, Size)> {
  var out = Outbox {}
  @receive(from, message, 1s, edit out)
  offers(edit out)
}

fn offers(edit out: Outbox) -> List<(NodeId, Size)> {
  sent(edit out).filter_map(each => {
    if each.message is :offer(job) { (each.to, job.share.bytes()) } else { none }
  })
}

fn Coordinator.miss(edit self, silent: NodeId, now: Duration) -> List<(NodeId, Size)> {
  var out = Outbox {}
  for server in copy @roster.living {
    if server != silent { @receive(server, :heartbeat, now, edit out) }
  }

  @tick(now, edit out)
  offers(edit out)
}

// Server 1 has died, with tablets of 60 and 40 bytes in two segments. Server 2 has listed the head
// and the segments in `sealed`, and has 100 bytes free. Server 3 has yet to answer.
fn during_census(sealed: [Size] = [0]) -> Coordinator {
  var coordinator = Coordinator(Roster(3, [1, 1]), 100ms)
  _ = coordinator.miss(1, 1s)
  plan = Frozen.of(Plan([Tablet { id: 0, bytes: 60 }, Tablet { id: 1, bytes: 40 }], 2))
  inventory = Inventory { holder: 2, sealed, heads: [Head { number: 2, plan }] }
  for _ in 0..2 {
    expect coordinator.hear(2, :inventory(1, inventory, 100)).is_empty()
  }

  coordinator
}

fn last_inventory(sealed: [Size], free: Size) -> Message {
  :inventory(1, Inventory { holder: 3, sealed }, free)
}

test "tablets change owners only when every heir is ready" {
  var coordinator = during_census()
  expect coordinator.hear(3, last_inventory([1], 50)) == [(2, 60), (3, 40)]
  for _ in 0..2 { _ = coordinator.hear(2, :outcome(1, :ready(1s, 100), 40)) }
  expect coordinator.roster.tablets_of(1).size == 2
  _ = coordinator.hear(3, :outcome(2, :ready(1s, 100), 10))
  expect coordinator.roster.owner(0) == 2 and coordinator.roster.owner(1) == 3
}

test "nothing is offered if a segment is missing" {
  var coordinator = during_census()
  expect coordinator.hear(3, last_inventory([0], 50)).is_empty()
  expect coordinator.recoveries[1].unobtainable.keys() == [1]
}

test "nothing opens if one heir lacks a segment" {
  var coordinator = during_census()
  _ = coordinator.hear(3, last_inventory([1], 50))
  _ = coordinator.hear(3, :outcome(2, :lacking([0]), 50))
  _ = coordinator.hear(2, :outcome(1, :ready(1s, 100), 40))
  expect coordinator.roster.tablets_of(1).size == 2
}

test "a share whose heir declines or dies waits its turn at another" {
  var coordinator = during_census(sealed: [0, 1])
  _ = coordinator.hear(3, last_inventory([1], 50))
  if each(true, false) {
    expect coordinator.hear(3, :outcome(2, :declined, 39)).is_empty()
  } else {
    _ = coordinator.hear(3, :outcome(2, :ready(1s, 100), 10))
    expect coordinator.miss(3, 2s).is_empty()
  }

  expect coordinator.hear(2, :outcome(1, :ready(1s, 100), 40)) == [(2, 40)]
}

test "a share isn't offered again if its heir had the only copy of a segment" {
  var coordinator = during_census()
  _ = coordinator.hear(3, last_inventory([1], 50))
  _ = coordinator.miss(3, 2s)
  expect coordinator.recoveries[1].unobtainable.keys() == [1]
  expect coordinator.hear(2, :outcome(1, :ready(1s, 100), 40)).is_empty()
}

test "room that's promised to one share isn't promised to another" {
  var coordinator = during_census()
  _ = coordinator.hear(3, last_inventory([1], 50))
  _ = coordinator.hear(2, :inventory(1, Inventory { holder: 2 }, 99))
  _ = coordinator.hear(3, :outcome(2, :declined, 39))
  expect coordinator.recoveries[1].last_try.leftover.bytes() == 40

  // Overwritten versions are dropped after a replay, which makes room.
  expect coordinator.hear(2, :outcome(1, :ready(1s, 100), 70)) == [(2, 40)]
}

test "a report that was overtaken doesn't give a survivor its room back" {
  var coordinator = during_census()
  _ = coordinator.hear(3, last_inventory([1], 50))
  for free in [99, 100] {
    _ = coordinator.hear(2, :inventory(1, Inventory { holder: 2 }, free))
  }

  _ = coordinator.hear(3, :outcome(2, :declined, 39))
  expect coordinator.recoveries[1].last_try.leftover.bytes() == 40
}

// What server 4 holds of a dead server that owned one tablet of 40 bytes.
fn whole_log(dead: NodeId, free: Size) -> Message {
  plan = Frozen.of(Plan([Tablet { id: Int(dead) - 1, bytes: 40 }], 1))
  :inventory(dead, Inventory { holder: 4, sealed: [0], heads: [Head { number: 1, plan }] }, free)
}

// Servers 1 to 3 have died together. Server 4 has 100 bytes free, is replaying the tablet of
// server 1, and has that of server 2 waiting.
fn with_a_queued_share() -> Coordinator {
  var coordinator = Coordinator(Roster(4, [1, 2, 3]), 100ms), out = Outbox {}
  coordinator.receive(4, :heartbeat, 1s, edit out)
  coordinator.tick(1s, edit out)
  expect coordinator.hear(4, whole_log(1, 100)) == [(4, 40)]
  expect coordinator.hear(4, whole_log(2, 100)).is_empty()
  coordinator
}

test "a share that waits its turn keeps its room from another recovery" {
  var coordinator = with_a_queued_share()
  _ = coordinator.hear(4, whole_log(3, 100))
  expect coordinator.recoveries[3].last_try.leftover.bytes() == 40

  // The first share shrinks to 20 bytes, which leaves just enough for the other two, or to 21.
  (free, placed) = each((80, 1), (79, 0))
  expect coordinator.hear(4, :outcome(1, :ready(1s, 100), free)) == [(4, 40)]
  expect coordinator.recoveries[3].assignments.size == placed
}

test "a server that's taken for dead is told so, and its job is given up" {
  var coordinator = during_census(), out = Outbox {}
  _ = coordinator.hear(3, last_inventory([1], 50))
  expect coordinator.inheriting_from(3) == 1
  coordinator.receive(2, :heartbeat, 2s, edit out)
  coordinator.tick(2s, edit out)
  expect sent(edit out)
    .any(each => each.to == 3 and each.message is :roster(new) and new.dead.has(3))
  expect coordinator.inheriting_from(3) is none
}

test "a recovery waits for others while they have its heir, or the room that it needs" {
  var coordinator = with_a_queued_share(), out = Outbox {}
  _ = coordinator.hear(4, whole_log(3, 100))
  for job in 1..=3 {
    coordinator.receive(4, :outcome(JobId(job), :ready(1s, 100), 90), 1s + 2s * job, edit out)
  }

  expect coordinator.waits_for_others(1).is_empty()
  expect coordinator.waits_for_others(2) == [Span { start: 1s, end: 3s }]
  expect coordinator.waits_for_others(3) == [Span { start: 1s, end: 5s }]
}
