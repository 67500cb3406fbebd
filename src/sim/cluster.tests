import /src/node/helpers { entry }
import /src/node/plan { Share }
import /src/node/protocol { Fetch, Piece }

fn row_at(key: Size) -> RowId { RowId { tablet: key % 8, key } }

fn first_rows(count: Size) -> List<RowId> { List.filled_by(count, key => row_at(key)) }

// Server 1 of 5 has 40 rows of 100 bytes, in 10 segments.
fn loaded(copies: Size = 2) -> Cluster {
  var cluster = Cluster(Config {
    hardware: List.filled(5, Hardware { disk: 10_000 }),
    owners: List.filled(8, NodeId(1)),
    policy: Policy { copies, segment_bytes: 400 },
  })

  cluster.write(first_rows(40), :sized(100))
  cluster.settle()
  cluster
}

fn Cluster.count_rows(self, value: Value) -> Int {
  first_rows(40).count(row => @read(row) is :answered(_, some(entry)) and entry.value == value)
}

fn Machine.time_receiving_log_of(self, owner: NodeId, since: Duration) -> Duration {
  link = @device(:link_in)
  link.busy_between(:log(owner), since, 1h) + link.busy_between(:other, since, 1h)
}

test "every survivor rebuilds a share of a crashed server" {
  var cluster = loaded()
  cluster.write(first_rows(15), :sized(7))
  cluster.write(first_rows(5), :deleted)
  cluster.settle()
  cluster.crash(1)
  expect cluster.read(row_at(20)) == :unavailable

  cluster.settle()
  expect cluster.coordinator.recoveries[1].assignments.size == 4
  expect cluster.count_rows(:deleted) == 5
  expect cluster.count_rows(:sized(7)) == 10
  expect cluster.count_rows(:sized(100)) == 25
}

test "rows outlive one heir after another" {
  var cluster = loaded(copies: 1)
  for server in 1..=4 {
    cluster.crash(NodeId(server))
    cluster.settle()
    expect cluster.count_rows(:sized(100)) == 40
  }
}

test "a second crash at any point of a recovery loses nothing" {
  var cluster = loaded()
  cluster.crash(1)
  cluster.run_for(15ms * each(0..20))
  cluster.crash(2)
  cluster.settle()
  expect cluster.count_rows(:sized(100)) == 40
}

test "tables open if a good copy of each segment is left, and not otherwise" {
  var cluster = loaded()
  copies = each(1, 2)
  expect cluster.damage(SegmentId { owner: 1, number: each(0, 9, 10) }, each(Damage.all), copies)
    == copies
  cluster.crash(1)
  cluster.settle()
  expect cluster.count_rows(:sized(100)) == if copies == 1 { 40 } else { 0 }
}

test "a server that comes back after it was declared dead can't finish its writes" {
  var cluster = loaded()
  cluster.write(first_rows(40), :deleted)
  cluster.isolate(1, 150ms)
  cluster.settle()
  expect cluster.acknowledged.size == 40
  expect cluster.count_rows(:sized(100)) == 40
}

test "a short isolation only delays writes" {
  var cluster = loaded()
  cluster.write(first_rows(40), :deleted)
  cluster.isolate(1, 50ms)
  cluster.settle()
  expect cluster.coordinator.recoveries.is_empty()
  expect cluster.count_rows(:deleted) == 40
}

test "clients can't reach an isolated server, even before it's taken for dead" {
  var cluster = loaded()
  cluster.isolate(1, 50ms)
  cluster.run_for(49_999us)
  cluster.write([row_at(0)], :deleted)
  expect cluster.read(row_at(0)) == :unavailable
  expect cluster.results.get(:unavailable) == 1

  cluster.run_for(1us)
  expect cluster.read(row_at(0)) is :answered(_, some(_))
  cluster.settle()
  expect cluster.count_rows(:sized(100)) == 40
}

test "a crash ends the work that a server's devices had queued" {
  var cluster = loaded()
  cluster.crash(1)
  cluster.run_for(120ms)
  crashed_at = cluster.now
  cluster.crash(2)
  cluster.settle()

  disk = cluster.machine(2).device(:disk)
  expect disk.busy_between(:recovery(1), crashed_at - 1ms, crashed_at) == 1ms
  expect disk.busy_between(:recovery(1), crashed_at, cluster.now) == 0s
}

test "a server that crashes sends nothing more, though its link had segments queued" {
  var cluster = loaded()
  cluster.write([row_at(0)], :sized(1_000_000_000))
  cluster.run_for(500ms)
  cluster.crash(1)
  cluster.settle()
  expect cluster.count_rows(:sized(100)) == 40
  expect cluster.machines.all(machine => machine.time_receiving_log_of(1, 0s) < 1ms)
}

test "clients aren't sent to a server that was taken for dead, even once it's back" {
  var cluster = loaded()
  cluster.isolate(1, 120ms)
  cluster.run_for(120ms)
  expect cluster.coordinator.roster.owner(0) == 1
  expect cluster.read(row_at(0)) == :unavailable
}

test "settling waits for an isolation to end" {
  var cluster = loaded()
  cluster.isolate(1, 50ms)
  cluster.settle()
  expect cluster.read(row_at(0)) is :answered(_, some(_))
}

test "a crashed server takes nothing in, has no copy to damage, and can't crash again" {
  var cluster = loaded(copies: 4)
  crashed_at = cluster.now
  cluster.write([row_at(0)], :sized(1_000_000))
  cluster.run_for(500us)
  cluster.crash(2)
  expect cluster.damage(SegmentId { owner: 1, number: 0 }, :lost, 4) == 3
  cluster.settle()
  cluster.crash(2)
  expect cluster.machine(2).crashed_at == crashed_at + 500us
  expect cluster.machine(2).time_receiving_log_of(1, crashed_at) == 0s
}

type Few = Int where 1 <= it <= 4

// Good copies go first. Only then is a corrupt one lost, and a lost one is gone for good.
test "any run of damage leaves the copies that it says" (faults: List<(Damage, Few)>) {
  var cluster = loaded(copies: 4), good = 4, corrupt = 0
  for (damage, copies) in faults.first_items(4) {
    of_good = min(copies, good)
    of_corrupt = if damage == :lost { min(copies - of_good, corrupt) } else { 0 }
    expect cluster.damage(SegmentId { owner: 1, number: 3 }, damage, copies) == of_good + of_corrupt
    good -= of_good
    corrupt += if damage == :corrupt { of_good } else { -of_corrupt }
  }

  cluster.crash(1)
  cluster.settle()
  recovery = cluster.coordinator.recoveries[1]
  expect recovery.findings is some(found) and found.census.holders[3].size == good + corrupt
  expect recovery.is_open == (good > 0)
}

test "whatever a server sends to itself arrives at once, just once and over no link" (seed: u32) {
  var cluster = loaded()
  conditions = Conditions { latency: 5ms, jitter: 5ms, loss: each(0, 99), duplicates: 50 }
  cluster.network = Network(conditions, random.new(seed))
  if each(true, false) { cluster.network.isolate(2, Span { start: 0s, end: 1h }) }

  segment = SegmentId { owner: 1, number: 0 }
  messages: List<Message> = [
    :fetch(Fetch { job: 1, segment, share: Frozen.of(Share {}) }),
    :piece(Piece { job: 1, segment: 0, entries: [entry(0, 1, 1000)] }),
    :unreadable(1, 0),
  ]

  cluster.send(Packet(2, 2, messages[each(0..3)]))
  due = cluster.agenda.unordered().filter(next => {
    not (next.happening is :delivery(packet) and packet.message is :heartbeat)
  })

  expect due is [next] and next.at == cluster.now and next.happening is :delivery(_)
  for link in [Part.link_out, :link_in] {
    expect cluster.machine(2).device(link).busy_between(:other, cluster.now, 1h) == 0s
  }
}

// Servers 1 and 2 share a rack, and each has just begun to send 1,000 bytes to server 3 in another.
// Those take 10 ms on a link, 1 s on the uplink out and 100 ms on the uplink in.
fn sending_across() -> Cluster {
  var cluster = Cluster(Config {
    hardware: List.filled(3, Hardware { link: 100_000 }),
    owners: [1, 2],
    racks: [
      Rack { name: "a", servers: [1, 2], uplink: 1000 },
      Rack { name: "b", servers: [3], uplink: 10_000 },
    ],
    policy: Policy { copies: 1 },
    conditions: Conditions { latency: 0s, jitter: 0s },
  })

  cluster.write(first_rows(2), :sized(1000))
  cluster
}

fn Cluster.time_to_acknowledge(edit self) -> Duration {
  (start, before) = (@now, @acknowledged.size)
  while @acknowledged.size == before { @run_for(1ms) }
  @now - start
}

fn Cluster.time_carrying_log_of(
  self,
  owner: NodeId,
  rack: RackId,
  direction: Direction,
) -> Duration {
  uplink = @uplinks[(rack, direction)]
  uplink.busy_between(:log(owner), 0s, 1h) + uplink.busy_between(:other, 0s, 1h)
}

test "bytes between racks pass both links and both uplinks in turn" {
  var cluster = sending_across()
  expect cluster.time_to_acknowledge() == 1120ms
  expect cluster.time_to_acknowledge() == 1s
}

test "what a crash catches on the sender's link never takes up the uplink" {
  var cluster = sending_across()
  cluster.run_for(5ms)
  cluster.crash(1)
  expect cluster.time_to_acknowledge() == 1115ms
}

test "what a crash catches on the uplink out keeps its turn, and goes no further" {
  var cluster = sending_across()
  cluster.run_for(500ms)
  cluster.crash(1)
  expect cluster.time_to_acknowledge() == 1620ms
  expect cluster.time_carrying_log_of(1, 1, :inward) == 0s
}

// Server 1's message is first in the uplink, and server 2's is second.
test "settling waits for a dead server's turn in its uplink only if a living one comes after it" {
  (dead, settled_after) = each((1, 2120ms), (2, 1120ms))
  var cluster = sending_across()
  start = cluster.now
  cluster.run_for(500ms)
  if each(true, false) { cluster.crash(NodeId(dead)) } else { cluster.isolate(NodeId(dead), 150ms) }
  cluster.settle()
  expect cluster.acknowledged.size == 1 and cluster.now - start == settled_after
}

test "an uplink takes nothing in for a server that has crashed" {
  var cluster = sending_across()
  cluster.run_for(500ms)
  cluster.crash(3)
  cluster.settle()
  expect cluster.time_carrying_log_of(1, 1, :inward) == 0s
}

test "an uplink still takes a message for a crashed server in another rack" {
  var cluster = sending_across()
  cluster.run_for(5ms)
  cluster.crash(3)
  cluster.settle()
  expect cluster.time_carrying_log_of(1, 0, :outward) == 1s
}

test "an uplink still takes a message from a crashed server in another rack" {
  var cluster = sending_across()
  cluster.run_for(1s)
  cluster.network = Network(Conditions { latency: 20ms, jitter: 0s }, random.new(1))
  cluster.run_for(15ms)
  cluster.crash(1)
  cluster.settle()
  expect cluster.time_carrying_log_of(1, 1, :inward) == 100ms
}

test "a message that an isolation stops has to pass the uplink again" {
  var cluster = sending_across()
  cluster.run_for(1s)
  cluster.isolate_rack(each(0, 1), 50ms)
  expect cluster.time_to_acknowledge() == 1120ms
  expect cluster.time_to_acknowledge() == 1s
  expect cluster.acknowledged.map(each => each.row.key) == [1, 0]
}
