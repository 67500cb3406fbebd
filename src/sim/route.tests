import /src/node/helpers { entry }
import /src/node/plan { Share }
import /src/node/protocol { Fetch, Piece }

test "whatever a server sends to itself arrives at once, just once and over no link" (seed: u32) {
  var cluster = loaded()
  conditions = Conditions { latency: 5ms, jitter: 5ms, loss: each(0, 99), duplicates: 50 }
  cluster.network = Network(conditions, random.new(seed))
  if each(true, false) { cluster.network.isolate(2, Span { start: 0s, end: 1h }) }

  segment = SegmentId { owner: 1, number: 0 }
  messages: List<Message> = [
    :fetch(Fetch { job: 1, segment, share: Frozen.of(Share {}) }),
    :piece(Piece { job: 1, segment: 0, entries: [entry(0, 1, 1000)] }),
    :unreadable(1, 0),
  ]

  cluster.send(Packet(2, 2, messages[each(0..3)]))
  due = cluster.agenda.unordered().filter(next => {
    not (next.happening is :delivery(packet) and packet.message is :heartbeat)
  })

  expect due is [next] and next.at == cluster.now and next.happening is :delivery(_)
  for link in [Part.link_out, :link_in] {
    expect cluster.machine(2).device(link).busy_between(:other, cluster.now, 1h) == 0s
  }
}

// Servers 1 and 2 share a rack, and each has just begun to send 1,000 bytes to server 3 in another.
// Those take 10 ms on a link, 1 s on the uplink out and 100 ms on the uplink in.
fn sending_across() -> Cluster {
  var cluster = Cluster(Config {
    hardware: List.filled(3, Hardware { link: 100_000 }),
    owners: [1, 2],
    racks: [
      Rack { name: "a", servers: [1, 2], uplink: 1000 },
      Rack { name: "b", servers: [3], uplink: 10_000 },
    ],
    policy: Policy { copies: 1 },
    conditions: Conditions { latency: 0s, jitter: 0s },
  })

  cluster.write(first_rows(2), :sized(1000))
  cluster
}

fn Cluster.time_to_acknowledge(edit self) -> Duration {
  (start, before) = (@now, @acknowledged.size)
  while @acknowledged.size == before { @run_for(1ms) }
  @now - start
}

fn Cluster.time_carrying_log_of(
  self,
  owner: NodeId,
  rack: RackId,
  direction: Direction,
) -> Duration {
  uplink = @uplinks[(rack, direction)]
  uplink.busy_between(:log(owner), 0s, 1h) + uplink.busy_between(:other, 0s, 1h)
}

test "bytes between racks pass both links and both uplinks in turn" {
  var cluster = sending_across()
  expect cluster.time_to_acknowledge() == 1120ms
  expect cluster.time_to_acknowledge() == 1s
}

test "what a crash catches on the sender's link never takes up the uplink" {
  var cluster = sending_across()
  cluster.run_for(5ms)
  cluster.crash(1)
  expect cluster.time_to_acknowledge() == 1115ms
}

test "what a crash catches on the uplink out keeps its turn, and goes no further" {
  var cluster = sending_across()
  cluster.run_for(500ms)
  cluster.crash(1)
  expect cluster.time_to_acknowledge() == 1620ms
  expect cluster.time_carrying_log_of(1, 1, :inward) == 0s
}

// Server 1's message is first in the uplink, and server 2's is second.
test "settling waits for a dead server's turn in its uplink only if a living one comes after it" {
  (dead, settled_after) = each((1, 2120ms), (2, 1120ms))
  var cluster = sending_across()
  start = cluster.now
  cluster.run_for(500ms)
  if each(true, false) { cluster.crash(NodeId(dead)) } else { cluster.isolate(NodeId(dead), 150ms) }
  cluster.settle()
  expect cluster.acknowledged.size == 1 and cluster.now - start == settled_after
}

test "an uplink takes nothing in for a server that has crashed" {
  var cluster = sending_across()
  cluster.run_for(500ms)
  cluster.crash(3)
  cluster.settle()
  expect cluster.time_carrying_log_of(1, 1, :inward) == 0s
}

test "an uplink still takes a message for a crashed server in another rack" {
  var cluster = sending_across()
  cluster.run_for(5ms)
  cluster.crash(3)
  cluster.settle()
  expect cluster.time_carrying_log_of(1, 0, :outward) == 1s
}

test "an uplink still takes a message from a crashed server in another rack" {
  var cluster = sending_across()
  cluster.run_for(1s)
  cluster.network = Network(Conditions { latency: 20ms, jitter: 0s }, random.new(1))
  cluster.run_for(15ms)
  cluster.crash(1)
  cluster.settle()
  expect cluster.time_carrying_log_of(1, 1, :inward) == 100ms
}

test "a message that an isolation stops has to pass the uplink again" {
  var cluster = sending_across()
  cluster.run_for(1s)
  cluster.isolate_rack(each(0, 1), 50ms)
  expect cluster.time_to_acknowledge() == 1120ms
  expect cluster.time_to_acknowledge() == 1s
  expect cluster.acknowledged.map(each => each.row.key) == [1, 0]
}
