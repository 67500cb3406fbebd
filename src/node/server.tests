import ./helpers { entry, sent }
import ./plan { Plan, Share, Tablet }
import ./protocol { Fetch, Piece }

// Server 1 owns tablet 0, and server 2 owns tablet 1.
fn server_two() -> Server {
  Server(2, 100, Policy {}, Frozen.of(Roster(2, [1, 2])), random.new(1))
}

fn Server.hear(edit self, from: NodeId, message: Message) -> List<Message> {
  var out = Outbox {}
  @handle(:message(from, message), 0s, edit out)
  if copy out.effects is [:work(task, _)] { @handle(:done(task), 5ms, edit out) }
  sent(edit out).map(each => each.message)
}

fn Server.hear_roster(edit self, change: fn(edit Roster)) -> List<Message> {
  var roster = @roster.value
  change(edit roster)
  @hear(coordinator_id, :roster(Frozen.of(roster)))
}

fn offer(id: JobId, bytes: Size, holder: NodeId = 2) -> Message {
  sources: List<List<NodeId>> = [[holder]]
  share = Frozen.of(Share { tablets: [Tablet { id: 0, bytes }] })
  :offer(Job { id, dead: 1, share, sources: Frozen.of(sources) })
}

test "a peer lists a dead server's segments, and confirms no more of them" {
  var server = server_two()
  store = Message.store(0, :head(Frozen.of(Plan { shares: [] })))
  expect server.hear(1, store).has(:stored(0, false))
  expect server.hear_roster(roster => roster.declare_dead(1)) is [:inventory(dead, inventory, 100)]
    and dead == 1
    and inventory.heads.size == 1
  expect server.hear(1, store).is_empty()
}

test "a server that was taken for dead stops" {
  var server = server_two()
  expect server.hear_roster(roster => roster.declare_dead(2)).is_empty()
  expect server.write(RowId { tablet: 1, key: 0 }, :sized(1)) == :unavailable
  expect server.hear(1, :store(0, :head(Frozen.of(Plan { shares: [] })))).is_empty()
}

test "an heir declines a share that's one byte too large, and keeps the room for one that fits" {
  var server = server_two()
  _ = server.hear_roster(roster => roster.declare_dead(1))
  expect server.write(RowId { tablet: 1, key: 0 }, :sized(40)) == :accepted
  expect server.hear(coordinator_id, offer(1, 61)) == [:outcome(1, :declined, 60)]
  expect server.hear(coordinator_id, offer(2, 60)) is [:fetch(_)]
  expect server.hear(coordinator_id, offer(2, 60)).is_empty()
  expect server.write(RowId { tablet: 1, key: 1 }, :sized(1)) == :out_of_memory
}

test "an inherited row takes writes only after the hand-over, and with higher versions" {
  var server = server_two()
  inherited = entry(0, 70, 10)
  _ = server.hear_roster(roster => roster.declare_dead(1))
  _ = server.hear(coordinator_id, offer(1, 30))
  piece = Piece { job: 1, segment: 0, entries: [inherited, entry(0, 69, 20)] }
  expect server.hear(2, :piece(piece)) == [:outcome(1, :ready(5ms, 100), 90)]
  expect server.write(inherited.row, :deleted) == :unavailable

  _ = server.hear_roster(roster => roster.hand_over(0, 2))
  expect server.write(inherited.row, :deleted) == :accepted
  var out = Outbox {}
  server.advance(0s, edit out)
  expect out.effects == [:acknowledge([Entry { row: inherited.row, version: 71, value: :deleted }])]
}

test "an heir stops waiting for a holder that has died" {
  var server = Server(3, 100, Policy {}, Frozen.of(Roster(3, [1])), random.new(1))
  _ = server.hear_roster(roster => roster.declare_dead(1))
  _ = server.hear(coordinator_id, offer(1, 30))
  expect server.hear_roster(roster => roster.declare_dead(2)) == [:outcome(1, :lacking([0]), 100)]
  expect server.memory.free() == 100
}

test "a deletion takes 32 bytes, whether it's written or inherited" {
  var server = server_two()
  _ = server.hear_roster(roster => roster.declare_dead(1))
  expect server.write(RowId { tablet: 1, key: 0 }, :deleted) == :accepted
  _ = server.hear(coordinator_id, offer(1, 32))
  piece = Piece { job: 1, segment: 0, entries: [Entry { ..entry(0, 1, 0), value: :deleted }] }
  expect server.hear(2, :piece(piece)) == [:outcome(1, :ready(5ms, 68), 36)]
}

// The coordinator takes the share off itself, and never believes a higher figure later.
test "the free bytes that an heir reports during a replay include its reservation" {
  var server = Server(2, 100, Policy {}, Frozen.of(Roster(3, [1, 3])), random.new(1))
  _ = server.hear_roster(roster => roster.declare_dead(1))
  _ = server.hear(coordinator_id, offer(1, 30))
  expect server.hear_roster(roster => roster.declare_dead(3)) is [:inventory(_, _, 100)]
}

test "an heir gives a segment up only for the holder that it asked, in its present job" {
  var server = Server(5, 100, Policy {}, Frozen.of(Roster(5, [1])), random.new(1))
  _ = server.hear_roster(roster => roster.declare_dead(1))
  _ = server.hear(coordinator_id, offer(5, 30, holder: 3))
  expect server.hear(each(2, 4), :unreadable(5, 0)).is_empty()
  expect server.hear(3, :unreadable(each(4, 6), 0)).is_empty()
  expect server.hear(3, :unreadable(5, 0)) == [:outcome(5, :lacking([0]), 100)]
}

test "a peer keeps a dead server's segments until its tablets are handed over" {
  var server = server_two()
  segment = SegmentId { owner: 1, number: 0 }
  _ = server.hear(1, :store(0, :sealed(Frozen.of(List<Entry>()))))
  _ = server.hear_roster(roster => roster.declare_dead(1))
  expect server.backup.inventory(2, 1).sealed == [0]

  _ = server.hear_roster(roster => roster.hand_over(0, 2))
  fetch = Fetch { job: 1, segment, share: Frozen.of(Share {}) }
  expect server.hear(2, :fetch(fetch)) == [:unreadable(1, 0)]
}
