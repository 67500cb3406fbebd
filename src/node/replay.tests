import ./helpers { entry, sent }
import ./plan { Share }

// Segment 0 is on servers 2 and 3, and segment 1 on servers 3 and 4.
fn two_segments() -> Job {
  sources: List<List<NodeId>> = [[2, 3], [3, 4]]
  Job { id: 5, dead: 1, share: Frozen.of(Share {}), sources: Frozen.of(sources) }
}

fn piece_of(segment: Size) -> Piece { Piece { job: 5, segment, entries: [entry(0, segment, 10)] } }

fn Replay.deliver(edit self, piece: Piece) {
  var out = Outbox {}
  @receive(piece, edit out)
  if out.effects is [:work(:replay(queued), _)] { @apply(queued) }
}

fn asked(edit out: Outbox) -> List<NodeId> { sent(edit out).map(each => each.to) }

test "a replay needs each segment, and neither a repeat nor another job's piece will do" {
  var out = Outbox {}
  var replay = Replay.start(two_segments(), Roster(4, []), edit out)
  expect asked(edit out) == [2, 3]
  replay.deliver(piece_of(1))
  replay.deliver(piece_of(1))
  replay.deliver(Piece { ..piece_of(0), job: 4 })
  expect not replay.is_over()

  replay.deliver(piece_of(0))
  expect replay.is_over()
  expect replay.finish() is :rebuilt(rows) and rows.winners.values() == [entry(0, 1, 10)]
}

test "a segment is missing once each of its holders has failed or died" {
  var roster = Roster(4, []), out = Outbox {}
  var replay = Replay.start(two_segments(), roster, edit out)
  _ = asked(edit out)
  for _ in 0..2 { replay.retry(0, holder => holder == 2, roster, edit out) }
  expect asked(edit out) == [3]

  roster.declare_dead(3)
  replay.retry_dead_holders(roster, edit out)
  expect asked(edit out) == [4]
  replay.deliver(piece_of(1))
  expect replay.is_over()
  expect replay.finish() is :lacking([0])
}
