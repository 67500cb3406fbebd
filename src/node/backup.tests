import ./helpers { Sent, entry, sent }
import ./plan { Plan, Share, Tablet }

const segment = SegmentId { owner: 1, number: 0 }

fn head() -> Replica { :head(Frozen.of(Plan { shares: [] })) }

fn backup_with_segment() -> Backup {
  var backup = Backup(), out = Outbox {}
  entries: List<Entry> = [entry(0, 1, 10), entry(1, 2, 20), entry(0, 3, 30)]
  backup.store(segment, head(), edit out)
  backup.store(segment, :sealed(Frozen.of(entries)), edit out)
  backup
}

fn fetch_of(tablet: TabletId) -> Fetch {
  Fetch { job: 1, segment, share: Frozen.of(Share { tablets: [Tablet { id: tablet, bytes: 40 }] }) }
}

fn piece_for(heir: NodeId, entries: [Entry]) -> Sent {
  Sent { to: heir, message: :piece(Piece { job: 1, segment: 0, entries }) }
}

test "a segment is loaded once, and each heir gets only its own entries" {
  var backup = backup_with_segment(), out = Outbox {}
  backup.fetch(3, fetch_of(0), edit out)
  backup.fetch(4, fetch_of(1), edit out)
  backup.finish_loading(segment, edit out)
  expect out.effects == [:work(:load(segment), 60), :work(:sort(segment), 60)]

  backup.finish_sorting(segment, edit out)
  backup.fetch(5, fetch_of(2), edit out)
  expect sent(edit out) == [
    piece_for(3, [entry(0, 1, 10), entry(0, 3, 30)]),
    piece_for(4, [entry(1, 2, 20)]),
    piece_for(5, []),
  ]
}

test "a corrupt copy is listed, and fails when it's loaded" {
  var backup = backup_with_segment(), out = Outbox {}
  expect backup.damage(segment, :corrupt)
  expect backup.inventory(2, 1).sealed == [0]
  backup.fetch(3, fetch_of(0), edit out)
  backup.finish_loading(segment, edit out)
  expect sent(edit out) == [Sent { to: 3, message: :unreadable(1, 0) }]
}

test "a repeated head doesn't replace its sealed segment, even one that was lost" {
  var backup = backup_with_segment(), out = Outbox {}
  is_lost = each(true, false)
  if is_lost { _ = backup.damage(segment, :lost) }
  backup.store(segment, head(), edit out)
  expect backup.inventory(2, 1) == Inventory { holder: 2, sealed: if is_lost { [] } else { [0] } }
}

test "logs are listed and discarded one owner at a time" {
  var backup = backup_with_segment(), out = Outbox {}
  backup.store(SegmentId { owner: 7, number: 4 }, head(), edit out)
  expect backup.inventory(2, 1).heads.is_empty()
  backup.discard(owner => owner == 1)
  expect backup.inventory(2, 1).sealed.is_empty()
  expect backup.inventory(2, 7).heads.map(found => found.number) == [4]
}

test "a copy that's lost after it was listed can't be loaded, or damaged again" {
  var backup = backup_with_segment(), out = Outbox {}
  backup.fetch(3, fetch_of(0), edit out)
  expect backup.damage(segment, :lost)
  expect not backup.damage(segment, :corrupt)
  backup.finish_loading(segment, edit out)
  expect sent(edit out) == [Sent { to: 3, message: :unreadable(1, 0) }]
}

test "a segment that's discarded while it's being read is forgotten" {
  var backup = backup_with_segment(), out = Outbox {}
  backup.fetch(3, fetch_of(0), edit out)
  backup.discard(_ => true)
  backup.finish_loading(segment, edit out)
  backup.finish_sorting(segment, edit out)
  expect out.effects == [:work(:load(segment), 60)]
}
