// What a server does for its peers: it holds their segments, and after a crash it loads each from
// disk once, sorts its entries by tablet, and sends every heir just the entries of its share.
import ./census { Head, Inventory }
import ./protocol { Fetch, Outbox, Piece, Replica, SegmentId }
import ./roster { NodeId }
import ./rows { Entry, TabletId, total_bytes }

// A lost copy is left out of the inventory. A corrupt one is noticed only when it's loaded.
pub type Damage = lost | corrupt

data Request { heir: NodeId, fetch: Fetch }

type Loading =
  | not_started
  | started(waiting: List<Request>)
  | sorted(Map<TabletId, List<Entry>>)
  | failed

type Held { replica: Replica, damage: Damage? = none, loading: Loading = :not_started }
  claim if @loading is :sorted(by_tablet) {
    @replica is :sealed(entries) and is_sorted_from(by_tablet, entries.value)
  }

spec fn is_sorted_from(by_tablet: Map<TabletId, List<Entry>>, entries: [Entry]) -> Bool {
  (every entry in entries {
    by_tablet.get(entry.row.tablet) is some(found) and found.has(entry)
  })
    and every id, found in by_tablet {
      every entry in found { entry.row.tablet == id and entries.has(entry) }
    }
}

// The piece has all of the segment's entries that belong to the share, and no others.
spec fn answers(piece: Piece, fetch: Fetch, entries: [Entry]) -> Bool {
  piece.job == fetch.job
    and piece.segment == fetch.segment.number
    and (every entry in entries {
      if is_wanted(fetch, entry) { piece.entries.has(entry) }
    })
    and every entry in piece.entries { is_wanted(fetch, entry) and entries.has(entry) }
}

spec fn is_wanted(fetch: Fetch, entry: Entry) -> Bool {
  any tablet in fetch.share.tablets { tablet.id == entry.row.tablet }
}

pub type Backup { held: Map<SegmentId, Held> = Map() }

pub fn Backup.new() -> Backup { Backup {} }

// Only a sealed segment replaces anything, and only a head. Even the record of a lost copy stays,
// since a repeated message could otherwise bring an old head back and make the log look shorter.
pub fn Backup.store(edit self, segment: SegmentId, replica: Replica, edit out: Outbox) {
  // What's confirmed as sealed is held as sealed, and nothing that was sealed is ever replaced.
  claim if replica is :sealed(_) {
    @held.get(segment) is some(held) and held.replica is :sealed(_)
  }

  claim every id, before in old @held {
    if before.replica is :sealed(_) { @held.get(id) is some(held) and identical(held, before) }
  }

  is_sealed = replica is :sealed(_)
  is_news = if @held.get(segment) is some(held) {
    is_sealed and held.replica is :head(_)
  } else {
    true
  }

  if is_news { @held[segment] = Held { replica } }
  out.send(segment.owner, :stored(segment.number, is_sealed))
}

spec fn Backup.has_sealed(self, segment: SegmentId) -> Bool {
  @held.get(segment) is some(held) and held.replica is :sealed(_) and held.damage != :lost
}

pub fn Backup.inventory(self, holder: NodeId, owner: NodeId) -> Inventory {
  claim result.holder == holder
  claim every number: Size {
    result.sealed.has(number) == @has_sealed(SegmentId { owner, number })
  }

  var inventory = Inventory { holder }
  for segment, held in @held {
    invariant every number: Size {
      inventory.sealed.has(number)
        == (@has_sealed(SegmentId { owner, number }) and not _rest.has(SegmentId { owner, number }))
    }

    if segment.owner != owner or held.damage == :lost { continue }
    match held.replica {
      :sealed(_) => inventory.sealed.push(segment.number)
      :head(plan) => if held.damage is none {
        inventory.heads.push(Head { number: segment.number, plan })
      }
    }
  }

  inventory
}

pub fn Backup.fetch(edit self, heir: NodeId, fetch: Fetch, edit out: Outbox) {
  // This is the only place that sends a piece.
  claim every effect in out.effects[old out.effects.size..] {
    if effect is :send(to, :piece(piece)) {
      to == heir
        and @held.get(fetch.segment) is some(held)
        and held.replica is :sealed(entries)
        and answers(piece, fetch, entries.value)
    }
  }

  segment = fetch.segment
  edit held = @held.get(segment) else return out.send(heir, :unreadable(fetch.job, segment.number))
  match edit held.loading {
    :not_started => {
      held.loading = :started([Request { heir, fetch }])
      out.work(:load(segment), total_bytes(held.entries()))
    }
    :started(waiting) => waiting.push(Request { heir, fetch })
    :sorted(by_tablet) => out.send(heir, :piece(gather(by_tablet, fetch)))
    :failed => out.send(heir, :unreadable(fetch.job, segment.number))
  }
}

pub fn Backup.finish_loading(edit self, segment: SegmentId, edit out: Outbox) {
  held = @held.get(segment) else return  // The recovery ended without this copy.
  if held.damage is none {
    out.work(:sort(segment), total_bytes(held.entries()))
  } else {
    @answer_waiting(segment, :failed, edit out)
  }
}

pub fn Backup.finish_sorting(edit self, segment: SegmentId, edit out: Outbox) {
  held = @held.get(segment) else return  // The recovery ended without this copy.
  by_tablet = held.entries().group_by(entry => entry.row.tablet)
  @answer_waiting(segment, :sorted(by_tablet), edit out)
}

pub fn Backup.discard(edit self, is_recovered: fn(NodeId) -> Bool) {
  @held.retain((segment, _) => not is_recovered(segment.owner))
}

pub fn Backup.has_good_copy(self, segment: SegmentId) -> Bool {
  @held.get(segment) is some(held) and held.replica is :sealed(_) and held.damage is none
}

// The bytes of the undamaged copies of those owners' logs. A head has none.
pub fn Backup.good_bytes(self, is_counted: fn(NodeId) -> Bool) -> i128 {
  var bytes: i128 = 0
  for segment, held in @held {
    if held.replica is :sealed(entries) and held.damage is none and is_counted(segment.owner) {
      bytes += total_bytes(entries.value)
    }
  }

  bytes
}

// For scripted faults. Returns false unless this server has a copy whose damage so far is `before`.
pub fn Backup.damage(
  edit self,
  segment: SegmentId,
  damage: Damage,
  before: Damage? = none,
) -> Bool {
  edit held = @held.get(segment) else return false
  if held.damage != before { return false }
  held.damage = damage
  true
}

fn Backup.answer_waiting(edit self, segment: SegmentId, take outcome: Loading, edit out: Outbox) {
  proved require if outcome is :sorted(by_tablet) {
    @held.get(segment) is some(held)
      and held.replica is :sealed(entries)
      and is_sorted_from(by_tablet, entries.value)
  }

  :started(waiting) = replace(edit @held[segment].loading, outcome) else {
    panic("a segment is loaded once")
  }

  for request in waiting { @fetch(request.heir, request.fetch, edit out) }
}

fn Held.entries(self) -> [Entry] {
  :sealed(entries) = @replica else panic("heirs only ask for what an inventory lists as sealed")
  entries.value
}

fn gather(by_tablet: Map<TabletId, List<Entry>>, fetch: Fetch) -> Piece {
  claim result.job == fetch.job and result.segment == fetch.segment.number
  claim every entry: Entry {
    result.entries.has(entry) == any tablet in fetch.share.tablets {
      by_tablet.get(tablet.id) is some(found) and found.has(entry)
    }
  }

  var entries = List<Entry>()
  for tablet in fetch.share.tablets {
    if by_tablet.get(tablet.id) is some(found) { entries.extend(found) }
  }

  Piece { job: fetch.job, segment: fetch.segment.number, entries }
}
