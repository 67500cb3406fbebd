import ./plan { Share, Tablet }
import ./protocol { Message, Outbox }
import ./roster { NodeId }
import ./rows { Entry, RowId, TabletId }

pub data Sent { to: NodeId, message: Message }

// Empties the outbox, and returns the messages that were in it.
pub fn sent(edit out: Outbox) -> List<Sent> {
  replace(edit out.effects, []).filter_map(effect => {
    if effect is :send(to, message) { Sent { to, message } } else { none }
  })
}

pub fn entry(tablet: TabletId, version: Int, bytes: Size) -> Entry {
  Entry { row: RowId { tablet, key: 0 }, version, value: :sized(bytes) }
}

// Each tablet's id is its size.
pub fn share(sizes: [Size]) -> Share {
  Share { tablets: sizes.map(bytes => Tablet { id: bytes, bytes }) }
}

// Tries every tablet on every survivor.
pub fn some_division_fits(sizes: [Size], free: [Size]) -> Bool {
  bytes = sizes.first() else return true
  for at, room in free {
    if bytes > room { continue }
    var left = copy free
    left[at] = room - bytes
    if some_division_fits(sizes[1..], left) { return true }
  }

  false
}
