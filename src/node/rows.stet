// Log entries, and the rows that result from replaying them.

// A tablet is a slice of a table, and the smallest thing that can change owners.
pub type TabletId = Size

pub data RowId { tablet: TabletId, key: Int }

// The simulation keeps only the size of a row's contents.
pub type Value = sized(Size) | deleted

pub data Entry { row: RowId, version: Int, value: Value }

pub const deletion_bytes = 32

pub fn Value.bytes(self) -> Size {
  match self {
    :sized(bytes) => bytes
    :deleted => deletion_bytes
  }
}

pub spec fn bytes_taken(entries: [Entry]) -> Int {
  entries.sum(entry => if entry.value is :sized(bytes) { bytes } else { deletion_bytes })
}

pub fn total_bytes(entries: [Entry]) -> Size {
  claim result == bytes_taken(entries)

  entries.sum(entry => entry.value.bytes())
}

// A server never gives one version to two writes. Ties are still broken, in favor of a deletion, so
// that the order of replay can't matter for any log at all.
pub fn Entry.beats(self, other: Entry) -> Bool {
  if @version != other.version { return @version > other.version }
  :sized(other_bytes) = other.value else return false
  :sized(bytes) = @value else return true
  bytes > other_bytes
}

// The winning entry of each row. A deletion stays here, so that an older write can't revive its
// row.
pub type Rows {
  pub readonly winners: Map<RowId, Entry> = Map(),
  pub readonly replayed: ProofOnly<List<Entry>> = proof_only([]),
}
  // Nothing is made up, or filed under another row.
  claim every row, winner in @winners { winner.row == row and @replayed.has(winner) }

  claim every entry in @replayed {
    @winners.get(entry.row) is some(winner) and not entry.beats(winner)
  }

pub fn Rows.new() -> Rows {
  claim result.replayed.is_empty()

  Rows {}
}

fn Rows.apply(edit self, entry: Entry) {
  claim @replayed == old @replayed + [entry]

  is_winner = if @winners.get(entry.row) is some(held) { entry.beats(held) } else { true }
  if is_winner { @winners[entry.row] = entry }
  @replayed = proof_only(@replayed + [entry])
}

pub fn Rows.replay(edit self, entries: [Entry]) {
  claim @replayed == old @replayed + entries

  for entry in entries { @apply(entry) }
}

// A write or a deletion whose version is above all others of its row is what the row holds.
pub proof fn highest_version_wins(rows: Rows, newest: Entry) {
  require rows.replayed.has(newest)
  require every entry in rows.replayed {
    entry == newest or entry.row != newest.row or entry.version < newest.version
  }

  claim rows.winners.get(newest.row) == newest
}

// The same entries give the same rows, in any order and however often each is repeated.
pub proof fn order_is_ignored(first: Rows, second: Rows, row: RowId) {
  require every entry in first.replayed { second.replayed.has(entry) }
  require every entry in second.replayed { first.replayed.has(entry) }

  claim first.winners.get(row) == second.winners.get(row)
}
