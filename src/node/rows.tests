import random

const row = RowId { tablet: 0, key: 7 }

fn winners_of(entries: [Entry]) -> Map<RowId, Entry> {
  var rows = Rows()
  rows.replay(entries)
  rows.winners
}

test "an older write doesn't revive a deleted row, but a newer one does" {
  deletion = Entry { row, version: 2, value: :deleted }
  older = Entry { row, version: 1, value: :sized(900) }
  newer = Entry { row, version: 3, value: :sized(5) }
  expect winners_of([deletion, older])[row] == deletion
  expect winners_of([older, deletion])[row] == deletion
  expect winners_of([newer, deletion, older])[row] == newer
}

test "a deletion wins a tie" {
  deletion = Entry { row, version: 1, value: :deleted }
  write = Entry { row, version: 1, value: :sized(900) }
  expect winners_of([deletion, write])[row] == deletion
  expect winners_of([write, deletion])[row] == deletion
}

type FewKeys = Int where 0 <= it <= 3

test "a shuffled log with repeats gives the last write of each row" (
  writes: List<(FewKeys, Value)>,
  seed: u32,
) {
  var log = List<Entry>(), expected = Map<RowId, Entry>()
  for version, (key, value) in writes {
    entry = Entry { row: RowId { tablet: 0, key }, version, value }
    log.extend([entry, entry])
    expected[entry.row] = entry
  }

  var rng = random.new(seed)
  rng.shuffle(edit log)
  expect winners_of(log) == expected
}
