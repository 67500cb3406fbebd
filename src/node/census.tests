fn holding(holder: NodeId, sealed: [Size], heads: [Size]) -> Inventory {
  plan = Frozen.of(Plan { shares: [] })
  Inventory { holder, sealed, heads: heads.map(number => Head { number, plan }) }
}

test "a log is whole if each segment below the head is somewhere" {
  census = Census([holding(2, [2, 0], []), holding(3, [1, 2], [3])])
  expect census.holders == [[2], [3], [2, 3]]
  expect census.plan() is not none
}

test "an empty log is whole" { expect Census([holding(2, [], [0])]).plan() is not none }

test "gaps at the start, in the middle and at the end are all named" {
  census = Census([holding(2, [1, 3], [5])])
  expect census.unlisted() == [0, 2, 4]
  expect census.plan() is none
}

test "a log with no gap but no head isn't whole" {
  census = Census([holding(2, [0, 1], [])])
  expect census.unlisted().is_empty()
  expect census.plan() is none
  expect Census([]).plan() is none
}

test "a segment that was being sealed at the crash isn't needed" {
  sealed: List<Size> = if each(true, false) { [0, 1] } else { [0] }
  census = Census([holding(2, sealed, [2]), holding(3, [], [1])])
  expect census.holders == [[2]]
  expect census.plan() is not none
}

test "a head that later segments have passed isn't believed" {
  census = Census([holding(2, [0, 2], []), holding(3, [], [1])])
  expect census.head is none
  expect census.unlisted() == [1]
}

test "peers that hold the same segments take turns to read them" {
  census = Census([holding(2, [0, 1, 2, 3], [4]), holding(3, [0, 1, 2, 3], [])])
  expect census.sources() == [[2, 3], [3, 2], [2, 3], [3, 2]]
}
