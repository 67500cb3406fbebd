// Each tablet's id is its size.
fn share(sizes: [Size]) -> Share {
  Share { tablets: sizes.map(bytes => Tablet { id: bytes, bytes }) }
}

fn loads(placement: Placement) -> List<Size> { placement.given.map(each => each.bytes()) }

test "with room, the plan is followed, and the first survivor gets the largest share" {
  placement = place([share([5, 1]), share([4, 3])], [100, 100, 100])
  expect placement.given == [share([4, 3]), share([5, 1]), share([])]
}

test "what overflows a survivor is spread over the others" {
  expect loads(place([share([30, 20, 19])], [30, 100, 100])) == [30, 20, 19]
}

test "a share that has no survivor is spread over them all" {
  expect loads(place([share([10]), share([9]), share([4, 3])], [100, 100])) == [13, 13]
}

test "the plan is set aside if only another division fits" {
  placement = place([share([6, 5]), share([10])], [15, 6])
  expect loads(placement) == [15, 6] and placement.leftover == share([])
}

test "what fits nowhere is left over" {
  expect place([share([10, 2])], [9, 9]).leftover == share([10])
  expect place([share([0])], []).leftover == share([0])
}

test "the quick test never rules out what can be placed" (sizes: List<List<u8>>, rooms: List<u16>) {
  shares = sizes.map(each => share(each.map(bytes => Size(bytes))))
  free = rooms.map(room => Size(room % 600))
  if place(shares, free).leftover.tablets.is_empty() { expect might_fit(shares, free) }
}

test "the quick test goes by the largest tablet, the total, and how many could fit" {
  expect might_fit([share([9, 1, 0])], [9, 1])
  expect not might_fit([share([9, 1])], [8, 8])
  expect not might_fit([share([9, 9, 1])], [9, 9])
  expect not might_fit([share([5, 5]), share([5])], [9, 9])
}
