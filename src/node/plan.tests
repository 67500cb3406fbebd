type Few = Int where 0 <= it <= 6

fn numbered(sizes: [u16]) -> List<Tablet> {
  List.filled_by(sizes.size, id => Tablet { id, bytes: Int(sizes[id]) })
}

fn ids_of(shares: [Share]) -> List<TabletId> {
  shares.flat_map(share => share.tablets.map(tablet => tablet.id)).sorted()
}

test "a plan balances uneven tablets" {
  plan = Plan(numbered([10, 60, 20, 30, 30, 30]), 3)
  expect plan.shares.map(share => share.bytes()) == [60, 60, 60]
}

test "shares differ by no more than the largest tablet" (sizes: List<u16>, extra_heirs: Few) {
  loads = Plan(numbered(sizes), 1 + extra_heirs).shares.map(share => share.bytes())
  expect loads.size == min(sizes.size, 1 + extra_heirs)
  expect (loads.max() else 0) - (loads.min() else 0) <= (sizes.max() else 0)
}

test "an amended plan has each owned tablet once, with its size" (
  sizes: List<u16>,
  extra_heirs: Few,
  owned: List<Few>,
) {
  owned_ids = Set<TabletId>.of(owned.map(id => TabletId(id)))
  shares = Plan(numbered(sizes), 1 + extra_heirs).amended(owned_ids)
  expect ids_of(shares) == owned_ids.keys().sorted()
  expect shares.size <= 1 + extra_heirs
  for share in shares {
    expect share.tablets.all(tablet => tablet.bytes == (sizes.get(tablet.id) else 0))
  }
}

test "a plan that's up to date is followed as it is" {
  plan = Plan(numbered([5, 9, 2, 7]), 3)
  expect plan.amended(Set.of([0, 1, 2, 3])) == plan.shares
}

test "a share is split at what's free" {
  share = Share { tablets: numbered([50, 30, 20]) }
  expect share.split(100).rest == Share {}
  expect ids_of([share.split(79).fitting]) == [0, 2]
  expect share.split(19).fitting == Share {}
}
