import /src/draws { random_members }

// The peers that may take the next copy, straight from the rule.
fn allowed(members: [List<NodeId>], keepers: [NodeId], candidates: [NodeId]) -> List<NodeId> {
  is_free = Set.of(candidates.filter(peer => not keepers.has(peer)))
  open = members.filter(rack => rack.any(peer => is_free.has(peer)))
  fewest = open.map(rack => rack.count(peer => keepers.has(peer))).min()
  open
    .filter(rack => rack.count(peer => keepers.has(peer)) == fewest)
    .flat_map(rack => rack.filter(peer => is_free.has(peer)))
}

test "each copy goes to a rack with the fewest, among those that have a peer left" (seed: u32) {
  var rng = random.new(seed)
  servers = rng.between(2, 14)
  members = random_members(edit rng, servers)
  shuffled = rng.sample(members.flat_map(rack => rack), servers)
  var keepers = copy shuffled[..rng.between(1, min(servers, 5))]
  candidates = shuffled[keepers.size..].filter(_ => rng.chance(0.8))
  count = rng.between(1, servers)

  chosen = spread(Racks(members), keepers, candidates, count, edit rng)
  expect chosen.size == min(count, candidates.size)
  for peer in chosen {
    expect allowed(members, keepers, candidates).has(peer)
    keepers.push(peer)
  }
}

test "the peers of a small rack and a large one are equally likely" {
  members: List<List<NodeId>> = [[1, 2], [3], [4, 5, 6]]
  var rng = random.new(1), times = Map<NodeId, Int>()
  for _ in 0..2000 {
    for peer in spread(Racks(members), [1], [2, 3, 4, 5, 6], 1, edit rng) { times.increment(peer) }
  }

  expect times.keys().sorted() == [3, 4, 5, 6]
  expect times.values().all(count => 430 <= count <= 570)
}

test "copies stay in the owner's rack while it has too few and a peer left, and then are spread" (
  seed: u32,
) {
  var rng = random.new(seed)
  servers = rng.between(2, 14)
  members = random_members(edit rng, servers)
  shuffled = rng.sample(members.flat_map(rack => rack), servers)
  owner = shuffled[0]
  home = members.first_where(rack => rack.has(owner)) else panic("the owner is in a rack")
  var holders = copy shuffled[1..rng.between(1, min(servers, 5))]
  candidates = shuffled[holders.size + 1..].filter(_ => rng.chance(0.8))
  count = rng.between(1, servers)
  local = rng.between(0, 5)

  chosen = choose_holders(Racks(members), owner, holders, candidates, count, local, edit rng)
  expect chosen.size == min(count, candidates.size)
  for peer in chosen {
    free_at_home = home.filter(each => candidates.has(each) and not holders.has(each))
    if holders.count(each => home.has(each)) < local and not free_at_home.is_empty() {
      expect free_at_home.has(peer)
    } else {
      expect allowed(members, holders + [owner], candidates).has(peer)
    }

    holders.push(peer)
  }
}

test "the peers in the owner's rack are equally likely to get a local copy" {
  members: List<List<NodeId>> = [[1, 2, 3, 4, 5], [6]]
  var rng = random.new(1), times = Map<NodeId, Int>()
  for _ in 0..2000 {
    for peer in choose_holders(Racks(members), 1, [], [2, 3, 4, 5, 6], 1, 1, edit rng) {
      times.increment(peer)
    }
  }

  expect times.keys().sorted() == [2, 3, 4, 5]
  expect times.values().all(count => 430 <= count <= 570)
}

test "with no local copies, a seed gives the same choices and draws as spreading alone" (
  seed: u32,
) {
  var rng = random.new(seed), twin = random.new(seed)
  racks = Racks(random_members(edit rng, 8))
  _ = random_members(edit twin, 8)
  candidates: List<NodeId> = [3, 4, 5, 6, 7, 8]
  expect choose_holders(racks, 1, [2], candidates, 3, 0, edit rng)
    == spread(racks, [2, 1], candidates, 3, edit twin)
  expect rng.below(1 << 40) == twin.below(1 << 40)
}
