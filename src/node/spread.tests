import ./helpers { random_members }

// The peers that may take the next copy, straight from the rule.
fn allowed(members: [List<NodeId>], keepers: [NodeId], candidates: [NodeId]) -> List<NodeId> {
  is_free = Set.of(candidates.filter(peer => not keepers.has(peer)))
  open = members.filter(rack => rack.any(peer => is_free.has(peer)))
  fewest = open.map(rack => rack.count(peer => keepers.has(peer))).min()
  open
    .filter(rack => rack.count(peer => keepers.has(peer)) == fewest)
    .flat_map(rack => rack.filter(peer => is_free.has(peer)))
}

test "each copy goes to a rack with the fewest, among those that have a peer left" (seed: u32) {
  var rng = random.new(seed)
  servers = rng.between(2, 14)
  members = random_members(edit rng, servers)
  shuffled = rng.sample(members.flat_map(rack => rack), servers)
  var keepers = copy shuffled[..rng.between(1, min(servers, 5))]
  candidates = shuffled[keepers.size..].filter(_ => rng.chance(0.8))
  count = rng.between(1, servers)

  chosen = spread(Racks(members), keepers, candidates, count, edit rng)
  expect chosen.size == min(count, candidates.size)
  for peer in chosen {
    expect allowed(members, keepers, candidates).has(peer)
    keepers.push(peer)
  }
}

test "the peers of a small rack and a large one are equally likely" {
  members: List<List<NodeId>> = [[1, 2], [3], [4, 5, 6]]
  var rng = random.new(1), times = Map<NodeId, Int>()
  for _ in 0..2000 {
    for peer in spread(Racks(members), [1], [2, 3, 4, 5, 6], 1, edit rng) { times.increment(peer) }
  }

  expect times.keys().sorted() == [3, 4, 5, 6]
  expect times.values().all(count => 430 <= count <= 570)
}
