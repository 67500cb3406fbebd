// Chooses the peers for a segment's copies: any local ones in the owner's rack, and the others
// spread evenly over the racks.
import random
import ./racks { RackId, Racks }
import ./roster { NodeId }

// How many copies a rack has, and how many of its servers could still take one.
data Tally { copies: Int = 0, candidates: Int = 0 }

pub spec fn copies_in(racks: Racks, rack: RackId?, keepers: [NodeId]) -> Int {
  keepers.count(server => racks.holding(server) == rack)
}

spec fn all_in(racks: Racks, rack: RackId?, servers: [NodeId]) -> Bool {
  every server in servers { racks.holding(server) == rack }
}

// The peer has no copy yet, and no other candidate without one is in a rack that has fewer.
pub spec fn is_fair_choice(
  racks: Racks,
  keepers: [NodeId],
  candidates: [NodeId],
  peer: NodeId,
) -> Bool {
  candidates.has(peer) and not keepers.has(peer) and every other in candidates {
    keepers.has(other)
      or copies_in(racks, racks.holding(peer), keepers)
        <= copies_in(racks, racks.holding(other), keepers)
  }
}

// While the owner's rack has fewer than `local` holders, and a candidate without a copy, the peer
// is one of those. Otherwise it's a fair choice, where the owner and its local holders count too.
pub spec fn is_next_choice(
  racks: Racks,
  owner: NodeId,
  holders: [NodeId],
  candidates: [NodeId],
  local: Int,
  peer: NodeId,
) -> Bool {
  home = racks.holding(owner)
  if copies_in(racks, home, holders) < local
      and any other in candidates { racks.holding(other) == home and not holders.has(other) } {
    candidates.has(peer) and not holders.has(peer) and racks.holding(peer) == home
  } else {
    is_fair_choice(racks, holders + [owner], candidates, peer)
  }
}

// Chooses `count` of the candidates, or all of them if there are fewer. They come from the owner's
// rack until it has `local` holders or no candidate left, and the others are spread.
pub fn choose_holders(
  racks: Racks,
  owner: NodeId,
  holders: [NodeId],
  candidates: [NodeId],
  count: Size,
  local: Size,
  edit rng: random.Rng,
) -> List<NodeId> {
  proved require every peer in candidates {
    peer != owner and not holders.has(peer) and candidates.count(each => each == peer) == 1
  }

  claim result.size == min(count, candidates.size)
  claim every at in 0..result.size {
    is_next_choice(racks, owner, holders + result[..at], candidates, local, result[at])
  }

  claim result.all_distinct(peer => peer) and every peer in result { candidates.has(peer) }

  // Unless every copy is to be local, they don't all end up in the owner's rack if one could leave
  // it.
  claim if count >= 1
      and local < holders.size + count
      and all_in(racks, racks.holding(owner), holders + result) {
    all_in(racks, racks.holding(owner), candidates)
  }

  home = racks.holding(owner)
  lacking = local - holders.count(peer => racks.holding(peer) == home)
  if lacking <= 0 {
    return spread(racks, holders + [owner], candidates, count, edit rng)
  }

  near = sample_rack(racks, home, candidates, min(lacking, count), edit rng)
  others = without(candidates, near)
  rest = spread(racks, holders + near + [owner], others, count - near.size, edit rng)
  spec chosen = near + rest
  prove every at in 0..chosen.size {
    is_next_choice(racks, owner, holders + chosen[..at], candidates, local, chosen[at])
  } by {
    if at < near.size {
      prove chosen[..at] == near[..at]
      near_is_next(racks, owner, holders, candidates, local, near, at)
    } else {
      prove holders + chosen[..at] == holders + near + rest[..at - near.size]
      rest_is_next(
        racks,
        owner,
        holders + near,
        candidates,
        others,
        local,
        rest[..at - near.size],
        rest[at - near.size],
      )
    }
  }

  prove if count >= 1 and local < holders.size + count and all_in(racks, home, holders + chosen) {
    all_in(racks, home, candidates)
  } by {
    prove all_in(racks, home, holders) and near.size < count
    prove all_in(racks, home, holders + near + [owner])
    if not rest.is_empty() { prove chosen.has(rest[0]) }
    prove all_in(racks, home, others)
  }

  near + rest
}

proof fn near_is_next(
  racks: Racks,
  owner: NodeId,
  holders: [NodeId],
  candidates: [NodeId],
  local: Int,
  near: [NodeId],
  at: Int,
) {
  require 0 <= at < near.size, copies_in(racks, racks.holding(owner), holders) + near.size <= local
  require near.all_distinct(peer => peer)
  require every peer in near {
    candidates.has(peer) and not holders.has(peer) and racks.holding(peer) == racks.holding(owner)
  }

  claim is_next_choice(racks, owner, holders + near[..at], candidates, local, near[at])
}

proof fn rest_is_next(
  racks: Racks,
  owner: NodeId,
  holders: [NodeId],
  candidates: [NodeId],
  others: [NodeId],
  local: Int,
  earlier: [NodeId],
  peer: NodeId,
) {
  require every each in candidates { holders.has(each) or others.has(each) }
  require every each in others { candidates.has(each) }
  require copies_in(racks, racks.holding(owner), holders) >= local or every each in candidates {
    racks.holding(each) != racks.holding(owner) or holders.has(each)
  }

  require is_fair_choice(racks, holders + [owner] + earlier, others, peer)
  claim is_next_choice(racks, owner, holders + earlier, candidates, local, peer)
}

// Chooses `count` of the candidates in one rack, or all of those if there are fewer.
fn sample_rack(
  racks: Racks,
  rack: RackId?,
  candidates: [NodeId],
  count: Size,
  edit rng: random.Rng,
) -> List<NodeId> {
  proved require every peer in candidates { candidates.count(each => each == peer) == 1 }
  claim result.size <= count and result.all_distinct(peer => peer)
  claim every peer in result { candidates.has(peer) and racks.holding(peer) == rack }
  claim copies_in(racks, rack, result) == result.size
  claim result.size == count
    or every peer in candidates { racks.holding(peer) != rack or result.has(peer) }

  in_rack = candidates.filter(peer => racks.holding(peer) == rack)
  chosen = rng.sample(in_rack, count)
  prove in_rack.all_distinct(peer => peer)
  proof pigeonhole(chosen, peer => peer, in_rack)
  chosen
}

fn without(candidates: [NodeId], chosen: [NodeId]) -> List<NodeId> {
  proved require every peer in candidates { candidates.count(each => each == peer) == 1 }
  proved require chosen.all_distinct(peer => peer) and every peer in chosen { candidates.has(peer) }
  claim result.size == candidates.size - chosen.size
  claim every peer in candidates { chosen.has(peer) or result.has(peer) }
  claim every peer in result {
    candidates.has(peer) and not chosen.has(peer) and result.count(each => each == peer) == 1
  }

  prove is_permutation(candidates.filter(peer => chosen.has(peer)), chosen)
  candidates.filter(peer => not chosen.has(peer))
}

// Chooses `count` of the candidates, or all of them if there are fewer. `keepers` has the segment's
// owner and its holders so far. Each copy goes to a rack that has the fewest, and all the
// candidates in those racks are equally likely.
fn spread(
  racks: Racks,
  keepers: [NodeId],
  candidates: [NodeId],
  count: Size,
  edit rng: random.Rng,
) -> List<NodeId> {
  proved require every peer in candidates {
    not keepers.has(peer) and candidates.count(each => each == peer) == 1
  }

  claim result.size == min(count, candidates.size)
  claim every at in 0..result.size {
    is_fair_choice(racks, keepers + result[..at], candidates, result[at])
  }

  // The first copy leaves a rack that has all the keepers, if it can.
  claim if not keepers.is_empty()
      and not result.is_empty()
      and all_in(racks, racks.holding(result[0]), keepers) {
    all_in(racks, racks.holding(result[0]), candidates)
  }

  var tallies = List.filled(racks.count, Tally {})
  for done, server in keepers {
    invariant is_tally_of(tallies, racks, keepers[..done], [])

    tallies[rack_of(racks, server)].copies += 1
  }

  for done, peer in candidates {
    invariant is_tally_of(tallies, racks, keepers, candidates[..done])

    tallies[rack_of(racks, peer)].candidates += 1
  }

  // A round gives one copy to each rack that has the fewest. Drawing until a peer in such a rack
  // comes up is much quicker than listing those peers for each copy.
  wanted = min(count, candidates.size)
  var chosen = List<NodeId>(), left = copy candidates
  while chosen.size < wanted {
    invariant chosen.size <= wanted and is_permutation(chosen + left, candidates)
    invariant is_tally_of(tallies, racks, keepers + chosen, left)
    invariant every at in 0..chosen.size {
      is_fair_choice(racks, keepers + chosen[..at], candidates, chosen[at])
    }

    fewest = fewest_copies(tallies)
    tied = tallies.count(tally => tally.candidates > 0 and tally.copies == fewest)
    round_end = min(chosen.size + tied, wanted)
    while chosen.size < round_end {
      invariant chosen.size <= wanted and is_permutation(chosen + left, candidates)
      invariant is_tally_of(tallies, racks, keepers + chosen, left)
      invariant every at in 0..chosen.size {
        is_fair_choice(racks, keepers + chosen[..at], candidates, chosen[at])
      }

      invariant every tally in tallies { tally.candidates <= 0 or tally.copies >= fewest }

      at = rng.below(left.size)
      rack = rack_of(racks, left[at])
      if tallies[rack].copies > fewest { continue }

      spec before = chosen
      prove left.has(left[at])
      prove is_fair_choice(racks, keepers + chosen, candidates, left[at]) by {
        emptiest_is_fair(racks, keepers, candidates, chosen, left, tallies, left[at])
      }

      tallies[rack].copies += 1
      tallies[rack].candidates -= 1
      chosen.push(remove_candidate(racks, edit left, at))
      prove chosen[..before.size] == before
    }
  }

  chosen
}

spec fn is_tally_of(tallies: [Tally], racks: Racks, keepers: [NodeId], left: [NodeId]) -> Bool {
  (every rack in 0..tallies.size {
    tallies[rack].copies == copies_in(racks, rack, keepers)
      and tallies[rack].candidates == copies_in(racks, rack, left)
  }) and every peer in left { racks.holding(peer) is some(rack) and rack < tallies.size }
}

fn remove_candidate(racks: Racks, edit left: List<NodeId>, at: Int) -> NodeId {
  require 0 <= at < left.size
  claim result == (old left)[at] and is_permutation(left + [result], old left)
  claim every rack: RackId {
    copies_in(racks, rack, left) + Int(racks.holding(result) == rack)
      == copies_in(racks, rack, old left)
  }

  left.swap_remove(at)
}

proof fn emptiest_is_fair(
  racks: Racks,
  keepers: [NodeId],
  candidates: [NodeId],
  chosen: [NodeId],
  left: [NodeId],
  tallies: [Tally],
  peer: NodeId,
) {
  require every each in candidates {
    not keepers.has(each) and candidates.count(other => other == each) == 1
  }

  require is_permutation(chosen + left, candidates), left.has(peer)
  require is_tally_of(tallies, racks, keepers + chosen, left)
  require every tally in tallies {
    tally.candidates <= 0 or tally.copies >= copies_in(racks, racks.holding(peer), keepers + chosen)
  }

  claim is_fair_choice(racks, keepers + chosen, candidates, peer)

  prove every other in left {
    racks.holding(other) is some(rack)
      and tallies[rack].candidates > 0
      and tallies[rack].copies == copies_in(racks, racks.holding(other), keepers + chosen)
  }
}

// A rack with no candidate left is passed over.
fn fewest_copies(tallies: [Tally]) -> Int {
  claim every tally in tallies { tally.candidates <= 0 or result <= tally.copies }

  var fewest = Int.max_value()
  for tally in tallies {
    if tally.candidates > 0 { fewest = min(fewest, tally.copies) }
  }

  fewest
}

fn rack_of(racks: Racks, server: NodeId) -> RackId {
  racks.holding(server) else panic("every server is in a rack")
}
