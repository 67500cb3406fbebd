// Chooses the peers for a segment's copies: any local ones in the owner's rack, and the others
// spread evenly over the racks.
import random
import ./racks { RackId, Racks }
import ./roster { NodeId }

// How many copies a rack has, and how many of its servers could still take one.
data Tally { copies: Int = 0, candidates: Int = 0 }

pub spec fn copies_in(racks: Racks, rack: RackId?, keepers: [NodeId]) -> Int {
  keepers.count(server => racks.holding(server) == rack)
}

// The peer has no copy yet, and no other candidate without one is in a rack that has fewer.
pub spec fn is_fair_choice(
  racks: Racks,
  keepers: [NodeId],
  candidates: [NodeId],
  peer: NodeId,
) -> Bool {
  candidates.has(peer) and not keepers.has(peer) and every other in candidates {
    keepers.has(other)
      or copies_in(racks, racks.holding(peer), keepers)
        <= copies_in(racks, racks.holding(other), keepers)
  }
}

// Chooses `count` of the candidates, or all of them if there are fewer. They come from the owner's
// rack until it has `local` holders or no candidate left, and the others are spread.
pub fn choose_holders(
  racks: Racks,
  owner: NodeId,
  holders: [NodeId],
  candidates: [NodeId],
  count: Size,
  local: Size,
  edit rng: random.Rng,
) -> List<NodeId> {
  home = racks.holding(owner)
  lacking = local - holders.count(peer => racks.holding(peer) == home)
  if lacking <= 0 {
    return spread(racks, holders + [owner], candidates, count, edit rng)
  }

  near = rng.sample(candidates.filter(peer => racks.holding(peer) == home), min(lacking, count))
  others = candidates.filter(peer => not near.has(peer))
  near + spread(racks, holders + [owner] + near, others, count - near.size, edit rng)
}

// Chooses `count` of the candidates, or all of them if there are fewer. `keepers` has the segment's
// owner and its holders so far. Each copy goes to a rack that has the fewest, and all the
// candidates in those racks are equally likely.
fn spread(
  racks: Racks,
  keepers: [NodeId],
  candidates: [NodeId],
  count: Size,
  edit rng: random.Rng,
) -> List<NodeId> {
  proved require every peer in candidates {
    not keepers.has(peer) and candidates.count(each => each == peer) == 1
  }

  claim result.size == min(count, candidates.size)
  claim every at in 0..result.size {
    is_fair_choice(racks, keepers + result[..at], candidates, result[at])
  }

  var tallies = List.filled(racks.count, Tally {})
  for done, server in keepers {
    invariant is_tally_of(tallies, racks, keepers[..done], [])

    tallies[rack_of(racks, server)].copies += 1
  }

  for done, peer in candidates {
    invariant is_tally_of(tallies, racks, keepers, candidates[..done])

    tallies[rack_of(racks, peer)].candidates += 1
  }

  // A round gives one copy to each rack that has the fewest. Drawing until a peer in such a rack
  // comes up is much quicker than listing those peers for each copy.
  wanted = min(count, candidates.size)
  var chosen = List<NodeId>(), left = copy candidates
  while chosen.size < wanted {
    invariant chosen.size <= wanted and is_permutation(chosen + left, candidates)
    invariant is_tally_of(tallies, racks, keepers + chosen, left)
    invariant every at in 0..chosen.size {
      is_fair_choice(racks, keepers + chosen[..at], candidates, chosen[at])
    }

    fewest = fewest_copies(tallies)
    tied = tallies.count(tally => tally.candidates > 0 and tally.copies == fewest)
    round_end = min(chosen.size + tied, wanted)
    while chosen.size < round_end {
      invariant chosen.size <= wanted and is_permutation(chosen + left, candidates)
      invariant is_tally_of(tallies, racks, keepers + chosen, left)
      invariant every at in 0..chosen.size {
        is_fair_choice(racks, keepers + chosen[..at], candidates, chosen[at])
      }

      invariant every tally in tallies { tally.candidates <= 0 or tally.copies >= fewest }

      at = rng.below(left.size)
      rack = rack_of(racks, left[at])
      if tallies[rack].copies > fewest { continue }

      spec before = chosen
      prove left.has(left[at])
      prove is_fair_choice(racks, keepers + chosen, candidates, left[at]) by {
        emptiest_is_fair(racks, keepers, candidates, chosen, left, tallies, left[at])
      }

      tallies[rack].copies += 1
      tallies[rack].candidates -= 1
      chosen.push(remove_candidate(racks, edit left, at))
      prove chosen[..before.size] == before
    }
  }

  chosen
}

spec fn is_tally_of(tallies: [Tally], racks: Racks, keepers: [NodeId], left: [NodeId]) -> Bool {
  (every rack in 0..tallies.size {
    tallies[rack].copies == copies_in(racks, rack, keepers)
      and tallies[rack].candidates == copies_in(racks, rack, left)
  }) and every peer in left { racks.holding(peer) is some(rack) and rack < tallies.size }
}

fn remove_candidate(racks: Racks, edit left: List<NodeId>, at: Int) -> NodeId {
  require 0 <= at < left.size
  claim result == (old left)[at] and is_permutation(left + [result], old left)
  claim every rack: RackId {
    copies_in(racks, rack, left) + Int(racks.holding(result) == rack)
      == copies_in(racks, rack, old left)
  }

  left.swap_remove(at)
}

proof fn emptiest_is_fair(
  racks: Racks,
  keepers: [NodeId],
  candidates: [NodeId],
  chosen: [NodeId],
  left: [NodeId],
  tallies: [Tally],
  peer: NodeId,
) {
  require every each in candidates {
    not keepers.has(each) and candidates.count(other => other == each) == 1
  }

  require is_permutation(chosen + left, candidates), left.has(peer)
  require is_tally_of(tallies, racks, keepers + chosen, left)
  require every tally in tallies {
    tally.candidates <= 0 or tally.copies >= copies_in(racks, racks.holding(peer), keepers + chosen)
  }

  claim is_fair_choice(racks, keepers + chosen, candidates, peer)

  prove every other in left {
    racks.holding(other) is some(rack)
      and tallies[rack].candidates > 0
      and tallies[rack].copies == copies_in(racks, racks.holding(other), keepers + chosen)
  }
}

// A rack with no candidate left is passed over.
fn fewest_copies(tallies: [Tally]) -> Int {
  claim every tally in tallies { tally.candidates <= 0 or result <= tally.copies }

  var fewest = Int.max_value()
  for tally in tallies {
    if tally.candidates > 0 { fewest = min(fewest, tally.copies) }
  }

  fewest
}

fn rack_of(racks: Racks, server: NodeId) -> RackId {
  racks.holding(server) else panic("every server is in a rack")
}
