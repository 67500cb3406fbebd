// Chooses the peers for a segment's copies, so that they're spread evenly over the racks.
import random
import ./racks { RackId, Racks }
import ./roster { NodeId }

// How many copies a rack has, and how many of its servers could still take one.
data Tally { copies: Int = 0, candidates: Int = 0 }

// Chooses `count` of the candidates, or all of them if there are fewer. `keepers` has the segment's
// owner and its holders so far. Each copy goes to a rack that has the fewest, and all the
// candidates in those racks are equally likely.
pub fn spread(
  racks: Racks,
  keepers: [NodeId],
  candidates: [NodeId],
  count: Size,
  edit rng: random.Rng,
) -> List<NodeId> {
  var tallies = List.filled(racks.count, Tally {})
  for server in keepers { tallies[rack_of(racks, server)].copies += 1 }
  for peer in candidates { tallies[rack_of(racks, peer)].candidates += 1 }

  // A round gives one copy to each rack that has the fewest. Drawing until a peer in such a rack
  // comes up is much quicker than listing those peers for each copy.
  wanted = min(count, candidates.size)
  var chosen = List<NodeId>(), left = copy candidates
  while chosen.size < wanted {
    fewest = fewest_copies(tallies)
    tied = tallies.count(tally => tally.candidates > 0 and tally.copies == fewest)
    round_end = min(chosen.size + tied, wanted)
    while chosen.size < round_end {
      at = rng.below(left.size)
      rack = rack_of(racks, left[at])
      if tallies[rack].copies > fewest { continue }
      tallies[rack].copies += 1
      tallies[rack].candidates -= 1
      chosen.push(left.swap_remove(at))
    }
  }

  chosen
}

// A rack with no candidate left is passed over.
fn fewest_copies(tallies: [Tally]) -> Int {
  var fewest = Int.max_value()
  for tally in tallies {
    if tally.candidates > 0 { fewest = min(fewest, tally.copies) }
  }

  fewest
}

fn rack_of(racks: Racks, server: NodeId) -> RackId {
  racks.holding(server) else panic("every server is in a rack")
}
