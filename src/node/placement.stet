// Matches a plan's shares to the survivors' free memory.
import ./division { find_division }
import ./plan { Share, Tablet, bytes_in, tablets_in, times_dealt, times_listed }
import ./rows { TabletId }

// What each survivor is given, which may be nothing, and what fits on none of them.
pub data Placement { given: List<Share>, leftover: Share }

pub spec fn fits(given: [Share], free: [Size]) -> Bool {
  given.size == free.size and every at in 0..free.size { bytes_in(given[at].tablets) <= free[at] }
}

spec fn times_placed(placement: Placement, id: TabletId) -> Int {
  times_dealt(placement.given, id) + times_listed(placement.leftover.tablets, id)
}

spec fn is_full(given: [Share], leftover: [Tablet], free: [Size]) -> Bool {
  given.size <= free.size and every at in 0..given.size {
    every tablet in leftover { bytes_in(given[at].tablets) + tablet.bytes > free[at] }
  }
}

// `free` has each survivor's free bytes, with the preferred survivors first.
pub fn place(shares: [Share], free: [Size]) -> Placement {
  // No survivor is given more than it has free.
  claim fits(result.given, free)

  // No tablet is dropped, or given twice.
  claim every id: TabletId { times_placed(result, id) == times_dealt(shares, id) }

  // A tablet is left over only if no survivor has room for it beside what it's given.
  claim is_full(result.given, result.leftover.tablets, free)

  greedy = place_greedily(shares, free)
  if greedy.leftover.tablets.is_empty() { return greedy }

  // The search only proposes shares, which are then measured like those of any other plan.
  division = find_division(tablets_in(shares), free) else return greedy
  searched = follow_plan(division, free)
  if not searched.leftover.tablets.is_empty() { panic("the search finds only divisions that fit") }
  searched
}

// The first part of `place`, which doesn't search.
pub fn place_greedily(shares: [Share], free: [Size]) -> Placement {
  claim fits(result.given, free)
  claim every id: TabletId { times_placed(result, id) == times_dealt(shares, id) }
  claim is_full(result.given, result.leftover.tablets, free)

  planned = follow_plan(shares.sorted_by(share => -share.bytes()), free)
  if planned.leftover.tablets.is_empty() { planned } else { pack_tightly(shares, free) }
}

// Gives each survivor a share, and spreads the tablets that overflow.
fn follow_plan(shares: [Share], free: [Size]) -> Placement {
  claim fits(result.given, free)
  claim every id: TabletId { times_placed(result, id) == times_dealt(shares, id) }

  var given = List<Share>(), overflow = List<Tablet>()
  for at, share in shares {
    invariant given.size == min(at, free.size) and fits(given, free[..given.size])
    invariant every id: TabletId {
      times_dealt(given, id) + times_listed(overflow, id) == times_dealt(shares[..at], id)
    }

    if at < free.size {
      split = share.split(free[at])
      given.push(split.fitting)
      overflow.extend(split.rest.tablets)
    } else {
      overflow.extend(share.tablets)
    }
  }

  given.grow_to(free.size, Share {})
  spread(given, overflow, free)
}

// Adds each tablet to the survivor that has been given least, of those with room for it.
fn spread(take given: List<Share>, tablets: [Tablet], free: [Size]) -> Placement {
  proved require fits(given, free)
  claim fits(result.given, free)
  claim every id: TabletId {
    times_placed(result, id) == times_dealt(old given, id) + times_listed(tablets, id)
  }

  var loads = given.map(share => share.bytes()), leftover = List<Tablet>()
  for done, tablet in tablets {
    invariant every at in 0..free.size { loads[at] == bytes_in(given[at].tablets) }
    invariant every id: TabletId {
      times_dealt(given, id) + times_listed(leftover, id)
        == times_dealt(old given, id) + times_listed(tablets[..done], id)
    }

    if lightest_with_room(loads, free, tablet.bytes) is some(at) {
      given[at].tablets.push(tablet)
      loads[at] += tablet.bytes
    } else {
      leftover.push(tablet)
    }
  }

  Placement { given, leftover: Share { tablets: leftover } }
}

fn lightest_with_room(loads: [Size], free: [Size], bytes: Size) -> Int? {
  claim if result is some(at) {
    0 <= at < min(loads.size, free.size) and loads[at] + bytes <= free[at]
  }

  var best: Int? = none
  for at, load in loads {
    if load + bytes <= free[at] and not (best is some(other) and loads[other] <= load) { best = at }
  }

  best
}

// When memory is short, fitting matters more than speed, so this fills one survivor after another.
fn pack_tightly(shares: [Share], free: [Size]) -> Placement {
  claim fits(result.given, free)
  claim every id: TabletId { times_placed(result, id) == times_dealt(shares, id) }
  claim is_full(result.given, result.leftover.tablets, free)

  var given = List<Share>(), rest = Share { tablets: tablets_in(shares) }
  for room in free {
    split = rest.split(room)
    given.push(split.fitting)
    rest = split.rest
  }

  Placement { given, leftover: rest }
}
