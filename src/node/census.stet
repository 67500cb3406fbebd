// Works out which segments a dead server's log has, from nothing but what its peers hold.
//
// Segments are numbered from 0, so a gap shows by itself. A lost tail wouldn't. So a log always
// ends in a head: an empty segment, stored before the one ahead of it is sealed, that carries the
// plan.
import ./plan { Plan }
import ./roster { NodeId }

// The plan covers exactly the segments below `number`.
pub data Head { number: Size, plan: Frozen<Plan> }

// What one peer holds of one log.
pub data Inventory { holder: NodeId, sealed: List<Size> = [], heads: List<Head> = [] }

pub data Census {
  // Without a head, nobody knows how many segments follow the last that was found.
  head: Head?,
  // The peers that hold each segment, by its number.
  holders: List<List<NodeId>>,
}

spec fn is_held(inventories: [Inventory], segment: Int) -> Bool {
  any inventory in inventories { inventory.sealed.any(number => number == segment) }
}

spec fn is_listed(inventories: [Inventory], head: Head) -> Bool {
  any inventory in inventories { inventory.heads.has(head) }
}

// No peer has a sealed segment beyond this one.
spec fn reaches_end(inventories: [Inventory], segment: Int) -> Bool {
  every inventory in inventories {
    every number in inventory.sealed { number <= segment }
  }
}

pub fn Census.new(inventories: [Inventory]) -> Census {
  // The head is one that a peer listed, and no segment that a peer listed comes after it.
  claim if result.head is some(head) {
    result.holders.size == head.number
      and is_listed(inventories, head)
      and reaches_end(inventories, head.number)
  }

  // If there's any such head then one is found, and it's the lowest.
  claim every inventory in inventories {
    every other in inventory.heads {
      if reaches_end(inventories, other.number) {
        result.head is some(head) and head.number <= other.number
      }
    }
  }

  claim every segment in 0..result.holders.size {
    result.holders[segment].is_empty() == not is_held(inventories, segment)
  }

  highest = inventories.flat_map(inventory => inventory.sealed).max()
  head = find_head(inventories, highest else 0)
  found = if highest is some(number) { number + 1 } else { 0 }
  Census { head, holders: find_holders(inventories, head?.number else found) }
}

// A server that died while sealing a segment leaves two heads: that segment, at peers that never
// got its entries, and the next. Its writes were never acknowledged, so the lower head is enough. A
// head that's further behind than that would cut acknowledged writes off, and isn't believed.
fn find_head(inventories: [Inventory], highest_sealed: Size) -> Head? {
  claim if result is some(head) {
    head.number >= highest_sealed and is_listed(inventories, head)
  }

  claim every inventory in inventories {
    every other in inventory.heads {
      if other.number >= highest_sealed { result is some(head) and head.number <= other.number }
    }
  }

  heads = inventories.flat_map(inventory => inventory.heads)
  heads.filter(head => head.number >= highest_sealed).min_by(head => head.number)
}

fn find_holders(inventories: [Inventory], segments: Size) -> List<List<NodeId>> {
  claim result.size == segments
  claim every segment in 0..segments {
    result[segment].is_empty() == not is_held(inventories, segment)
  }

  var holders = List.filled(segments, List<NodeId>())
  for inventory in inventories { add_holder(edit holders, inventory) }

  holders
}

fn add_holder(edit holders: List<List<NodeId>>, inventory: Inventory) {
  claim holders.size == old holders.size
  claim every segment in 0..holders.size {
    holders[segment].size
      == (old holders)[segment].size + inventory.sealed.count(number => number == segment)
  }

  for held in inventory.sealed {
    if held < holders.size { holders[held].push(inventory.holder) }
  }
}

// The segments that no peer listed.
pub fn Census.unlisted(self) -> List<Size> {
  claim every segment: Size {
    result.has(segment) == (segment < @holders.size and @holders[segment].is_empty())
  }

  var unlisted = List<Size>()
  for segment, holders in @holders {
    if holders.is_empty() { unlisted.push(segment) }
  }

  unlisted
}

// Gives out the dead server's plan only if the whole log was found.
pub fn Census.plan(self) -> Frozen<Plan>? {
  if @holders.any(holders => holders.is_empty()) { return none }
  @head?.plan
}

pub proof fn no_plan_without_every_segment(inventories: [Inventory]) {
  claim if Census(inventories) returns census {
    (census.plan() is not none)
      == (census.head is some(head)
        and every segment in 0..head.number { is_held(inventories, segment) })
  }
}

// Returns each segment's holders in the order to ask them, so that the disks share the reading.
pub fn Census.sources(self) -> List<List<NodeId>> {
  claim result.size == @holders.size
  claim every segment in 0..result.size { is_permutation(result[segment], @holders[segment]) }

  var reads = Map<NodeId, Int>(), sources = @holders
  for edit holders in sources {
    holders.sort_by(holder => reads.get(holder) else 0)
    if holders.first() is some(reader) { reads.increment(reader) }
  }

  sources
}
