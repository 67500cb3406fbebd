// A server's plan for dividing its tables among its heirs, the survivors that will take them over.
import ./rows { TabletId }

// `bytes` counts all of the tablet's log entries, even overwritten ones. So no order of replay can
// need more room than that.
pub data Tablet { id: TabletId, bytes: Size }

// What one heir is to take.
pub data Share { tablets: List<Tablet> = [] }

pub fn Share.bytes(self) -> Size { @tablets.sum(tablet => tablet.bytes) }

pub data Plan { shares: List<Share> }

pub spec fn bytes_in(tablets: [Tablet]) -> Int { tablets.sum(tablet => tablet.bytes) }

pub spec fn times_listed(tablets: [Tablet], id: TabletId) -> Int {
  tablets.count(tablet => tablet.id == id)
}

pub spec fn times_dealt(shares: [Share], id: TabletId) -> Int {
  shares.sum(share => times_listed(share.tablets, id))
}

pub fn tablets_in(shares: [Share]) -> List<Tablet> {
  claim every id: TabletId { times_listed(result, id) == times_dealt(shares, id) }

  shares.flat_map(share => share.tablets)
}

// Adds each tablet, largest first, to the share that's smallest so far.
pub fn Plan.new(tablets: [Tablet], heirs: Size) -> Plan {
  require heirs >= 1
  claim every id: TabletId { times_dealt(result.shares, id) == times_listed(tablets, id) }

  var shares = List.filled(min(heirs, tablets.size), Share {})
  var loads = Heap.of(List.filled_by(shares.size, at => (0, at)), is_lighter)
  largest_first = tablets.sorted_by(tablet => -tablet.bytes)
  for done, tablet in largest_first {
    invariant every id: TabletId {
      times_dealt(shares, id) == times_listed(largest_first[..done], id)
    }

    (load, at) = loads.pop(is_lighter) else panic("there's a load for each share")
    shares[at].tablets.push(tablet)
    loads.push((load + tablet.bytes, at), is_lighter)
  }

  Plan { shares }
}

fn is_lighter(a: (Int, Int), b: (Int, Int)) -> Bool { a < b }

// Fits a dead server's plan to what it owned. A plan omits tablets that were never written, and may
// list some from a recovery that never opened.
pub fn Plan.amended(self, owned: Set<TabletId>) -> List<Share> {
  // Each owned tablet is in exactly one share, whatever the plan says, and no other is in any.
  claim every id: TabletId { times_dealt(result, id) == Int(owned.has(id)) }

  var shares = List<Share>(), unwritten = copy owned
  for share in @shares {
    invariant every id: TabletId {
      times_dealt(shares, id) + Int(unwritten.has(id)) == Int(owned.has(id))
    }

    var tablets = List<Tablet>()
    for tablet in share.tablets {
      invariant every id: TabletId {
        times_dealt(shares, id) + times_listed(tablets, id) + Int(unwritten.has(id))
          == Int(owned.has(id))
      }

      if unwritten.swap_remove(tablet.id) { tablets.push(tablet) }
    }

    if not tablets.is_empty() { shares.push(Share { tablets }) }
  }

  for id in unwritten {
    invariant every other: TabletId {
      times_dealt(shares, other) + Int(_rest.has(other)) == Int(owned.has(other))
    }

    if shares.is_empty() { shares.push(Share {}) }
    shares[id % shares.size].tablets.push(Tablet { id, bytes: 0 })
  }

  shares
}

pub data Split { fitting: Share, rest: Share }

// Takes the tablets that fit in `free` bytes, largest first.
pub fn Share.split(self, free: Size) -> Split {
  claim bytes_in(result.fitting.tablets) <= free
  claim every left in result.rest.tablets { bytes_in(result.fitting.tablets) + left.bytes > free }
  claim every left in result.rest.tablets { @tablets.has(left) }
  claim every id: TabletId {
    times_listed(result.fitting.tablets, id) + times_listed(result.rest.tablets, id)
      == times_listed(@tablets, id)
  }

  var fitting = List<Tablet>(), rest = List<Tablet>(), taken = 0
  largest_first = @tablets.sorted_by(tablet => -tablet.bytes)
  for done, tablet in largest_first {
    invariant taken == bytes_in(fitting) and taken <= free
    invariant every id: TabletId {
      times_listed(fitting, id) + times_listed(rest, id) == times_listed(largest_first[..done], id)
    }

    if tablet.bytes <= free - taken {
      fitting.push(tablet)
      taken += tablet.bytes
    } else {
      rest.push(tablet)
    }
  }

  Split { fitting: Share { tablets: fitting }, rest: Share { tablets: rest } }
}
