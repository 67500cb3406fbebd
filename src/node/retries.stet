// Skips a placement that would fail again, or just its search. This is only for speed: placing is
// slow, and a recovery that lacks room would otherwise be placed again whenever any job ends.
import ./division { max_searched }
import ./placement { Placement, fits, place, place_greedily }
import ./plan { Share, Tablet, tablets_in, times_dealt }
import ./recovery { Recovery }
import ./roster { NodeId }
import ./rows { TabletId }

// Returns the dead servers whose waiting shares are to be placed now. `free` works out each
// survivor's room, which is slow too.
pub fn worth_placing(
  recoveries: Map<NodeId, Recovery>,
  is_any_job_running: Bool,
  free: fn() -> List<Size>,
) -> Set<NodeId> {
  waiting = recoveries.keys().filter(dead => recoveries[dead].needs_heirs())
  if waiting.is_empty() { return Set() }

  // A try while nothing else is under way is the last word on how much room is lacking.
  is_quiet = not is_any_job_running and recoveries.all((_, each) => each.findings is not none)
  if is_quiet { return Set.of(waiting) }

  rooms = largest_first(free())
  Set.of(waiting.filter(dead => {
    not recoveries[dead].last_try.would_fail_again(recoveries[dead].unplaced, rooms)
  }))
}

// What one recovery's last try at placing showed.
pub type LastTry {
  // What fit on no survivor.
  pub readonly leftover: Share = Share {},
  dead_end: DeadEnd? = none,
}
  // A dead end is forgotten once its tablets are placed, since fewer may wait the next time.
  claim @dead_end is none or not @leftover.tablets.is_empty()

pub fn LastTry.new() -> LastTry { LastTry {} }

// Places the shares as `place` does, and returns what each survivor is given. It's none if any
// tablet is left over.
pub fn LastTry.place_all(edit self, shares: [Share], free: [Size]) -> List<Share>? {
  claim if result is some(given) {
    fits(given, free) and every id: TabletId { times_dealt(given, id) == times_dealt(shares, id) }
  }

  is_search_in_vain = @is_dead_end(largest_first(free))
  Placement { given, leftover } = if is_search_in_vain {
    place_greedily(shares, free)
  } else {
    place(shares, free)
  }

  @leftover = leftover
  if @leftover.tablets.is_empty() {
    @dead_end = none
    return given
  }

  if not is_search_in_vain { @dead_end = DeadEnd.of(tablets_in(shares), free) }
  none
}

// `rooms` has the largest first.
fn LastTry.would_fail_again(self, shares: [Share], rooms: [Size]) -> Bool {
  not @leftover.tablets.is_empty() and (@is_dead_end(rooms) or not might_fit(shares, rooms))
}

fn LastTry.is_dead_end(self, rooms: [Size]) -> Bool {
  @dead_end is some(dead_end) and dead_end.rules_out(rooms)
}

// A quick test that's false only if `place` would leave something over.
fn might_fit(shares: [Share], free: [Size]) -> Bool {
  var count = 0, total = i128(0), smallest = Int.max_value(), largest = 0
  for share in shares {
    for tablet in share.tablets {
      if tablet.bytes == 0 { continue }
      count += 1
      total += tablet.bytes
      smallest = min(smallest, tablet.bytes)
      largest = max(largest, tablet.bytes)
    }
  }

  largest <= (free.max() else 0)
    and total <= free.sum(room => i128(room))
    and count <= free.sum(room => i128(room / smallest))
}

// What a failed search has shown. Nothing will fit, even if more tablets come to wait, until one of
// the largest rooms could hold some set of the tablets that it couldn't before. `needed` has the
// size at which each of them could.
type DeadEnd { needed: List<Int> }

// For tablets that couldn't be placed in `free`. It's none if they were too many to search.
fn DeadEnd.of(tablets: [Tablet], free: [Size]) -> DeadEnd? {
  searched = tablets.filter(tablet => tablet.bytes > 0)
  if searched.size > max_searched { return none }

  var totals: List<Int> = [0]
  for tablet in searched { totals.append(totals.map(total => total + tablet.bytes)) }
  needed = largest_first(free).first_items(max_searched).map(room => {
    totals.filter(total => total > room).min() else panic("no room holds all of the tablets")
  })

  DeadEnd { needed }
}

// `rooms` has the largest first.
fn DeadEnd.rules_out(self, rooms: [Size]) -> Bool {
  for at, room in rooms.first_items(max_searched) {
    if not (@needed.get(at) is some(needed) and room < needed) { return false }
  }

  true
}

fn largest_first(free: [Size]) -> List<Size> { free.sorted_by(room => -room) }
