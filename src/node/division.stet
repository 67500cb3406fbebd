// A full search for a division of a few tablets that fits the survivors' free memory.
import ./plan { Share, Tablet, times_dealt, times_listed }
import ./rows { TabletId }

// The most tablets with any bytes that are searched. Each one more would double the work.
pub const max_searched = 12

// How far some tablets reach when the rooms are filled in turn: they end in `room`, and take `used`
// bytes of it. `last` is the tablet that went in last.
data Reach { room: Size, used: Size, last: Size }

// Returns a share for each survivor. It's none if no division fits, or too many tablets hold bytes.
pub fn find_division(tablets: [Tablet], free: [Size]) -> List<Share>? {
  claim if result is some(shares) {
    every id: TabletId { times_dealt(shares, id) == times_listed(tablets, id) }
  }

  heirs = try choose_heirs(tablets, free)
  var shares = List.filled(free.size, Share {})
  for done, tablet in tablets {
    invariant every id: TabletId { times_dealt(shares, id) == times_listed(tablets[..done], id) }

    shares[heirs[done]].tablets.push(tablet)
  }

  shares
}

// Returns each tablet's heir, as a position in `free`. Empty tablets go to the roomiest.
fn choose_heirs(tablets: [Tablet], free: [Size]) -> List<Int>? {
  searched = List.filled_by(tablets.size, at => at).filter(at => tablets[at].bytes > 0)
  if searched.size > max_searched or free.is_empty() { return none }

  roomiest_first = free.sorted_indexes((a, b) => a > b)
  rooms = try fill_rooms(searched.map(at => tablets[at].bytes), roomiest_first.map(at => free[at]))
  var heirs = List.filled(tablets.size, roomiest_first[0])
  for at, room in rooms { heirs[searched[at]] = roomiest_first[room] }
  heirs
}

// Returns the room for each size, where `rooms` has the largest first. Any division that fits can
// be moved to the largest rooms, and is then some order of filling them in turn. So it's enough to
// know the shortest reach of each subset, whose bits are its position in `shortest`.
fn fill_rooms(sizes: [Size], rooms: [Size]) -> List<Size>? {
  var shortest: List<Reach?> = List.filled(1 << sizes.size, none)
  shortest[0] = Reach { room: 0, used: 0, last: 0 }
  for subset in 0..shortest.size {
    reach = shortest[subset] else continue
    for last, bytes in sizes {
      larger = subset | (1 << last)
      if larger == subset { continue }
      next = reach.add(last, bytes, rooms) else continue
      if shortest[larger] is some(best) and (best.room, best.used) <= (next.room, next.used) {
        continue
      }

      shortest[larger] = next
    }
  }

  var chosen: List<Size> = List.filled(sizes.size, 0), left = shortest.size - 1
  while left > 0 {
    reach = try shortest[left]
    chosen[reach.last] = reach.room
    left -= 1 << reach.last
  }

  chosen
}

// A tablet that's too large for the next room is too large for all that follow.
fn Reach.add(self, last: Size, bytes: Size, rooms: [Size]) -> Reach? {
  if @used + bytes <= rooms[@room] { return Reach { room: @room, used: @used + bytes, last } }
  next_room = try rooms.get(@room + 1)
  if bytes <= next_room { Reach { room: @room + 1, used: bytes, last } } else { none }
}
