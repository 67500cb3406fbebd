import random
import ./helpers { share, some_division_fits }

test "the quick test never rules out what can be placed" (sizes: List<List<u8>>, rooms: List<u16>) {
  shares = sizes.map(each => share(each.map(bytes => Size(bytes))))
  free = rooms.map(room => Size(room % 600))
  if place(shares, free).leftover.tablets.is_empty() { expect might_fit(shares, free) }
}

test "the quick test goes by the largest tablet, the total, and how many could fit" {
  expect might_fit([share([9, 1, 0])], [9, 1])
  expect not might_fit([share([9, 1])], [8, 8])
  expect not might_fit([share([9, 9, 1])], [9, 9])
  expect not might_fit([share([5, 5]), share([5])], [9, 9])
}

fn is_ruled_out(sizes: [Size], tried: [Size], free: [Size]) -> Bool {
  DeadEnd.of(share(sizes).tablets, tried) is some(dead_end)
    and dead_end.rules_out(largest_first(free))
}

test "a dead end holds until a room could take a set of tablets that it couldn't before" {
  sizes: List<Size> = [60, 60, 50, 0]
  expect is_ruled_out(sizes, [70, 100, 5], [49, 109, 109])
  expect is_ruled_out(sizes, [70, 100, 5], [100])
  expect not is_ruled_out(sizes, [70, 100, 5], [70, 110, 5])
  expect not is_ruled_out(sizes, [70, 100, 5], [70, 100, 50])
}

test "tablets that were too many to search leave no dead end" {
  expect is_ruled_out(List.filled(12, Size(1)), [1], [1])
  expect not is_ruled_out(List.filled(13, Size(1)), [1], [1])
}

test "a dead end never rules out rooms in which a division fits" (seed: u32) {
  var rng = random.new(seed)
  for _ in 0..20 {
    sizes: List<Size> = List.filled_by(rng.between(2, 6), _ => rng.below(20))
    tried: List<Size> = List.filled_by(rng.between(1, 3), _ => rng.below(30))
    if some_division_fits(sizes, tried) { continue }

    free: List<Size> = tried.map(room => rng.between(room / 2, room + 8))
    if some_division_fits(sizes, free) { expect not is_ruled_out(sizes, tried, free) }
  }
}

test "a dead end watches as many rooms as there can be tablets" {
  sizes = List.filled(12, Size(10))
  tried = List.filled(11, Size(10)) + List.filled(9, Size(9))
  expect is_ruled_out(sizes, tried, tried)
  expect not is_ruled_out(sizes, tried, List.filled(12, Size(10)))
}

// Rooms shrink and grow, and more shares come to wait, until one try places them all.
test "a try that's skipped would have failed, and any other ends as a fresh one would" (seed: u32) {
  var rng = random.new(seed), last_try = LastTry(), waiting = List<Share>()
  for _ in 0..30 {
    if waiting.is_empty() or rng.chance(0.1) {
      waiting.push(share(List.filled_by(rng.between(1, 4), _ => rng.below(20))))
    }

    total = waiting.sum(each => each.bytes())
    free: List<Size> = List.filled_by(3, _ => rng.between(total / 5, total / 2 + 1))
    fresh = place(waiting, free)
    if last_try.would_fail_again(waiting, largest_first(free)) {
      expect not fresh.leftover.tablets.is_empty()
    }

    given = last_try.place_all(waiting, free)
    expect last_try.leftover == fresh.leftover
    expect given == if fresh.leftover.tablets.is_empty() { fresh.given } else { none }
    if given is not none { waiting.clear() }
  }
}
