import random
import ./helpers { some_division_fits }

fn tablets_of(sizes: [Size]) -> List<Tablet> { sizes.map(bytes => Tablet { id: bytes, bytes }) }

fn is_ruled_out(sizes: [Size], tried: [Size], free: [Size]) -> Bool {
  DeadEnd.of(tablets_of(sizes), tried) is some(dead_end) and dead_end.rules_out(largest_first(free))
}

test "a dead end holds until a room could take a set of tablets that it couldn't before" {
  sizes: List<Size> = [60, 60, 50, 0]
  expect is_ruled_out(sizes, [70, 100, 5], [49, 109, 109])
  expect is_ruled_out(sizes, [70, 100, 5], [100])
  expect not is_ruled_out(sizes, [70, 100, 5], [70, 110, 5])
  expect not is_ruled_out(sizes, [70, 100, 5], [70, 100, 50])
}

test "tablets that were too many to search leave no dead end" {
  expect is_ruled_out(List.filled(12, Size(1)), [1], [1])
  expect not is_ruled_out(List.filled(13, Size(1)), [1], [1])
}

test "a dead end never rules out rooms in which a division fits" (seed: u32) {
  var rng = random.new(seed)
  for _ in 0..20 {
    sizes: List<Size> = List.filled_by(rng.between(2, 6), _ => rng.below(20))
    tried: List<Size> = List.filled_by(rng.between(1, 3), _ => rng.below(30))
    if some_division_fits(sizes, tried) { continue }

    free: List<Size> = tried.map(room => rng.between(room / 2, room + 8))
    if some_division_fits(sizes, free) { expect not is_ruled_out(sizes, tried, free) }
  }
}

test "a dead end watches as many rooms as there can be tablets" {
  sizes = List.filled(12, Size(10))
  tried = List.filled(11, Size(10)) + List.filled(9, Size(9))
  expect is_ruled_out(sizes, tried, tried)
  expect not is_ruled_out(sizes, tried, List.filled(12, Size(10)))
}
