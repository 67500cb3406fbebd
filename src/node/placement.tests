import random
import ./helpers { share, some_division_fits }
import ./plan { Plan }

fn loads(placement: Placement) -> List<Size> { placement.given.map(each => each.bytes()) }

test "with room, the plan is followed, and the first survivor gets the largest share" {
  placement = place([share([5, 1]), share([4, 3])], [100, 100, 100])
  expect placement.given == [share([4, 3]), share([5, 1]), share([])]
}

test "what overflows a survivor is spread over the others" {
  expect loads(place([share([30, 20, 19])], [30, 100, 100])) == [30, 20, 19]
}

test "a share that has no survivor is spread over them all" {
  expect loads(place([share([10]), share([9]), share([4, 3])], [100, 100])) == [13, 13]
}

test "the plan is set aside if only another division fits" {
  placement = place([share([6, 5]), share([10])], [15, 6])
  expect loads(placement) == [15, 6] and placement.leftover == share([])
}

test "twelve tablets with bytes are searched, and thirteen aren't" {
  twelve: List<Size> = [600, 500, 500] + List.filled(9, Size(1))
  expect place([share(twelve + [0, 0])], [1090, 990]).leftover == share([])
  expect place([share(twelve + [1])], [1090, 990]).leftover == share([500])
}

test "what fits nowhere is left over" {
  expect place([share([10, 2])], [9, 9]).leftover == share([10])
  expect place([share([0])], []).leftover == share([0])
}

fn random_plan(edit rng: random.Rng, sizes: [Size]) -> List<Share> {
  Plan(share(sizes).tablets, rng.between(1, 4)).shares
}

test "something is left over only if no division fits" (seed: u32) {
  var rng = random.new(seed)
  for _ in 0..20 {
    sizes: List<Size> = List.filled_by(rng.between(1, 7), _ => rng.below(20))
    survivors = rng.below(5)
    free: List<Size> =
      List.filled_by(survivors, _ => rng.between(0, 2 * sizes.sum() / survivors + 2))
    placement = place(random_plan(edit rng, sizes), free)
    expect placement.leftover.tablets.is_empty() == some_division_fits(sizes, free)
  }
}

// The rooms are made to measure for one division, and hidden among others that are too small.
test "twelve tablets that fit are placed, beside any empty ones and any survivors" (seed: u32) {
  var rng = random.new(seed)
  sizes: List<Size> = List.filled_by(12, _ => rng.between(100, 999))
  var free: List<Size> = List.filled(rng.between(2, 12), 0)
  for bytes in sizes { free[rng.below(free.size)] += bytes }
  for _ in 0..each(0, 990) { free.push(rng.below(100)) }
  rng.shuffle(edit free)

  shares = random_plan(edit rng, sizes + List.filled(rng.below(20), Size(0)))
  expect place(shares, free).leftover.tablets.is_empty()
}
