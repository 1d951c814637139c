import random
import ./builders { add_along, hall, side_of }
import ./fixtures { door, lifts, lobby, shop, to_elevator, to_pharmacy, two_storeys }

// The far end of each corridor from a junction, and whether it has stairs.
fn corridors_from(plan: Plan, id: JunctionId) -> List<(JunctionId, Bool)> {
  plan.corridors
    .filter(it => it.touches(id))
    .map(it => (if it.from == id { it.to } else { it.from }, it.has_stairs))
}

test "both halves of a corridor that's split have stairs if it had" {
  has_stairs = each(false, true)
  var plan = two_storeys()
  plan.set_stairs(lobby, shop, has_stairs)
  middle = place_junction(edit plan, 1, Point { east: 10, north: 20 })
  expect corridors_from(plan, middle) == [(lobby, has_stairs), (shop, has_stairs)]
  expect corridors_from(plan, shop) == [(middle, has_stairs)]
}

test "a block at either end of a corridor that's split keeps to the near half" {
  var plan = two_storeys()
  (near, far) = (side_of(2, :south), side_of(4, :west))
  for (spot, block, far_end) in [
    (near, to_pharmacy, shop),
    (near, to_elevator, lifts),
    (far, to_elevator, lobby),
  ] {
    add_along(edit plan, block.at(spot), far_end)
  }

  middle = place_junction(edit plan, 1, Point { east: 10, north: 20 })
  expect plan.chosen_corridor(to_pharmacy.at(near)) == middle
  expect plan.chosen_corridor(to_elevator.at(far)) == middle
  expect plan.chosen_corridor(to_elevator.at(near)) == lifts
}

test "stairs keep both halves when they're split along with a corridor beside them" {
  var plan = two_storeys()
  beside = extend(edit plan, lobby, 1, Point { east: 20, north: 26 }, true)
  middle = place_junction(edit plan, 1, Point { east: 5, north: 20 })
  expect corridors_from(plan, middle) == [(lobby, true), (shop, false), (beside, true)]
}

test "a corridor that's drawn along stairs doesn't make them step-free" {
  var plan = two_storeys()
  plan.set_stairs(lobby, shop, true)
  middle = extend(edit plan, lobby, 1, Point { east: 10, north: 20 }, false)
  expect corridors_from(plan, middle) == [(lobby, true), (shop, true)]
}

test "a junction doesn't split stairs that are on their way to another level" {
  var plan = two_storeys()
  beside = place_junction(edit plan, each(1, 2), Point { east: 0, north: 25 })
  expect corridors_from(plan, beside) == [] and plan.corridors == two_storeys().corridors
}

test "a new corridor has stairs just when they're asked for, on any level" {
  (level, has_stairs) = (each(1, 2), each(false, true))
  var plan = two_storeys()
  added = extend(edit plan, door, level, Point { east: 30, north: 0 }, has_stairs)
  expect corridors_from(plan, added) == [(door, has_stairs)]
}

test "however corridors overlap, splitting them loses no stairs" (seed: u64) {
  var rng = random.new(seed), plan = Plan("Narrow")
  ids = [0, 1, 2, 4, 5, 6].map(n => plan.add_junction(hall(n * 10, rng.below(7) - 3)))
  for _ in 0..8 {
    (from, to) = (ids[rng.below(6)], ids[rng.below(6)])
    plan.join(Corridor { from, to, has_stairs: rng.below(2) == 0 }) catch _ { continue }
  }

  stairs = plan.corridors.filter(it => it.has_stairs)
  middle = place_junction(edit plan, 1, Point { east: 30, north: 0 })
  halves = corridors_from(plan, middle)
  for it in stairs {
    expect plan.corridors.has(it) or (halves.has((it.from, true)) and halves.has((it.to, true)))
  }
}
