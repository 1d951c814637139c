import random
import ../sentences { clash_warning }
import ./compass { Point }
import ./fixtures { between }
import ./parts { Junction }

// Solves for how far along each corridor their two lines meet.
fn meet_midway(plan: Plan, one: Corridor, other: Corridor) -> Bool {
  ends = [one.from, one.to, other.from, other.to].map(id => plan.junctions[id])
  (x, y) = (ends.map(it => F64(it.point.east)), ends.map(it => F64(it.point.north)))
  slant = (x[0] - x[1]) * (y[2] - y[3]) - (y[0] - y[1]) * (x[2] - x[3])
  ends.all(it => it.level == ends[0].level)
    and slant != 0.0
    and 0.0 < ((x[0] - x[2]) * (y[2] - y[3]) - (y[0] - y[2]) * (x[2] - x[3])) / slant < 1.0
    and 0.0 < ((x[0] - x[2]) * (y[0] - y[1]) - (y[0] - y[2]) * (x[0] - x[1])) / slant < 1.0
}

// On so small a grid, many corridors share an end, touch or overlap.
test "just the pairs of corridors that cross on one level are warned of, once each" (seed: u64) {
  var rng = random.new(seed), plan = Plan("Generated")
  scale = [1, 10, 1000][rng.below(3)]
  for _ in 0..14 {
    point = Point { east: (rng.below(5) - 2) * scale, north: (rng.below(5) - 2) * scale }
    _ = plan.add_junction(Junction { name: "Hall", level: 1 + rng.below(4) / 3, point }) catch _ {
      continue
    }
  }

  for _ in 0..30 {
    corridor = between(rng.below(14) + 1, rng.below(14) + 1)
    plan.join(Corridor { ..corridor, has_stairs: rng.below(4) == 0 }) catch _ { continue }
  }

  var expected = List<Text>()
  for at, one in plan.corridors {
    for other in plan.corridors[at + 1..].filter(it => meet_midway(plan, one, it)) {
      expected.push(
        "The corridor from {Int(one.from)} to {Int(one.to)} crosses the corridor from {Int(other.from)} to {Int(other.to)}. Put a junction there."
      )
    }
  }

  warnings = clashes_in(plan).map(clash => clash_warning(plan, clash))
  expect warnings.filter(it => it.contains("crosses")).sorted() == expected.sorted()
}
