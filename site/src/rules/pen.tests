import random
import ./builders { between, hall, past_the_lobby }
import ./clashes { clashes_in }
import ./parts { Corridor }
import ./signage { Signage }

fn slanting() -> Plan { past_the_lobby([hall(60, 50)], [(2, 3)], []) }

test "a click goes to its grid point, unless that would miss the corridor or change its arrow" {
  for (east, north, expected) in [
    (41.0, 1.0, (40, 0)),  // The open floor.
    (26.0, 33.0, (25, 35)),
    (27.0, 36.9, (25, 35)),
    (17.6, 25.7, (16, 28)),  // The grid point (20, 25) is off the corridor.
    (15.0, 26.0, (14, 27)),  // The grid point (15, 25) is east of the lobby, and not north-east.
  ] {
    point = point_for(slanting(), 1, Place { east, north }) else panic("it's on the plan")
    expect (Int(point.east), Int(point.north)) == expected
  }
}

test "a click beside a junction splits only the corridor that it's on" {
  var plan = past_the_lobby([hall(2, 42), hall(2, 70), hall(-30, 42)], [(3, 4), (3, 5)], [])
  id = draw(edit plan, none, 1, Place { east: 2.0, north: 46.0 })
  expect plan.far_ends(id) == [JunctionId(3), JunctionId(4)] and clashes_in(Signage(plan)) == []
}

test "a corridor that only the drawn width reaches is split after the new one is added" {
  var plan = past_the_lobby([hall(60, 50), hall(25, 70)], [(2, 3)], [])
  _ = draw(edit plan, JunctionId(4), 1, Place { east: 26.0, north: 33.0 })
  expect plan.corridors == [between(1, 2), between(4, 5), between(2, 5), between(3, 5)]
}

test "a click anywhere on a level corridor splits it, whatever else is there" (seed: u64) {
  var rng = random.new(seed), plan = Plan("Generated")
  size = [20, 60, 3990][rng.below(3)]
  for n in 0..8 {
    junction = hall(rng.below(size) - size / 2, rng.below(size) - size / 2, level: 1 + n / 7)
    _ = plan.add_junction(junction) catch _ { continue }
  }

  for _ in 0..8 {
    corridor = between(rng.below(8) + 1, rng.below(8) + 1)
    plan.join(Corridor { ..corridor, has_stairs: rng.below(3) == 0 }) catch _ { continue }
  }

  for corridor in plan.corridors {
    (from, to) = (plan.junctions[corridor.from], plan.junctions[corridor.to])
    (run, rise) = (F64(to.point.east - from.point.east), F64(to.point.north - from.point.north))
    (along, across) = (0.01 + 0.98 * rng.float(), (rng.float() - 0.5) * 6.199 / run.hypot(rise))
    click = Place {
      east: F64(from.point.east) + along * run + across * rise,
      north: F64(from.point.north) + along * rise - across * run,
    }

    var drawn = copy plan
    start = plan.junctions.keys().filter(it => plan.junctions[it].level == 1).get(rng.below(10))
    id = draw(edit drawn, start, 1, click) catch refusal {
      expect refusal == :crowded
      continue
    }

    if start is some(chosen) { expect drawn.are_joined(chosen, id) }
    climbs = from.level != to.level
    expect drawn.are_joined(corridor.from, corridor.to) == climbs
    if climbs { continue }
    for end in [corridor.from, corridor.to] {
      expect drawn.corridors.any(
        it => it.joins(end, id) and (it.has_stairs or not corridor.has_stairs)
      )
    }
  }
}
