import random
import ../sentences { block_label, clash_warning }
import ./builders { between, hall, mended }
import ./compass { bearing, heading_for }
import ./generated { elevator_maze, hospital, with_choices }
import ./parts { Placement }
import ./slow_visitor { runs_of }
import ./survey { Survey }
import ./plan { Plan }

fn warnings_of(plan: Plan, about: Str) -> List<Text> {
  clashes_in(Signage(plan))
    .map(clash => clash_warning(plan, clash))
    .filter(it => it.contains(about))
    .sorted()
}

// Solves for how far along each corridor their two lines meet.
fn meet_midway(plan: Plan, one: Corridor, other: Corridor) -> Bool {
  ends = [one.from, one.to, other.from, other.to].map(id => plan.junctions[id])
  (x, y) = (ends.map(it => F64(it.point.east)), ends.map(it => F64(it.point.north)))
  slant = (x[0] - x[1]) * (y[2] - y[3]) - (y[0] - y[1]) * (x[2] - x[3])
  ends.all(it => it.level == ends[0].level)
    and slant != 0.0
    and 0.0 < ((x[0] - x[2]) * (y[2] - y[3]) - (y[0] - y[2]) * (x[2] - x[3])) / slant < 1.0
    and 0.0 < ((x[0] - x[2]) * (y[0] - y[1]) - (y[0] - y[2]) * (x[0] - x[1])) / slant < 1.0
}

// On so small a grid, many corridors share an end, touch or overlap.
test "just the pairs of corridors that cross on one level are warned of, once each" (seed: u64) {
  var rng = random.new(seed), plan = Plan("Generated")
  scale = [1, 10, 1000][rng.below(3)]
  for _ in 0..14 {
    (east, north) = ((rng.below(5) - 2) * scale, (rng.below(5) - 2) * scale)
    _ = plan.add_junction(hall(east, north, level: 1 + rng.below(4) / 3)) catch _ { continue }
  }

  for _ in 0..30 {
    corridor = between(rng.below(14) + 1, rng.below(14) + 1)
    plan.join(Corridor { ..corridor, has_stairs: rng.below(4) == 0 }) catch _ { continue }
  }

  var expected = List<Text>()
  for at, one in plan.corridors {
    for other in plan.corridors[at + 1..].filter(it => meet_midway(plan, one, it)) {
      expected.push(
        "The corridor from {Int(one.from)} to {Int(one.to)} crosses the corridor from {Int(other.from)} to {Int(other.to)}. Put a junction there."
      )
    }
  }

  expect warnings_of(plan, "crosses") == expected.sorted()
}

// Whether the map of a junction's level has its centre inside the walls of a corridor that runs
// past it. The walls are 31 units apart, at 5 to the metre.
fn is_drawn_on(plan: Plan, id: JunctionId, corridor: Corridor) -> Bool {
  junction = plan.junctions[id]
  (from, to) = (plan.junctions[corridor.from], plan.junctions[corridor.to])
  if corridor.touches(id) or not [from.level, to.level].has(junction.level) { return false }
  (x, y) =
    (F64(junction.point.east - from.point.east), F64(junction.point.north - from.point.north))
  (run, rise) = (F64(to.point.east - from.point.east), F64(to.point.north - from.point.north))
  share = (x * run + y * rise) / (run * run + rise * rise)
  radius = 31.0 / 5.0 / 2.0
  if 0.0 < share < 1.0 and (x - share * run).hypot(y - share * rise) <= radius { return true }

  // At an end on this level, it runs past if another corridor carries on from there.
  [(corridor.from, x.hypot(y)), (corridor.to, (x - run).hypot(y - rise))].any(((end, metres)) => {
    metres <= radius
      and plan.junctions[end].level == junction.level
      and plan.corridors.count(it => it.touches(end)) > 1
      and not plan.corridors.any(it => it.joins(end, id))
  })
}

test "just the junctions that the map draws on a corridor, unjoined, are warned of" (seed: u64) {
  var rng = random.new(seed), plan = Plan("Generated")
  for _ in 0..16 {
    junction = hall(rng.below(25), rng.below(25), level: 1 + rng.below(3))
    _ = plan.add_junction(junction) catch _ { continue }
  }

  for _ in 0..12 {
    corridor = between(rng.below(16) + 1, rng.below(16) + 1)
    plan.join(Corridor { ..corridor, has_stairs: rng.below(4) == 0 }) catch _ { continue }
  }

  expected = plan.corridors.flat_map(corridor => {
    plan.junctions.keys()
      .filter(id => is_drawn_on(plan, id, corridor))
      .map(id => Clash.unjoined(id, corridor))
  })

  expect clashes_in(Signage(plan)).filter(it => it is :unjoined(_, _)) == expected
}

// Half of these have had their missing lines added since their corridors were chosen.
fn hospital_with_choices(seed: u64) -> Plan {
  plan = with_choices(if seed % 2 == 0 { hospital(seed) } else { elevator_maze(seed) }, seed)
  if seed / 2 % 2 == 0 { mended(plan) } else { plan }
}

test "just the chosen lines that some pick comes back from are warned of, once each" (seed: u64) {
  plan = hospital_with_choices(seed)
  survey = Survey(plan)
  var placements = Set<Placement>()
  for run in survey.trails.flat_map(trail => runs_of(plan, survey, trail.visit)) {
    // A run that circles ends with a move that it has made before, and goes on as it did then.
    lap = match (run.ending, run.moves.last()) {
      (:circles(_), some(last)) => run.moves[run.moves.find(last) else panic("it's there")..]
      else => run.moves[..0]
    }

    for i, move in run.moves {
      placement = run.followed[i] else continue
      is_along =
        move.way.ride() is none and plan.chosen_corridors.get(placement) == move.way.to.junction
      comes_back = (run.moves[i..] + lap).any(it => it.way.to.junction == placement.spot.junction)
      if is_along and comes_back { placements.add(placement) }
    }
  }

  expected = placements.keys().map(placement => {
    "Visitors who follow {block_label(plan, placement.block)} on {placement.spot.code()} along its chosen corridor come back to that junction. Choose a corridor on the later signs too."
  })

  expect warnings_of(plan, "come back") == expected.sorted()
}

test "just the lines whose arrow fits two corridors are warned of, followed or not" (seed: u64) {
  plan = hospital_with_choices(seed)
  var expected = List<Text>()
  for spot, panel in Signage(plan).panels {
    here = plan.junctions[spot.junction].point
    for line in panel.lines() {
      heading = heading_for(spot.side, line.pointer.arrow() else continue)
      fitting = plan.junctions.count((id, it) => {
        plan.are_joined(spot.junction, id) and bearing(here, it.point) == heading
      })

      if fitting < 2 { continue }
      expected.push(
        "The arrow for {block_label(plan, line.block)} on {spot.code()} could mean two corridors. Move a junction so that they run apart."
      )
    }
  }

  expect warnings_of(plan, "two corridors") == expected.sorted()
}
