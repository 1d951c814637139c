// Checks whole surveys of generated hospitals against the plan itself, without the atlas.
import ./compass { Heading, Point, bearing }
import ./gaps { mend_all }
import ./parts {
  Block, Corridor, Destination, DestinationId, Elevator, Junction, JunctionId, Spot, Stop, Subject,
  Wording, Zone,
}
import random

// Two levels of three junctions by three, with corridors, stairs, zones and signs strewn about.
fn hospital(seed: u64) -> Plan {
  var rng = random.new(seed), plan = Plan("Generated")
  for n in 0..18 {
    _ = plan.add_junction(Junction {
      name: "Hall",
      level: n / 9 + 1,
      point: Point { east: n % 3 * 20 + n / 9, north: n / 3 % 3 * 20 },
      zone: Zone.all[..2].get(rng.below(5)),
      entrance: Heading.all.get(rng.below(50)),
      stop: Elevator.all[..2].get(rng.below(8))
        .map(elevator => Stop { elevator, doors: Heading.all[rng.below(8)] }),
    })
  }

  for _ in 0..30 {
    (from, step) = (rng.below(18) + 1, [1, 1, 3, 3, 2, 4, 9][rng.below(7)])
    corridor = Corridor {
      from: JunctionId(from),
      to: JunctionId(from + step),
      has_stairs: rng.below(4) == 0,
    }

    // Some run off the plan or are there already, and those are refused.
    plan.join(corridor) catch _ { continue }
  }

  var subjects: List<Subject> = [:zone(:blue), :zone(:green), :elevator(:a), :elevator(:b)]
  for n in 1..=3 {
    wording = Wording { english: "Ward {n}", french: "Unité {n}" }
    plan.put_destination(DestinationId(n), Destination {
      wording,
      junction: JunctionId(rng.below(18) + 1),
    })

    subjects.push(:destination(DestinationId(n)))
  }

  for _ in 0..rng.below(500) {
    spot = Spot { junction: JunctionId(rng.below(18) + 1), side: Heading.all[rng.below(8)] }
    plan.add_block(spot, Block { subject: subjects[rng.below(7)], is_step_free: rng.below(3) == 0 })
  }

  plan
}

fn can_pass(plan: Plan, a: JunctionId, b: JunctionId, is_step_free: Bool) -> Bool {
  (from, to) = (plan.junctions[a], plan.junctions[b])
  can_ride =
    from.stop is not none and from.stop?.elevator == to.stop?.elevator and from.level != to.level
  can_ride or plan.corridors.any(it => it.joins(a, b) and not (is_step_free and it.has_stairs))
}

fn is_reachable(plan: Plan, visit: Visit) -> Bool {
  var reached: List<JunctionId> = [visit.entrance.junction], done = 0
  while done < reached.size {
    for id, _ in plan.junctions {
      if not reached.has(id) and can_pass(plan, reached[done], id, visit.is_step_free) {
        reached.push(id)
      }
    }

    done += 1
  }

  reached.has(plan.destinations[visit.destination].junction)
}

test "every trail can be walked, and either arrives or is reported where it stops" (seed: u64) {
  plan = hospital(seed)
  survey = Survey(plan)
  expect survey.trails.size == plan.junctions.count((_, it) => it.entrance is not none) * 6
  for trail in survey.trails {
    var at = trail.visit.entrance.junction
    for step in trail.steps {
      expect can_pass(plan, at, step.way.to.junction, trail.visit.is_step_free)
      at = step.way.to.junction
    }

    reports =
      survey.gaps.filter((_, visits) => visits.has(trail.visit)).map((gap, _) => gap.at.junction)
    has_arrived = at == plan.destinations[trail.visit.destination].junction
    expect reports == if has_arrived { [] } else { [at] }
  }
}

test "after mending, a trail fails only if there's no route or an arrow is unclear" (seed: u64) {
  before = hospital(seed)
  var plan = copy before
  mend_all(edit plan)
  for spot, blocks in before.signs { expect plan.blocks_at(spot)[..blocks.size] == blocks }

  for gap, visits in Survey(plan).gaps {
    for visit in visits {
      match gap.remedy {
        :add(_, _) => panic("a missing block was left out")
        :separate_corridors | :separate_stops => expect is_reachable(plan, visit)
        :build_route => expect not is_reachable(plan, Visit { ..visit, is_step_free: false })
        :build_step_free_route => expect visit.is_step_free and not is_reachable(plan, visit)
      }
    }
  }
}
