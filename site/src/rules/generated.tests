// Hospitals that are made from a seed. Some tests name the seeds that once found a bug, so a change
// here has to draw the same random numbers in the same order.
import random
import ./builders { between, hall, side_of }
import ./compass { Heading }
import ./fixtures { maternity, to_blue_zone, to_maternity }
import ./gaps { mend_all }
import ./parts {
  Block, Corridor, Destination, DestinationId, Elevator, Junction, JunctionId, Spot, Stop, Subject,
  Wording, Zone,
}
import ./plan { Plan }

// Two levels of three junctions by three, with corridors, stairs, zones and signs strewn about.
pub fn hospital(seed: u64) -> Plan {
  var rng = random.new(seed), plan = Plan("Generated")
  for n in 0..18 {
    _ = plan.add_junction(Junction {
      ..hall(n % 3 * 20 + n / 9, n / 3 % 3 * 20, level: n / 9 + 1),
      zone: Zone.all[..2].get(rng.below(5)),
      entrance: Heading.all.get(rng.below(50)),
      stop: Elevator.all[..2].get(rng.below(8))
        .map(elevator => Stop { elevator, doors: Heading.all[rng.below(8)] }),
    })
  }

  for _ in 0..30 {
    (from, step) = (rng.below(18) + 1, [1, 1, 3, 3, 2, 4, 9][rng.below(7)])
    corridor = Corridor {
      from: JunctionId(from),
      to: JunctionId(from + step),
      has_stairs: rng.below(4) == 0,
    }

    // Some run off the plan or are there already, and those are refused.
    plan.join(corridor) catch _ { continue }
  }

  var subjects: List<Subject> = [:zone(:blue), :zone(:green), :elevator(:a), :elevator(:b)]
  for n in 1..=3 {
    wording = Wording { english: "Ward {n}", french: "Unité {n}" }
    plan.put_destination(DestinationId(n), Destination {
      wording,
      junction: JunctionId(rng.below(18) + 1),
    })

    subjects.push(:destination(DestinationId(n)))
  }

  for _ in 0..rng.below(500) {
    spot = Spot { junction: JunctionId(rng.below(18) + 1), side: Heading.all[rng.below(8)] }
    block = Block { subject: subjects[rng.below(7)], is_step_free: rng.below(3) == 0 }
    plan.add_block(block.at(spot))
  }

  plan
}

// Two levels of three junctions by three, where most signs list a few of four elevators. Visitors
// have to pick again and again, and are often sent back.
pub fn elevator_maze(seed: u64) -> Plan {
  var rng = random.new(seed), plan = Plan("Generated")
  for level in 1..=2 {
    var shafts = List.filled_by(9, n => Elevator.all[..4].get(n))
    rng.shuffle(edit shafts)

    // This may give an elevator two stops on the level, or none.
    shafts[0] = Elevator.all[..4].get(rng.below(12))
    for n, shaft in shafts {
      _ = plan.add_junction(Junction {
        ..hall(n % 3 * 20, n / 3 * 20, level: level, lift: shaft),
        zone: Zone.all[..1].get(rng.below(4)),
        entrance: if level == 1 and n == 1 { :south } else { none },
      })
    }
  }

  for n in 0..18 {
    for (step, has_room) in [(1, n % 3 < 2), (3, n % 9 < 6)] {
      if has_room and rng.below(6) > 0 {
        plan.join(Corridor { ..between(n + 1, n + 1 + step), has_stairs: rng.below(10) == 0 })
      }
    }
  }

  plan.put_destination(maternity, Destination {
    wording: Wording { english: "Maternity", french: "Maternité" },
    junction: JunctionId(10 + rng.below(9)),
  })

  for junction in 1..=18 {
    for side in [Heading.north, :east, :south, :west] {
      spot = side_of(junction, side)
      if rng.below(12) == 0 { continue }
      for _ in 0..=rng.below(3) {
        subject = Subject.elevator(Elevator.all[rng.below(4)])
        plan.add_block(Block { subject, is_step_free: rng.below(8) == 0 }.at(spot))
      }

      if rng.below(15) == 0 { plan.add_block(to_blue_zone.at(spot)) }
      if rng.below(15) < (if junction > 9 { 14 } else { 1 }) {
        plan.add_block(to_maternity.at(spot))
      }
    }
  }

  plan
}

// A generated hospital with six destinations and a limit of three lines. Its missing lines are
// added, and then a few are lost or marked Keep.
pub fn busy_hospital(seed: u64) -> Plan {
  var rng = random.new(seed)
  var plan = if rng.below(2) == 0 { hospital(seed) } else { elevator_maze(seed) }
  plan.most_lines = 3
  share_left = rng.below(4)
  for spot in plan.signs.keys() {
    if rng.below(3) >= share_left { plan.remove_sign(spot) }
  }

  while plan.destinations.size < 6 {
    id = plan.next_destination_id()
    plan.put_destination(id, Destination {
      wording: Wording { english: "Clinic {Int(id)}", french: "Clinique {Int(id)}" },
      junction: JunctionId(1 + rng.below(18)),
      is_emergency: rng.below(8) == 0,
    })
  }

  mend_all(edit plan)
  for spot in plan.signs.keys() {
    plan.put_sign(spot, plan.blocks_at(spot).filter(_ => rng.below(30) > 0))
    for block in plan.blocks_at(spot) { plan.set_kept(block.at(spot), rng.below(15) == 0) }
  }

  plan
}

// Chooses any corridor for about one block in every few.
pub fn with_choices(take plan: Plan, seed: u64) -> Plan {
  var rng = random.new(seed)
  rarity = 1 + rng.below(6)
  for spot in plan.signs.keys() {
    far_ends = plan.far_ends(spot.junction)
    for block in plan.blocks_at(spot) {
      if far_ends.is_empty() or rng.below(rarity) > 0 { continue }
      plan.choose_corridor(block.at(spot), far_ends[rng.below(far_ends.size)])
    }
  }

  plan
}
