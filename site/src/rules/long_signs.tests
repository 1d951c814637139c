// Hospitals whose panels are too long, or whose lines have a choice of corridors.
import random
import ./builders { between, built, elevators, hall, named, side_of }
import ./compass { Heading, Point }
import ./fixtures { elevator_maze, hospital }
import ./gaps { mend_all }
import ./parts {
  Block, Corridor, Destination, DestinationId, Elevator, Junction, JunctionId, Name, Stop, Wording,
  Zone,
}
import ./plan { Plan }

// It has no signs yet. Junctions 4 to 7 are the blue zone.
//
//     Level 2   10 Maternity --- 9 (A) --- 11 Pediatrics
//
//     Level 1                    8 (A)     5 Laboratory
//                                |         |
//                3 Emergency --- 2 ------- 4 --- 7 Pharmacy
//                                |         |
//                                1 Door    6 Imaging
pub fn clinic(emergency_at: Int = 3) -> Plan {
  built(
    [
      Junction { ..hall(0, 0), entrance: :south },
      hall(0, 20),
      hall(-20, 20),
      hall(20, 20, zone: :blue),
      hall(20, 45, zone: :blue),
      hall(20, 0, zone: :blue),
      hall(40, 20, zone: :blue),
      hall(0, 45, lift: :a),
      hall(0, 45, level: 2, lift: :a),
      hall(-20, 45, level: 2),
      hall(20, 45, level: 2),
    ],
    [(1, 2), (2, 3), (2, 4), (4, 5), (4, 6), (4, 7), (2, 8), (9, 10), (9, 11)],
    [
      ("Emergency", emergency_at), ("Laboratory", 5), ("Imaging", 6), ("Pharmacy", 7),
      ("Maternity", 10), ("Pediatrics", 11),
    ],
  )
}

// The lobby's sign has all five names, and each hall's has its own elevator.
//
//     Level 2   5 Maternity, Pediatrics (A) ------- 6 Cardiology, Dialysis (B)
//
//     Level 1   3 (A) ---- 2 Admitting ------------ 4 (B)
//                          |
//                          1 Door
pub fn two_shafts(west: Int = -25, east: Int = 30) -> Plan {
  var plan = built(
    [
      Junction { ..hall(0, 0), entrance: :south },
      hall(0, 20),
      hall(west, 20, lift: :a),
      hall(east, 20, lift: :b),
      hall(west, 20, level: 2, lift: :a),
      hall(east, 20, level: 2, lift: :b),
    ],
    [(1, 2), (2, 3), (2, 4), (5, 6)],
    [("Admitting", 2), ("Maternity", 5), ("Pediatrics", 5), ("Cardiology", 6), ("Dialysis", 6)],
  )

  names = plan.destinations.map((id, _) => Block { subject: :destination(id) })
  plan.put_sign(side_of(2, :south), names)
  plan.put_sign(side_of(3, :east), elevators([:a]))
  plan.put_sign(side_of(4, :west), elevators([:b]))
  plan
}

// Pharmacy's easiest route from the lobby is the diagonal. Junctions 4 and 7 are the blue zone.
//
//     6 Scan (Imaging) ------- 3 Main Hall --- 4 Corner (Pharmacy) --- 7 Lab (Laboratory)
//                              |             /
//     5 Triage (Emergency) --- 2 Lobby -----
//                              |
//                              1 Door
pub fn loop_clinic() -> Plan {
  var plan = built(
    [
      Junction { ..hall(0, 0), name: "Door", entrance: :south },
      Junction { ..hall(0, 20), name: "Lobby" },
      Junction { ..hall(0, 60), name: "Main Hall" },
      Junction { ..hall(30, 60, zone: :blue), name: "Corner" },
      Junction { ..hall(-20, 20), name: "Triage" },
      Junction { ..hall(-20, 60), name: "Scan" },
      Junction { ..hall(60, 60, zone: :blue), name: "Lab" },
    ],
    [(1, 2), (2, 3), (2, 4), (2, 5), (3, 4), (3, 6), (4, 7)],
    [("Emergency", 5), ("Imaging", 6), ("Pharmacy", 4), ("Laboratory", 7)],
  )

  plan.most_lines = 9
  plan.put_sign(
    side_of(2, :south),
    plan.destinations.map((id, _) => Block { subject: :destination(id) }),
  )
  plan.add_block(side_of(3, :south), named(plan, "Imaging"))
  plan.add_block(side_of(4, :south_west), named(plan, "Laboratory"))
  plan
}

// Chooses any corridor for about one block in every few.
pub fn with_choices(take plan: Plan, seed: u64) -> Plan {
  var rng = random.new(seed)
  rarity = 1 + rng.below(6)
  for spot in plan.signs.keys() {
    far_ends = plan.far_ends(spot.junction)
    for block in plan.blocks_at(spot) {
      if far_ends.is_empty() or rng.below(rarity) > 0 { continue }
      plan.choose_corridor(spot, block, far_ends[rng.below(far_ends.size)])
    }
  }

  plan
}

// Each level has a row of junctions, with a room to the north and a ward to the south of each. The
// third north room has elevator A and the fifth has B. Junction 1 is inside the west doors.
pub fn tower_block(levels: Int = 5, row: Int = 7) -> Plan {
  var junctions = List<Junction>(), corridors = List<(Int, Int)>(), names = List<(Text, Int)>()
  for level in 1..=levels {
    for i in 0..row {
      zone: Zone? = if i < 2 { :blue } else if i >= row - 2 { :green } else { none }
      lift = if i >= 2 and i % 2 == 0 and i < row - 2 { Elevator.all.get(i / 2 - 1) } else { none }
      doors: Heading? = match (level, i) {
        (1, 0) => :west
        (1, _) if i == row - 1 => :east
        else => none
      }

      is_way_in = level == 1 and i == row / 2
      id = junctions.size + 1
      junctions.push(Junction { ..hall(25 * i, 0, level: level, zone: zone), entrance: doors })
      junctions.push(hall(25 * i, 20, level: level, zone: zone, lift: lift))
      junctions.push(Junction {
        ..hall(25 * i, -20, level: level, zone: zone),
        entrance: if is_way_in { :south } else { none },
      })

      if i > 0 { corridors.push((id - 3, id)) }
      corridors.extend([(id, id + 1), (id, id + 2)])
      if not is_way_in {
        names.push((if id == 1 { "Emergency" } else { "Ward {level}.{i + 1}" }, id + 2))
      }
    }
  }

  var plan = built(junctions, corridors, names)
  plan.most_lines = 9
  plan
}

// A generated hospital with six destinations and a limit of three lines. Its missing lines are
// added, and then a few are lost or marked Keep.
pub fn busy_hospital(seed: u64) -> Plan {
  var rng = random.new(seed)
  var plan = if rng.below(2) == 0 { hospital(seed) } else { elevator_maze(seed) }
  plan.most_lines = 3
  share_left = rng.below(4)
  for spot in plan.signs.keys() {
    if rng.below(3) >= share_left { plan.remove_sign(spot) }
  }

  while plan.destinations.size < 6 {
    id = plan.next_destination_id()
    plan.put_destination(id, Destination {
      wording: Wording { english: "Clinic {Int(id)}", french: "Clinique {Int(id)}" },
      junction: JunctionId(1 + rng.below(18)),
      is_emergency: rng.below(8) == 0,
    })
  }

  mend_all(edit plan)
  for spot in plan.signs.keys() {
    plan.put_sign(spot, plan.blocks_at(spot).filter(_ => rng.below(30) > 0))
    for block in plan.blocks_at(spot) { plan.set_kept(spot, block, rng.below(15) == 0) }
  }

  plan
}
