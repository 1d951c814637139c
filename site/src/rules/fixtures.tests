// The hospitals that the tests draw by hand. Those that come from a seed are in generated.tests.
import ./builders { between, built, elevators, hall, named, past_the_lobby, side_of }
import ./compass { Heading }
import ./parts {
  Block, Corridor, Destination, DestinationId, Elevator, Junction, JunctionId, Spot, Stop, Wording,
  Zone,
}
import ./plan { Plan }

pub const door = JunctionId(1)
pub const lobby = JunctionId(2)
pub const lifts = JunctionId(3)
pub const shop = JunctionId(4)
pub const landing = JunctionId(5)
pub const upper_lifts = JunctionId(6)
pub const ward = JunctionId(7)

pub const lobby_sign = Spot { junction: lobby, side: :south }

pub const pharmacy = DestinationId(1)
pub const maternity = DestinationId(2)

// It has no signs yet. The elevator's doors are to the west on level 1, and the north on level 2.
//
//     Level 2   upper_lifts --- landing --- ward (Maternity, in the blue zone)
//                                  # stairs
//     Level 1         lifts ---- lobby ---- shop (Pharmacy)
//                                  |
//                                 door
pub fn two_storeys() -> Plan {
  var plan = Plan("Two storeys")
  for junction in [
    Junction { ..hall(0, 0), entrance: :south },
    hall(0, 20),
    Junction { ..hall(-20, 20), stop: Stop { elevator: :a, doors: :west } },
    hall(20, 20),
    hall(0, 30, level: 2),
    hall(-20, 30, level: 2, lift: :a),
    hall(20, 30, level: 2, zone: :blue),
  ] {
    _ = plan.add_junction(junction)
  }

  for (from, to) in [
    (door, lobby),
    (lobby, lifts),
    (lobby, shop),
    (upper_lifts, landing),
    (landing, ward),
  ] {
    plan.join(Corridor { from, to })
  }

  plan.join(Corridor { from: lobby, to: landing, has_stairs: true })
  plan.put_destination(pharmacy, Destination {
    wording: Wording { english: "Pharmacy", french: "Pharmacie" },
    junction: shop,
  })

  plan.put_destination(maternity, Destination {
    wording: Wording { english: "Maternity", french: "Maternité" },
    junction: ward,
  })

  plan
}

pub const to_pharmacy = Block { subject: :destination(pharmacy) }
pub const to_maternity = Block { subject: :destination(maternity) }
pub const step_free_to_maternity = Block { subject: :destination(maternity), is_step_free: true }
pub const to_blue_zone = Block { subject: :zone(:blue) }
pub const to_elevator = Block { subject: :elevator(:a) }

// The lobby's sign offers both elevators, and each hall's sign has its own. Their doors are all on
// the north.
//
//     Level 2   5 West Landing (A)                6 East Landing (B)
//                     |
//               7 Ward (Maternity)
//
//     Level 1   3 West Hall (A) ---- 2 Lobby ---- 4 East Hall (B)
//                                       |
//                                    1 Door
pub fn towers() -> Plan {
  var plan = Plan("Towers")
  for junction in [
    Junction { ..hall(0, 0), name: "Door", entrance: :south },
    Junction { ..hall(0, 20), name: "Lobby" },
    Junction { ..hall(-20, 20, lift: :a), name: "West Hall" },
    Junction { ..hall(20, 20, lift: :b), name: "East Hall" },
    Junction { ..hall(-20, 20, level: 2, lift: :a), name: "West Landing" },
    Junction { ..hall(20, 20, level: 2, lift: :b), name: "East Landing" },
    Junction { ..hall(-20, 0, level: 2), name: "Ward" },
  ] {
    _ = plan.add_junction(junction)
  }

  for (from, to) in [(1, 2), (2, 3), (2, 4), (5, 7)] { plan.join(between(from, to)) }
  plan.put_destination(maternity, Destination {
    wording: Wording { english: "Maternity", french: "Maternité" },
    junction: ward,
  })

  plan.put_sign(side_of(2, :south), elevators([:a, :b]))
  plan.put_sign(side_of(3, :east), elevators([:a]))
  plan.put_sign(side_of(4, :west), elevators([:b]))
  plan
}

// The corridor from the door (1) to Maternity (2) crosses the one from 3 to 4, at 20 m north.
pub fn crossed_corridors(west_level: Int = 1, east_level: Int = 1) -> Plan {
  var plan = Plan("Crossed")
  for junction in [
    Junction { ..hall(0, 0), entrance: :south },
    hall(0, 40),
    hall(-20, 20, level: west_level),
    hall(20, 20, level: east_level),
  ] {
    _ = plan.add_junction(junction)
  }

  plan.join(between(1, 2))
  plan.join(between(3, 4))
  plan.put_destination(maternity, Destination {
    wording: Wording { english: "Maternity", french: "Maternité" },
    junction: JunctionId(2),
  })

  plan
}

// Eight corridors leave J1, each for a ward that's named by its bearing, as "Ward 90" is to the
// east. The sign on each side of J1 lists them all.
pub fn crossroads() -> Plan {
  var plan = Plan("Crossroads")
  middle = plan.add_junction(hall(0, 0))
  for index, (east, north) in [
    (0, 9), (9, 9), (9, 0), (9, -9), (0, -9), (-9, -9), (-9, 0), (-9, 9),
  ] {
    junction = plan.add_junction(hall(east, north))
    plan.join(Corridor { from: middle, to: junction })
    id = plan.next_destination_id()
    wording = Wording { english: "Ward {index * 45}", french: "Unité {index * 45}" }
    plan.put_destination(id, Destination { wording, junction })
    for side in Heading.all {
      plan.add_block(Block { subject: :destination(id) }.at(Spot { junction: middle, side }))
    }
  }

  plan
}

// It has no signs yet. Junctions 4 to 7 are the blue zone.
//
//     Level 2   10 Maternity --- 9 (A) --- 11 Pediatrics
//
//     Level 1                    8 (A)     5 Laboratory
//                                |         |
//                3 Emergency --- 2 ------- 4 --- 7 Pharmacy
//                                |         |
//                                1 Door    6 Imaging
pub fn clinic(emergency_at: Int = 3) -> Plan {
  built(
    [
      Junction { ..hall(0, 0), entrance: :south },
      hall(0, 20),
      hall(-20, 20),
      hall(20, 20, zone: :blue),
      hall(20, 45, zone: :blue),
      hall(20, 0, zone: :blue),
      hall(40, 20, zone: :blue),
      hall(0, 45, lift: :a),
      hall(0, 45, level: 2, lift: :a),
      hall(-20, 45, level: 2),
      hall(20, 45, level: 2),
    ],
    [(1, 2), (2, 3), (2, 4), (4, 5), (4, 6), (4, 7), (2, 8), (9, 10), (9, 11)],
    [
      ("Emergency", emergency_at), ("Laboratory", 5), ("Imaging", 6), ("Pharmacy", 7),
      ("Maternity", 10), ("Pediatrics", 11),
    ],
  )
}

// The lobby's sign has all five names, and each hall's has its own elevator.
//
//     Level 2   5 Maternity, Pediatrics (A) ------- 6 Cardiology, Dialysis (B)
//
//     Level 1   3 (A) ---- 2 Admitting ------------ 4 (B)
//                          |
//                          1 Door
pub fn two_shafts(west: Int = -25, east: Int = 30) -> Plan {
  var plan = built(
    [
      Junction { ..hall(0, 0), entrance: :south },
      hall(0, 20),
      hall(west, 20, lift: :a),
      hall(east, 20, lift: :b),
      hall(west, 20, level: 2, lift: :a),
      hall(east, 20, level: 2, lift: :b),
    ],
    [(1, 2), (2, 3), (2, 4), (5, 6)],
    [("Admitting", 2), ("Maternity", 5), ("Pediatrics", 5), ("Cardiology", 6), ("Dialysis", 6)],
  )

  names = plan.destinations.map((id, _) => Block { subject: :destination(id) })
  plan.put_sign(side_of(2, :south), names)
  plan.put_sign(side_of(3, :east), elevators([:a]))
  plan.put_sign(side_of(4, :west), elevators([:b]))
  plan
}

// Pharmacy's easiest route from the lobby is the diagonal. Junctions 4 and 7 are the blue zone.
//
//     6 Scan (Imaging) ------- 3 Main Hall --- 4 Corner (Pharmacy) --- 7 Lab (Laboratory)
//                              |             /
//     5 Triage (Emergency) --- 2 Lobby -----
//                              |
//                              1 Door
pub fn loop_clinic() -> Plan {
  var plan = built(
    [
      Junction { ..hall(0, 0), name: "Door", entrance: :south },
      Junction { ..hall(0, 20), name: "Lobby" },
      Junction { ..hall(0, 60), name: "Main Hall" },
      Junction { ..hall(30, 60, zone: :blue), name: "Corner" },
      Junction { ..hall(-20, 20), name: "Triage" },
      Junction { ..hall(-20, 60), name: "Scan" },
      Junction { ..hall(60, 60, zone: :blue), name: "Lab" },
    ],
    [(1, 2), (2, 3), (2, 4), (2, 5), (3, 4), (3, 6), (4, 7)],
    [("Emergency", 5), ("Imaging", 6), ("Pharmacy", 4), ("Laboratory", 7)],
  )

  plan.most_lines = 9
  plan.put_sign(
    side_of(2, :south),
    plan.destinations.map((id, _) => Block { subject: :destination(id) }),
  )
  plan.add_block(named(plan, "Imaging").at(side_of(3, :south)))
  plan.add_block(named(plan, "Laboratory").at(side_of(4, :south_west)))
  plan
}

// Each level has a row of junctions, with a room to the north and a ward to the south of each. The
// third north room has elevator A and the fifth has B. Junction 1 is inside the west doors.
pub fn tower_block(levels: Int = 5, row: Int = 7) -> Plan {
  var junctions = List<Junction>(), corridors = List<(Int, Int)>(), names = List<(Text, Int)>()
  for level in 1..=levels {
    for i in 0..row {
      zone: Zone? = if i < 2 { :blue } else if i >= row - 2 { :green } else { none }
      lift = if i >= 2 and i % 2 == 0 and i < row - 2 { Elevator.all.get(i / 2 - 1) } else { none }
      doors: Heading? = match (level, i) {
        (1, 0) => :west
        (1, _) if i == row - 1 => :east
        else => none
      }

      is_way_in = level == 1 and i == row / 2
      id = junctions.size + 1
      junctions.push(Junction { ..hall(25 * i, 0, level: level, zone: zone), entrance: doors })
      junctions.push(hall(25 * i, 20, level: level, zone: zone, lift: lift))
      junctions.push(Junction {
        ..hall(25 * i, -20, level: level, zone: zone),
        entrance: if is_way_in { :south } else { none },
      })

      if i > 0 { corridors.push((id - 3, id)) }
      corridors.extend([(id, id + 1), (id, id + 2)])
      if not is_way_in {
        names.push((if id == 1 { "Emergency" } else { "Ward {level}.{i + 1}" }, id + 2))
      }
    }
  }

  var plan = built(junctions, corridors, names)
  plan.most_lines = 9
  plan
}

// The builder wrote this file of the example before a line's corridor could be chosen.
pub const old_example: [u8] = embed "../golden/example_before_choices.json"

// 3 Store is 30 m east of the corridor from the door to the lobby, and joined to nothing.
pub fn lone_store() -> Plan {
  past_the_lobby([Junction { ..hall(30, 10), name: "Store" }], [], [])
}
