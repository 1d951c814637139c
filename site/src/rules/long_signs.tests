// Hospitals whose panels are too long.
import ./compass { Point }
import ./fixtures { between, side_of }
import ./gaps { mend_all }
import ./parts {
  Block, Corridor, Destination, DestinationId, Elevator, Junction, JunctionId, Name, Stop, Wording,
  Zone,
}
import ./plan { Plan }

pub fn hall(level: Int, east: Int, north: Int, zone: Zone? = none, lift: Elevator? = none) -> Junction {
  stop = lift.map(elevator => Stop { elevator, doors: :north })
  Junction { name: "Hall", level, point: Point { east, north }, zone, stop }
}

// A plan with no signs and a limit of three lines. "Emergency" is an emergency destination.
pub fn built(junctions: [Junction], corridors: [(Int, Int)], names: [(Text, Int)]) -> Plan {
  var plan = Plan("Clinic")
  plan.most_lines = 3
  for junction in junctions { _ = plan.add_junction(junction) }
  for (from, to) in corridors { plan.join(between(from, to)) }
  for (name, junction) in names {
    plan.put_destination(plan.next_destination_id(), Destination {
      wording: Wording { english: name, french: "{name} (fr)" },
      junction: JunctionId(junction),
      is_emergency: name == "Emergency",
    })
  }

  plan
}

// The block for the destination that has this name.
pub fn named(plan: Plan, name: Str) -> Block {
  [id] = plan.destinations.keys().filter(it => plan.destinations[it].wording.english == name)
    else panic("there's no {name}")
  Block { subject: :destination(id) }
}

pub fn signed(take plan: Plan) -> Plan {
  mend_all(edit plan)
  plan
}

// It has no signs yet. Junctions 4 to 7 are the blue zone.
//
//     Level 2   10 Maternity --- 9 (A) --- 11 Pediatrics
//
//     Level 1                    8 (A)     5 Laboratory
//                                |         |
//                3 Emergency --- 2 ------- 4 --- 7 Pharmacy
//                                |         |
//                                1 Door    6 Imaging
pub fn clinic(emergency_at: Int = 3) -> Plan {
  built(
    [
      Junction { ..hall(1, 0, 0), entrance: :south },
      hall(1, 0, 20),
      hall(1, -20, 20),
      hall(1, 20, 20, zone: :blue),
      hall(1, 20, 45, zone: :blue),
      hall(1, 20, 0, zone: :blue),
      hall(1, 40, 20, zone: :blue),
      hall(1, 0, 45, lift: :a),
      hall(2, 0, 45, lift: :a),
      hall(2, -20, 45),
      hall(2, 20, 45),
    ],
    [(1, 2), (2, 3), (2, 4), (4, 5), (4, 6), (4, 7), (2, 8), (9, 10), (9, 11)],
    [
      ("Emergency", emergency_at), ("Laboratory", 5), ("Imaging", 6), ("Pharmacy", 7),
      ("Maternity", 10), ("Pediatrics", 11),
    ],
  )
}
