// The pieces that the tests build their plans from.
import ./compass { Heading, Point }
import ./gaps { mend_all }
import ./parts {
  Block, Corridor, Destination, Elevator, Junction, JunctionId, Placement, Spot, Stop, Wording,
  Zone,
}
import ./plan { Plan }

// A junction, so many metres east and north. Any elevator has its doors on the north.
pub fn hall(
  east: Int,
  north: Int,
  level: Int = 1,
  zone: Zone? = none,
  lift: Elevator? = none,
) -> Junction {
  stop = lift.map(elevator => Stop { elevator, doors: :north })
  Junction { name: "Hall", level, point: Point { east, north }, zone, stop }
}

// Runs a corridor to a new junction on the same level. Unlike the page, it splits no other.
pub fn add_spur(edit plan: Plan, from: JunctionId, east: Int, north: Int) -> ignorable JunctionId {
  to = plan.add_junction(hall(east, north, level: plan.junctions[from].level))
  plan.join(Corridor { from, to })
  to
}

// Puts a block on its sign, and points it along the corridor to a junction.
pub fn add_along(edit plan: Plan, placement: Placement, far_end: JunctionId) {
  plan.add_block(placement)
  plan.choose_corridor(placement, far_end)
}

pub fn side_of(junction: Int, side: Heading) -> Spot {
  Spot { junction: JunctionId(junction), side }
}

pub fn between(from: Int, to: Int) -> Corridor {
  Corridor { from: JunctionId(from), to: JunctionId(to) }
}

pub fn elevators(listed: [Elevator]) -> List<Block> {
  listed.map(elevator => Block { subject: :elevator(elevator) })
}

// The block for the destination that has this name.
pub fn named(plan: Plan, name: Str) -> Block {
  [id] = plan.destinations.keys().filter(it => plan.destinations[it].wording.english == name)
    else panic("there's no {name}")
  Block { subject: :destination(id) }
}

// A plan with no signs and a limit of three lines. "Emergency" is an emergency destination.
pub fn built(junctions: [Junction], corridors: [(Int, Int)], names: [(Text, Int)]) -> Plan {
  var plan = Plan("Clinic")
  plan.most_lines = 3
  for junction in junctions { _ = plan.add_junction(junction) }
  for (from, to) in corridors { plan.join(between(from, to)) }
  for (name, junction) in names {
    plan.put_destination(plan.next_destination_id(), Destination {
      wording: Wording { english: name, french: "{name} (fr)" },
      junction: JunctionId(junction),
      is_emergency: name == "Emergency",
    })
  }

  plan
}

// The same, beginning with 1 Door at (0, 0) and a corridor to 2 Lobby at (0, 20).
pub fn past_the_lobby(
  junctions: [Junction],
  corridors: [(Int, Int)],
  names: [(Text, Int)],
) -> Plan {
  way_in: List<Junction> = [
    Junction { ..hall(0, 0), name: "Door", entrance: :south },
    Junction { ..hall(0, 20), name: "Lobby" },
  ]
  first: List<(Int, Int)> = [(1, 2)]
  built(way_in + junctions, first + corridors, names)
}

// The plan after "Add every missing line".
pub fn mended(take plan: Plan) -> Plan {
  mend_all(edit plan)
  plan
}
