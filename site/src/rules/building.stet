// Changes to the building that take several steps. Each can be refused partway, so make it on a
// copy of the plan.
import ./compass { Heading, Point }
import ./geometry { place_of, spans_on }
import ./parts { Corridor, Elevator, Junction, JunctionId, Level, Stop }
import ./plan { Plan, Refusal }
import ./ways { ways_of }

fn new_junction(plan: Plan, level: Level, point: Point) -> Junction {
  Junction { name: "Junction {Int(plan.next_junction_id())}", level, point }
}

// A junction that's put on a corridor splits it in two, since on the map it would look joined.
pub fn place_junction(edit plan: Plan, level: Level, point: Point) -> JunctionId {
  id = plan.add_junction(new_junction(plan, level, point))
  for span in spans_on(plan, level) {
    if span.covers(place_of(point), :typed) { split(edit plan, span.corridor, id) }
  }

  id
}

// Runs a corridor by way of a junction. A block that pointed along it keeps to the near half.
pub fn split(edit plan: Plan, corridor: Corridor, id: JunctionId) {
  along = plan.chosen_corridors.filter((it, far_end) => corridor.joins(it.spot.junction, far_end))
  plan.unjoin(corridor.from, corridor.to)
  for end in [corridor.from, corridor.to] {
    if not plan.are_joined(end, id) { plan.join(Corridor { ..corridor, from: end, to: id }) }

    // They're joined already if a corridor beside this one was split first.
    if corridor.has_stairs { plan.set_stairs(end, id, true) }
  }

  for placement, _ in along { plan.choose_corridor(placement, id) }
}

pub fn move_junction(edit plan: Plan, id: JunctionId, point: Point) {
  moved = Junction { ..(plan.junctions.get(id) else fail Refusal.gone), point }
  plan.replace_junction(id, moved)
}

// Puts a junction that's joined to nothing a little to the south of the others on its level.
pub fn add_lone_junction(edit plan: Plan, level: Level) -> JunctionId {
  points = plan.junctions.filter_map((_, it) => if it.level == level { it.point } else { none })
  point = match points.min_by(it => it.north) {
    some(southmost) => southmost.toward(:south, 15) else fail Refusal.off_the_plan
    none => Point { east: 0, north: 0 }
  }

  place_junction(edit plan, level, point)
}

// Runs a corridor or stairs from a junction to a new one.
pub fn extend(
  edit plan: Plan,
  from: JunctionId,
  level: Level,
  point: Point,
  has_stairs: Bool,
) -> JunctionId {
  // Stairs that were asked for never come out as a step-free corridor.
  claim if succeeds {
    any corridor in plan.corridors {
      corridor.joins(from, result) and (corridor.has_stairs or not has_stairs)
    }
  }

  to = place_junction(edit plan, level, point)

  // They're joined already if the new junction split a corridor from this one.
  if not plan.are_joined(from, to) { plan.join(Corridor { from, to }) }
  if has_stairs { plan.set_stairs(from, to, true) }
  to
}

// Takes a junction's elevator one level higher than it goes now, to a new junction.
pub fn add_landing(edit plan: Plan, from: JunctionId) -> JunctionId {
  below = copy (plan.junctions.get(from) else fail Refusal.gone)
  stop = below.stop else fail Refusal.gone
  served = plan.junctions.filter_map((_, it) => if it.stop?.elevator == stop.elevator {
    it.level
  } else {
    none
  })

  level = Level.of((served.max() else below.level) + 1) else fail Refusal.off_the_plan
  landing = Junction { ..new_junction(plan, level, below.point), stop }
  plan.add_junction(landing)
}

// A stop for an elevator, with its doors where they were, or else on a side that's clear.
pub fn stop_for(plan: Plan, id: JunctionId, elevator: Elevator) -> Stop {
  junction = plan.junctions[id]
  taken = ways_of(plan).filter(way => way.from.junction == id).map(way => way.from.side)
  sides: [Heading] = [:north, :east, :south, :west]
  clear = sides.first_where(side => not taken.has(side) and junction.entrance != side)
  Stop { elevator, doors: junction.stop?.doors else clear else :north }
}

// What a new plan begins with: an entrance, and a corridor in to a lobby.
pub fn starter_plan() -> Plan {
  var plan = Plan("New hospital")
  {
    door = plan.add_junction(Junction {
      name: "Main Entrance",
      level: 1,
      point: Point { east: 0, north: 0 },
      entrance: :south,
    })

    lobby =
      plan.add_junction(Junction { name: "Lobby", level: 1, point: Point { east: 0, north: 20 } })
    plan.join(Corridor { from: door, to: lobby })
  } catch refusal {
    panic("an empty plan refused its first corridor: {refusal.message}")
  }

  plan
}
