// What the map draws in one place, although no trail goes from the one to the other.
import ./geometry { End, place_of, spans_of }
import ./parts { Corridor, Junction, JunctionId }
import ./plan { Plan }

// The junctions that share their point with another on their level.
pub fn crowded_in(plan: Plan) -> List<JunctionId> {
  plan.junctions.keys().filter(id => plan.is_crowded(id, plan.junctions[id]))
}

// The junctions that lie on a corridor which runs past them. On the map they look joined to it.
pub fn unjoined_in(plan: Plan) -> List<(JunctionId, Corridor)> {
  spans_of(plan).flat_map(span => {
    corridor = span.corridor
    plan.junctions
      .filter((id, it) => {
        if corridor.touches(id) or not span.is_drawn_on(it.level) { return false }
        span.covers(place_of(it.point), :drawn)
          or is_at_a_joint(plan, id, it, span.from)
          or is_at_a_joint(plan, id, it, span.to)
      })
      .map((id, _) => (id, corridor))
  })
}

// Whether a junction lies where two corridors meet, and isn't joined there.
fn is_at_a_joint(plan: Plan, id: JunctionId, junction: Junction, end: End) -> Bool {
  end.covers(junction) and plan.far_ends(end.id).size > 1 and not plan.are_joined(id, end.id)
}

// The pairs of corridors that cross. Someone standing there has a choice that no trail knows of.
pub fn crossings_in(plan: Plan) -> List<(Corridor, Corridor)> {
  spans = spans_of(plan)
  var pairs = List<(Corridor, Corridor)>()
  for at, one in spans {
    for other in spans[at + 1..] {
      if one.crosses(other) { pairs.push((one.corridor, other.corridor)) }
    }
  }

  pairs
}
