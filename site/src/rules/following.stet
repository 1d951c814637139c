// Which lines visitors follow, whichever elevators they pick.
import ./atlas { Atlas }
import ./moves { is_on_a_walk, moves_of }
import ./panels { Panels, panels_of }
import ./parts { Placement }
import ./plan { Plan }
import ./trails { Visit, is_due, stays_in, visits_to }
import ./visitor { Step }

// Whether some picks take a visitor from an entrance to this line, and on by it.
pub spec fn is_followed(plan: Plan, placement: Placement) -> Bool {
  opaque

  if Atlas(plan) returns atlas {
    if panels_of(plan, atlas) returns panels { is_followed_on(plan, atlas, panels, placement) }
  }
}

spec fn is_followed_on(plan: Plan, atlas: Atlas, panels: Panels, placement: Placement) -> Bool {
  opaque

  any visit: Visit {
    is_due(plan, visit) and any step: Step {
      step.placement() == placement and is_on_a_walk(plan, atlas, panels, visit, step)
    }
  }
}

pub fn followed_lines(plan: Plan, atlas: Atlas, panels: Panels) -> Set<Placement> {
  proved require stays_in(plan, atlas)
  claim every placement in result { is_followed_on(plan, atlas, panels, placement) }

  var placements = Set<Placement>()
  for visit in visits_to(plan) {
    for _, steps in moves_of(plan, atlas, panels, visit) {
      for step in steps {
        if step.placement() is some(placement) { placements.add(placement) }
      }
    }
  }

  placements
}
