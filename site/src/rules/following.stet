// Which lines visitors follow, whichever elevators they pick.
import ./moves { is_on_a_walk, moves_of }
import ./parts { Placement }
import ./plan { Plan }
import ./signage { Signage }
import ./trails { Visit, is_due, visits_to }
import ./visitor { Step }

// Whether some picks take a visitor from an entrance to this block's line, and on by it.
pub spec fn is_followed(plan: Plan, placement: Placement) -> Bool {
  opaque

  if Signage(plan) returns signage { is_followed_on(signage, placement) }
}

spec fn is_followed_on(signage: Signage, placement: Placement) -> Bool {
  opaque

  any visit: Visit {
    is_due(signage.plan, visit) and any step: Step {
      step.placement() == placement and is_on_a_walk(signage, visit, step)
    }
  }
}

pub fn followed_lines(signage: Signage) -> Set<Placement> {
  claim every placement in result { is_followed_on(signage, placement) }

  var placements = Set<Placement>()
  for visit in visits_to(signage.plan) {
    for _, steps in moves_of(signage, visit) {
      for step in steps {
        if step.placement() is some(placement) { placements.add(placement) }
      }
    }
  }

  placements
}
