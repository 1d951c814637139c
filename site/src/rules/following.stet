// Which lines visitors follow, whichever elevators they pick.
import ./atlas { Atlas }
import ./outcomes { Walk, is_run }
import ./panels { panels_of }
import ./parts { Placement }
import ./plan { Plan }
import ./trails { Visit, is_due }

// Whether some picks take a visitor from an entrance to this line, and on by it.
pub spec fn is_followed(plan: Plan, line: Placement) -> Bool {
  opaque

  atlas = Atlas(plan)
  any visit: Visit {
    is_due(plan, visit) and any walk: Walk {
      is_run(plan, atlas, panels_of(plan, atlas), visit, walk.steps)
        and walk.steps.last()?.placement() == line
    }
  }
}
