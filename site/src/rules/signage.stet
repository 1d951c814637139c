// A plan's signs as its visitors meet them.
import ./atlas { Atlas }
import ./panels { Panels, panels_of }
import ./plan { Plan }
import ./trails { Trail, is_due, stays_in }

pub type Signage { pub readonly plan: Plan, pub readonly atlas: Atlas, pub readonly panels: Panels }
  claim @atlas.is_of(@plan) and stays_in(@plan, @atlas)

pub fn Signage.new(plan: Plan) -> Signage {
  claim identical(result.plan, plan)
  claim result.atlas == Atlas(plan) and result.panels == panels_of(plan, result.atlas)

  atlas = Atlas(plan)
  Signage { plan, atlas, panels: panels_of(plan, atlas) }
}

// Whether some visitor's picks make this trail.
pub spec fn Signage.has(self, trail: Trail) -> Bool {
  is_due(@plan, trail.visit) and trail.is_true_to(@plan, @atlas, @panels)
}
