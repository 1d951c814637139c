// A plan's signs as its visitors meet them, and what it takes for other signs to be no worse.
import ./atlas { Atlas, serves }
import ./outcomes { Outcome, can_go, is_allowed, metres }
import ./panels { Panels, panels_of }
import ./parts { Block }
import ./picks { end_alike }
import ./plan { Plan }
import ./routes { Route }
import ./trails { Trail, Visit, is_due, stays_in }

pub type Signage { pub readonly plan: Plan, pub readonly atlas: Atlas, pub readonly panels: Panels }
  claim @atlas.is_of(@plan) and stays_in(@plan, @atlas)

pub fn Signage.new(plan: Plan) -> Signage {
  claim identical(result.plan, plan)
  claim result.atlas == Atlas(plan) and result.panels == panels_of(plan, result.atlas)

  atlas = Atlas(plan)
  Signage { plan, atlas, panels: panels_of(plan, atlas) }
}

// Whether some visitor's picks make this trail.
pub spec fn Signage.has(self, trail: Trail) -> Bool {
  is_due(@plan, trail.visit) and trail.is_true_to(@plan, @atlas, @panels)
}

// Whether a trail of a changed plan is no worse than its visit was in this one. If it breaks, some
// pick broke in that way before. If every pick arrived before, it's no longer than one of them, or
// else it's not for an emergency and is at most 50 m longer than any route that its visitor has.
pub spec fn is_no_worse(before: Signage, trail: Trail) -> Bool {
  opaque

  (plan, visit) = (before.plan, trail.visit)
  broke_so = any other: Trail { before.has(other) and end_alike(other, trail) }
  broke_at_all = any other: Trail {
    before.has(other) and other.visit == visit and other.trouble is not none
  }

  block = Block { subject: :destination(visit.destination), is_step_free: visit.is_step_free }
  is_near_easiest = plan.destinations.get(visit.destination)?.is_emergency == false
    and every route: Route {
      if serves(plan, block, visit.entrance.junction, route) {
        metres(trail.steps) <= route.effort + 50
      }
    }

  went_as_far = can_go(plan, before.atlas, before.panels, visit, metres(trail.steps))
  (trail.trouble is none or broke_so) and (broke_at_all or went_as_far or is_near_easiest)
}

pub proof fn allows_nothing_worse(
  before: Signage,
  after: Signage,
  visit: Visit,
  was: Outcome,
  now: Outcome,
) {
  require is_due(before.plan, visit) and was.is_of(before.plan, before.atlas, before.panels, visit)
  require now.is_of(after.plan, after.atlas, after.panels, visit)
  require is_allowed(before.plan, before.atlas, visit, was, now)

  claim every trail: Trail {
    if trail.visit == visit and after.has(trail) { is_no_worse(before, trail) }
  }

  prove every trail: Trail {
    if trail.visit == visit and after.has(trail) { is_no_worse(before, trail) }
  } by {
    prove if was.length is none {
      any other: Trail {
        before.has(other) and other.visit == visit and other.trouble is not none
      }
    }

    prove if was.length is not none { now.length is some(length) and metres(trail.steps) <= length }
    prove if was.length is some(length) and metres(trail.steps) <= length {
      can_go(before.plan, before.atlas, before.panels, visit, metres(trail.steps))
    }
  }
}
