// The harm that shortening mustn't do to a trail. `is_allowed` is the check that runs, and
// `is_no_worse` says what it's proved to let through. They share no code, so one slip can't change
// both.
import ./atlas { serves }
import ./outcomes { Outcome, can_go, metres }
import ./parts { Block }
import ./picks { end_alike }
import ./routes { Route }
import ./signage { Signage }
import ./trails { Trail, Visit, is_due }

// How many metres longer than its easiest route a trail may be made.
const longest_detour = 50

// Whether shortening may turn a visit's outcome from one of these into the other.
pub fn is_allowed(signage: Signage, visit: Visit, before: Outcome, after: Outcome) -> Bool {
  if not after.gaps.all(gap => before.gaps.has(gap)) { return false }
  if not before.switches.has_all(after.switches) { return false }

  // A trail that was broken had no length to keep to.
  was = before.length else return true
  length = after.length else return false
  if length <= was { return true }
  if signage.plan.destinations[visit.destination].is_emergency { return false }
  block = Block { subject: :destination(visit.destination), is_step_free: visit.is_step_free }
  signage.atlas.route(block, visit.entrance.junction) is some(easiest)
    and length - longest_detour <= easiest.effort
}

// Whether a trail of a changed plan is no worse than its visit was in this one. If it breaks, some
// pick broke in that way before. If every pick arrived before, it's no longer than one of them, or
// else it's not for an emergency and is at most 50 m longer than any route that its visitor has.
pub spec fn is_no_worse(before: Signage, trail: Trail) -> Bool {
  opaque

  (plan, visit) = (before.plan, trail.visit)
  broke_so = any other: Trail { other.is_possible_on(before) and end_alike(other, trail) }
  broke_at_all = any other: Trail {
    other.is_possible_on(before) and other.visit == visit and other.trouble is not none
  }

  block = Block { subject: :destination(visit.destination), is_step_free: visit.is_step_free }
  is_near_easiest = plan.destinations.get(visit.destination)?.is_emergency == false
    and every route: Route {
      if serves(plan, block, visit.entrance.junction, route) {
        metres(trail.steps) <= route.effort + 50
      }
    }

  went_as_far = can_go(before, visit, metres(trail.steps))
  (trail.trouble is none or broke_so) and (broke_at_all or went_as_far or is_near_easiest)
}

pub proof fn allows_nothing_worse(
  before: Signage,
  after: Signage,
  visit: Visit,
  was: Outcome,
  now: Outcome,
) {
  require is_due(before.plan, visit) and was.is_of(before, visit)
  require now.is_of(after, visit)
  require is_allowed(before, visit, was, now)

  claim every trail: Trail {
    if trail.visit == visit and trail.is_possible_on(after) { is_no_worse(before, trail) }
  }

  prove every trail: Trail {
    if trail.visit == visit and trail.is_possible_on(after) { is_no_worse(before, trail) }
  } by {
    prove if was.length is none {
      any other: Trail {
        other.is_possible_on(before) and other.visit == visit and other.trouble is not none
      }
    }

    prove if was.length is not none { now.length is some(length) and metres(trail.steps) <= length }
    prove if was.length is some(length) and metres(trail.steps) <= length {
      can_go(before, visit, metres(trail.steps))
    }
  }
}
