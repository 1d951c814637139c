// A plan's panels, trails and gaps, which are worked out again after every edit. Its warnings are
// in clashes.stet, and what shortening would do is in shortening.stet.
import ./atlas { Atlas }
import ./gaps { Gap, Gaps, gap_in, gaps_in, is_right_about_routes }
import ./panels { panels_of }
import ./parts { Spot }
import ./picks { trails_of }
import ./plan { Plan }
import ./routes
import ./signage { Signage }
import ./trails { Picks, Trail, Visit, entrances_of, follow, is_due, visits_to }
import ./ways { is_in_plan }

// `approaches` are the sides of junctions that anyone can come in by. `branches` has a trail for
// each way that a visit can end, whichever elevators are picked. `trails` has just one for each
// visit, which breaks if any of them does.
pub data Survey {
  signage: Signage,
  approaches: Set<Spot>,
  branches: List<Trail>,
  trails: List<Trail>,
  gaps: Gaps,
}

pub spec fn has_arrived(plan: Plan, trail: Trail) -> Bool {
  plan.destinations.get(trail.visit.destination)?.junction == trail.end.junction
}

pub fn Survey.new(plan: Plan) -> Survey {
  // Any plan can be surveyed. The exception is for a route's effort overflowing 64 bits.
  claim terminates
  claim never panics except [routes.is_shortcut, routes.Route.preceded_by]

  claim identical(result.signage.plan, plan) and result.signage.atlas == Atlas(plan)
  claim result.signage.panels == panels_of(plan, result.signage.atlas)

  // Each sign has its panel, and what that says is true of the plan.
  claim every spot, _ in plan.signs { result.signage.panels.has(spot) }
  claim every spot, panel in result.signage.panels {
    panel.spot == spot and panel.is_true_to(plan, result.signage.atlas)
  }

  // There's one trail for each visit that's due, and no other.
  claim every visit: Visit {
    result.trails.any(trail => trail.visit == visit) == is_due(plan, visit)
  }

  claim result.trails.all_distinct(trail => trail.visit)
  claim every trail in result.trails { result.branches.any(it => identical(it, trail)) }
  claim every trail in result.branches { trail.is_true_to(result.signage) }

  // A trail counts as arriving only if it does whichever elevators its visitor picks.
  claim every trail in result.trails {
    every other: Trail {
      if other.visit == trail.visit and other.is_true_to(result.signage) {
        has_arrived(plan, other) or not has_arrived(plan, trail)
      }
    }
  }

  // Any run of picks either reaches its destination, or is reported at the junction where it stops.
  // One that goes in a circle doesn't stop, and then a circle is reported.
  claim every trail: Trail {
    if is_due(plan, trail.visit) and trail.is_true_to(result.signage) {
      has_arrived(plan, trail) or any gap, visits in result.gaps {
        visits.has(trail.visit)
          and trail.trouble == gap.trouble
          and (gap.trouble == :circle or gap.at == trail.end)
      }
    }
  }

  claim every trail in result.branches {
    match gap_in(result.signage, trail) {
      none => has_arrived(plan, trail)
      some(gap) =>
        gap.at == trail.end and result.gaps.has(gap) and result.gaps[gap].has(trail.visit)
    }
  }

  // Each gap is a real failure. Whoever it lists stopped there, short of its destination.
  claim every gap, visits in result.gaps {
    not visits.is_empty() and visits.all_distinct(visit => visit) and every visit in visits {
      any trail in result.branches {
        trail.visit == visit
          and visit.destination == gap.destination
          and trail.end == gap.at
          and trail.trouble == gap.trouble
          and not has_arrived(plan, trail)
      }
    }
  }

  // What a gap says about the routes from there is true for each of those visitors.
  claim every gap, visits in result.gaps {
    every visit in visits { is_right_about_routes(plan, gap.remedy, visit, gap.at) }
  }

  // The tally counts the trails that arrive, and the report is empty only if they all do.
  claim result.arrivals() == result.trails.count(trail => has_arrived(plan, trail))
  claim result.gaps.is_empty() == every trail in result.trails { has_arrived(plan, trail) }

  // Trails use only the corridors, stairs and elevators that are in the plan.
  claim every trail in result.branches {
    every step in trail.steps { is_in_plan(plan, step.way) }
  }

  // A step-free visitor never uses stairs, whichever they pick.
  claim every trail: Trail {
    if trail.visit.is_step_free and trail.is_true_to(result.signage) {
      every step in trail.steps { step.way.means != :stairs }
    }
  }

  signage = Signage(plan)
  branches = trails_of(signage)
  trails = worst_of(branches)
  gaps = gaps_in(signage, branches)
  prove every trail in branches { (gap_in(signage, trail) is none) == has_arrived(plan, trail) }

  prove every gap, _ in gaps { branches.any(trail => gap_in(signage, trail) == gap) }
  prove every trail in branches {
    if gap_in(signage, trail) is some(gap) {
      is_right_about_routes(plan, gap.remedy, trail.visit, gap.at)
    }
  }

  prove every gap, visits in gaps {
    every visit in visits {
      any trail in branches { trail.visit == visit and gap_in(signage, trail) == gap }
    }
  }

  // A gap's visit has a broken branch, so its own trail is broken too.
  prove gaps.is_empty() or trails.any(trail => trail.trouble is not none)

  // Two branches of one visit never share a gap.
  prove every gap, _ in gaps {
    branches.filter(trail => gap_in(signage, trail) == gap).all_distinct(trail => trail.visit)
  }

  approaches = Set.of(entrances_of(plan) + signage.atlas.ways.map(way => way.to))
  Survey { signage, approaches, branches, trails, gaps }
}

// For each visit, its first trail that breaks, or else its first.
fn worst_of(branches: [Trail]) -> List<Trail> {
  claim result.all_distinct(trail => trail.visit)
  claim every trail in result { branches.any(it => identical(it, trail)) }
  claim every it in branches {
    result.any(
      trail => trail.visit == it.visit and (it.trouble is none or trail.trouble is not none)
    )
  }

  var worst = Map<Visit, Trail>()
  for at, trail in branches {
    invariant every visit, kept in worst {
      kept.visit == visit and branches.any(it => identical(it, kept))
    }

    invariant every it in branches[..at] {
      worst.has(it.visit) and (it.trouble is none or worst[it.visit].trouble is not none)
    }

    if not worst.has(trail.visit)
        or (worst[trail.visit].trouble is none and trail.trouble is not none) {
      worst[trail.visit] = trail
    }
  }

  worst.values()
}

pub fn Survey.trail(self, visit: Visit) -> Trail? {
  claim match result {
    some(trail) => trail.visit == visit and @trails.has(trail)
    none => not @trails.any(trail => trail.visit == visit)
  }

  @trails.first_where(trail => trail.visit == visit)
}

// A trail whose picks end at this gap.
pub fn Survey.trail_to(self, gap: Gap) -> Trail? {
  claim match result {
    some(trail) => @branches.has(trail) and gap_in(@signage, trail) == gap
    none => not @branches.any(trail => gap_in(@signage, trail) == gap)
  }

  @branches.first_where(trail => gap_in(@signage, trail) == gap)
}

// Follows a visit that was chosen in some earlier plan, if it's still due in the one surveyed.
pub fn Survey.retrace(self, visit: Visit, picks: Picks) -> Trail? {
  if visits_to(@signage.plan).has(visit) { follow(@signage, visit, picks) } else { none }
}

pub fn Survey.arrivals(self) -> Int { @trails.count(trail => trail.trouble is none) }
