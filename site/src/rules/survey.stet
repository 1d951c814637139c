// All that's worked out from a plan. The page shows nothing about signs or trails but this.
import ./atlas { Atlas }
import ./gaps { Gaps, gap_in, gaps_in, is_right_about_routes }
import ./panels { Panels, panels_of }
import ./parts { Spot }
import ./plan { Plan }
import ./routes
import ./trails { Trail, Visit, entrances_of, follow, is_due, trails_of, visits_to }
import ./ways { is_in_plan }

// `approaches` are the sides of junctions that anyone can come in by.
pub data Survey {
  atlas: Atlas,
  approaches: Set<Spot>,
  panels: Panels,
  trails: List<Trail>,
  gaps: Gaps,
}

spec fn has_arrived(plan: Plan, trail: Trail) -> Bool {
  plan.destinations.get(trail.visit.destination)?.junction == trail.end.junction
}

pub fn Survey.new(plan: Plan) -> Survey {
  // Any plan can be surveyed. The exception is for a route's effort overflowing 64 bits.
  claim terminates
  claim never panics except [routes.is_shortcut, routes.Route.preceded_by]

  claim result.atlas == Atlas(plan) and result.panels == panels_of(plan, result.atlas)

  // Each sign has its panel, and what that says is true of the plan.
  claim every spot, _ in plan.signs { result.panels.has(spot) }
  claim every spot, panel in result.panels {
    panel.spot == spot and panel.is_true_to(plan, result.atlas)
  }

  // There's one trail for each visit that's due, and no other.
  claim every visit: Visit {
    result.trails.any(trail => trail.visit == visit) == is_due(plan, visit)
  }

  claim result.trails.all_distinct(trail => trail.visit)
  claim every trail in result.trails {
    trail == follow(plan, result.atlas, result.panels, trail.visit)
  }

  // Every visit either reaches its destination, or is reported at the junction where it stops.
  claim every visit in visits_to(plan) {
    trail = follow(plan, result.atlas, result.panels, visit)
    match gap_in(result.atlas, trail) {
      none => trail.end.junction == plan.destinations[visit.destination].junction
      some(gap) => gap.at == trail.end and result.gaps.has(gap) and result.gaps[gap].has(visit)
    }
  }

  // Each gap is a real failure. Whoever it lists stopped there, short of its destination.
  claim every gap, visits in result.gaps {
    not visits.is_empty() and visits.all_distinct(visit => visit) and every visit in visits {
      any trail in result.trails {
        trail.visit == visit
          and visit.destination == gap.destination
          and trail.end == gap.at
          and trail.trouble == gap.trouble
          and not has_arrived(plan, trail)
      }
    }
  }

  // What a gap says about the routes from there is true for each of those visitors.
  claim every gap, visits in result.gaps {
    every visit in visits { is_right_about_routes(plan, gap.remedy, visit, gap.at) }
  }

  // The tally counts the trails that arrive, and the report is empty only if they all do.
  claim result.arrivals() == result.trails.count(trail => has_arrived(plan, trail))
  claim result.gaps.is_empty() == every trail in result.trails { has_arrived(plan, trail) }

  // Trails use only the corridors, stairs and elevators that are in the plan.
  claim every trail in result.trails {
    every step in trail.steps { is_in_plan(plan, step.way) }
  }

  atlas = Atlas(plan)
  panels = panels_of(plan, atlas)
  trails = trails_of(plan, atlas, panels)
  gaps = gaps_in(atlas, trails)
  prove every trail in trails { (gap_in(atlas, trail) is none) == has_arrived(plan, trail) }
  prove every gap, _ in gaps { trails.any(trail => gap_in(atlas, trail) == gap) }
  prove every trail in trails {
    if gap_in(atlas, trail) is some(gap) {
      is_right_about_routes(plan, gap.remedy, trail.visit, gap.at)
    }
  }

  prove every gap, visits in gaps {
    every visit in visits {
      any trail in trails { trail.visit == visit and gap_in(atlas, trail) == gap }
    }
  }

  approaches = Set.of(entrances_of(plan) + atlas.ways.map(way => way.to))
  Survey { atlas, approaches, panels, trails, gaps }
}

pub fn Survey.trail(self, visit: Visit) -> Trail? {
  claim match result {
    some(trail) => trail.visit == visit and @trails.has(trail)
    none => not @trails.any(trail => trail.visit == visit)
  }

  @trails.first_where(trail => trail.visit == visit)
}

pub fn Survey.arrivals(self) -> Int { @trails.count(trail => trail.trouble is none) }
