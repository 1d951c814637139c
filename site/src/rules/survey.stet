// All that's worked out from a plan. The page shows nothing about signs or trails but this.
import ./atlas { Atlas }
import ./gaps { Gaps, gap_in, gaps_in }
import ./panels { Panels, panels_of }
import ./parts { Spot }
import ./plan { Plan }
import ./trails { Trail, Visit, entrances_of, follow, trails_of, visits_to }
import ./ways { is_in_plan }

// `approaches` are the sides of junctions that anyone can come in by.
pub data Survey {
  atlas: Atlas,
  approaches: Set<Spot>,
  panels: Panels,
  trails: List<Trail>,
  gaps: Gaps,
}

pub fn Survey.new(plan: Plan) -> Survey {
  claim result.atlas == Atlas(plan) and result.panels == panels_of(plan, result.atlas)

  // Each sign has its panel, and what that says is true of the plan.
  claim every spot, _ in plan.signs { result.panels.has(spot) }
  claim every spot, panel in result.panels {
    panel.spot == spot and panel.is_true_to(plan, result.atlas)
  }

  // Every visit either reaches its destination, or is reported at the junction where it stops.
  claim every visit in visits_to(plan) {
    trail = follow(plan, result.atlas, result.panels, visit)
    match gap_in(result.atlas, trail) {
      none => trail.end.junction == plan.destinations[visit.destination].junction
      some(gap) => gap.at == trail.end and result.gaps.has(gap) and result.gaps[gap].has(visit)
    }
  }

  // Trails use only the corridors, stairs and elevators that are in the plan.
  claim every trail in result.trails {
    every step in trail.steps { is_in_plan(plan, step.way) }
  }

  atlas = Atlas(plan)
  panels = panels_of(plan, atlas)
  trails = trails_of(plan, atlas, panels)
  gaps = gaps_in(atlas, trails)
  approaches = Set.of(entrances_of(plan) + atlas.ways.map(way => way.to))
  Survey { atlas, approaches, panels, trails, gaps }
}

pub fn Survey.trail(self, visit: Visit) -> Trail? {
  @trails.first_where(trail => trail.visit == visit)
}

pub fn Survey.arrivals(self) -> Int { @trails.count(trail => trail.trouble is none) }
