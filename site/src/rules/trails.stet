// Follows the signs from each entrance to each destination, as a visitor would.
import ./atlas { Atlas }
import ./panels { Panels }
import ./parts { DestinationId, JunctionId, Spot }
import ./plan { Plan }
import ./visitor { Decision, Step, Trouble, Visitor, leads_back }
import ./ways { Way }

pub data Visit { entrance: Spot, destination: DestinationId, is_step_free: Bool }

// `end` is where the visitor stopped, and `trouble` is why, unless they arrived.
pub data Trail { visit: Visit, steps: List<Step>, end: Spot, trouble: Trouble? }

// Where the visitor is when they've taken `count` steps.
pub fn Trail.spot_at(self, count: Int) -> Spot { @steps.get(count)?.at else @end }

// The same for claims, worked out from the ways alone.
spec fn spot_after(entrance: Spot, steps: [Step], count: Int) -> Spot {
  if count == 0 { entrance } else { steps[count - 1].way.to }
}

// The way that brought the visitor there.
spec fn way_before(steps: [Step], count: Int) -> Way? {
  if count == 0 { none } else { steps[count - 1].way }
}

spec fn visitor_on(plan: Plan, visit: Visit) -> Visitor {
  goal = plan.junctions[plan.destinations[visit.destination].junction]
  Visitor { destination: visit.destination, goal, is_step_free: visit.is_step_free }
}

fn decide(
  plan: Plan,
  atlas: Atlas,
  panels: Panels,
  visit: Visit,
  at: Spot,
  came_by: Way?,
) -> Decision {
  proved require plan.destinations.has(visit.destination) and plan.junctions.has(at.junction)
  claim if result is :go(step) {
    step.at == at
      and step.way.from.junction == at.junction
      and atlas.ways.has(step.way)
      and not (visit.is_step_free and step.way.means == :stairs)
  }

  claim if result is :go(step) and step.line is none {
    every other in atlas.ways {
      if other.from.junction == at.junction and other != step.way { leads_back(other, came_by) }
    }
  }

  // The line that's followed, or the reason for being lost, is right for this visit's own visitor.
  spec here = plan.junctions[at.junction]
  spec who = visitor_on(plan, visit)
  claim match result {
    :go(step) => step.line == who.best_line(panels.get(at)?.lines() else [], here)
    :lost(trouble) =>
      who.is_true_trouble(trouble, at, came_by, here, atlas.exits(at.junction), panels)
  }

  visitor = Visitor {
    destination: visit.destination,
    goal: plan.junctions[plan.destinations[visit.destination].junction],
    is_step_free: visit.is_step_free,
  }

  visitor.decide(at, came_by, plan.junctions[at.junction], atlas.exits(at.junction), panels)
}

// Whether every way that a visitor could take ends at one of the plan's junctions.
pub spec fn stays_in(plan: Plan, atlas: Atlas) -> Bool {
  every way in atlas.ways { plan.junctions.has(way.to.junction) }
}

pub fn follow(plan: Plan, atlas: Atlas, panels: Panels, visit: Visit) -> Trail {
  proved require is_due(plan, visit) and stays_in(plan, atlas)
  claim terminates
  claim result.visit == visit

  // The trail is unbroken from the entrance to its end, and each step is what the visitor decided.
  claim result.end == spot_after(visit.entrance, result.steps, result.steps.size)
  claim every i, step in result.steps {
    at = spot_after(visit.entrance, result.steps, i)
    decide(plan, atlas, panels, visit, at, way_before(result.steps, i)) == :go(step)
  }

  claim every step in result.steps { atlas.ways.has(step.way) }

  // Either the destination is reached, or the trail ends just where the visitor is in trouble.
  claim (result.trouble is none)
    == (result.end.junction == plan.destinations[visit.destination].junction)
  claim if result.trouble is some(trouble) {
    match decide(
      plan,
      atlas,
      panels,
      visit,
      result.end,
      way_before(result.steps, result.steps.size),
    ) {
      :lost(reason) => trouble == reason
      :go(next) => trouble == :circle and result.steps.any(step => step.way == next.way)
    }
  }

  // Nobody is counted as guessing right. Where they went on without a line, every other way led
  // back to where they'd just been, or into the elevator that they'd just left.
  claim every i, step in result.steps {
    every other in atlas.ways {
      if step.line is none and other.from.junction == step.at.junction and other != step.way {
        i > 0 and match result.steps[i - 1].way.means {
          :elevator(_) => other.means is :elevator(_)
          else => other.to.junction == result.steps[i - 1].at.junction
        }
      }
    }
  }

  // Nobody who can't use stairs is counted as arriving by them.
  claim if visit.is_step_free {
    every step in result.steps { step.way.means != :stairs }
  }

  goal = plan.destinations[visit.destination].junction
  var steps = List<Step>(), end = visit.entrance
  while end.junction != goal {
    decreases atlas.ways.count(way => not steps.any(step => step.way == way))

    invariant every step in steps { step.at.junction == step.way.from.junction }

    match decide(plan, atlas, panels, visit, end, steps.last()?.way) {
      :lost(trouble) => return Trail { visit, steps, end, trouble }
      :go(next) => {
        if steps.any(step => step.way == next.way) {
          return Trail { visit, steps, end, trouble: :circle }
        }

        end = next.way.to
        steps.push(next)
      }
    }
  }

  Trail { visit, steps, end, trouble: none }
}

// Whether this is a visit that has to be checked: from a street door, to a listed destination.
pub spec fn is_due(plan: Plan, visit: Visit) -> Bool {
  is_entrance(plan, visit.entrance) and plan.destinations.has(visit.destination)
}

spec fn is_entrance(plan: Plan, spot: Spot) -> Bool {
  plan.junctions.get(spot.junction)?.entrance == spot.side
}

// Where a visitor stands on coming in at each of the street doors.
pub fn entrances_of(plan: Plan) -> List<Spot> {
  claim every id, junction in plan.junctions {
    if junction.entrance is some(side) { result.has(Spot { junction: id, side }) }
  }

  claim every spot in result { is_entrance(plan, spot) }
  claim result.all_distinct(spot => spot)

  plan.junctions.filter_map((id, junction) => Spot { junction: id, side: try junction.entrance })
}

fn visits_from(plan: Plan, entrance: Spot) -> List<Visit> {
  claim every destination, _ in plan.destinations {
    every is_step_free: Bool { result.has(Visit { entrance, destination, is_step_free }) }
  }

  claim every visit in result {
    visit.entrance == entrance and plan.destinations.has(visit.destination)
  }

  claim result.all_distinct(visit => visit)

  var visits = List<Visit>()
  for destination, _ in plan.destinations {
    invariant every visit in visits { not _rest.has(visit.destination) }

    visits.push(Visit { entrance, destination, is_step_free: false })
    visits.push(Visit { entrance, destination, is_step_free: true })
  }

  visits
}

pub fn visits_to(plan: Plan) -> List<Visit> {
  claim every visit: Visit { result.has(visit) == is_due(plan, visit) }
  claim result.all_distinct(visit => visit)

  entrances = entrances_of(plan)
  var visits = List<Visit>()
  for at, entrance in entrances {
    invariant every visit: Visit {
      visits.has(visit)
        == (entrances[..at].has(visit.entrance) and plan.destinations.has(visit.destination))
    }

    visits.append(visits_from(plan, entrance))
  }

  visits
}

// Every visit gets its trail, so none can fail without being reported.
pub fn trails_of(plan: Plan, atlas: Atlas, panels: Panels) -> List<Trail> {
  proved require stays_in(plan, atlas)
  claim every visit in visits_to(plan) { result.has(follow(plan, atlas, panels, visit)) }
  claim every trail in result {
    every step in trail.steps { atlas.ways.has(step.way) }
  }

  claim result.map(trail => trail.visit) == visits_to(plan)
  claim every trail in result { trail == follow(plan, atlas, panels, trail.visit) }

  visits_to(plan).map(visit => follow(plan, atlas, panels, visit))
}
