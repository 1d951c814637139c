// The routes for every block that a plan could have. They depend only on the building and the
// chosen corridors, so one atlas serves while other lines are being added or removed.
import ./parts { Block, Elevator, JunctionId, Placement, Subject, Zone }
import ./plan { Plan }
import ./routes {
  Route, Routes, are_settled, are_sound, finds_the_easiest, leads, route_along, routes_to,
}
import ./ways { Way, is_in_plan, ways_of }

// `chosen` has the route of each block that has a chosen corridor, or none if that leads nowhere.
pub type Atlas {
  pub readonly ways: List<Way>,
  pub readonly routes: Map<Block, Routes>,
  chosen: Map<Placement, Route?>,
}
  // A step-free route never uses stairs.
  claim every block, routes in @routes {
    every _, route in routes { not (block.avoids_stairs() and route.has_stairs()) }
  }
  claim every placement, found in @chosen {
    not (placement.block.avoids_stairs() and found is some(route) and route.has_stairs())
  }

// Whether someone at this junction has arrived at a subject.
pub spec fn is_at(plan: Plan, subject: Subject, id: JunctionId) -> Bool {
  junction = plan.junctions.get(id) else return false
  match subject {
    :destination(it) => plan.destinations.has(it) and plan.destinations[it].junction == id
    :zone(zone) => junction.zone == zone
    :elevator(elevator) => junction.stop is some(stop) and stop.elevator == elevator
  }
}

// Whether a route takes someone from a junction to what a block names, by ways that the block
// allows. It goes by the plan alone, and not by anything that's been worked out from it.
pub spec fn serves(plan: Plan, block: Block, from: JunctionId, route: Route) -> Bool {
  is_step_free = block.is_step_free or block.subject is :elevator(_)
  is_at(plan, block.subject, route.goal)
    and leads(route.ways, from, route.goal)
    and route.effort == route.ways.sum(way => Int(way.effort))
    and every way in route.ways {
      is_in_plan(plan, way) and not (is_step_free and way.means == :stairs)
    }
}

// Whether a block on a sign may stand for a route. With a chosen corridor that has an effect, the
// route has to set off along that, and never come back through the sign's junction.
pub spec fn serves_line(plan: Plan, placement: Placement, route: Route) -> Bool {
  (block, here) = (placement.block, placement.spot.junction)
  if not serves(plan, block, here, route) { return false }
  far_end = plan.chosen_corridor(placement) else return true
  if is_at(plan, block.subject, here) { return true }
  route.ways.first() is some(first)
    and first.ride() is none
    and first.to.junction == far_end
    and every way in route.ways { way.to.junction != here }
}

// Whether this is the easiest route that a block may stand for, or none if it has no route.
pub spec fn is_line_route(plan: Plan, placement: Placement, found: Route?) -> Bool {
  (if found is some(route) { serves_line(plan, placement, route) }) and every other: Route {
    if serves_line(plan, placement, other) { found is some(route) and route.effort <= other.effort }
  }
}

pub spec fn Atlas.is_of(self, plan: Plan) -> Bool {
  @has_the_easiest_routes(plan) and @has_the_chosen_routes(plan)
}

spec fn Atlas.has_the_chosen_routes(self, plan: Plan) -> Bool {
  opaque

  every placement: Placement {
    @chosen.has(placement) == plan.chosen_corridors.has(placement)
      and if @chosen.get(placement) is some(found) { is_line_route(plan, placement, found) }
  }
}

// Whether this atlas has just the plan's ways, and the easiest route for each block from each
// junction that has any.
spec fn Atlas.has_the_easiest_routes(self, plan: Plan) -> Bool {
  has_the_ways = every way: Way { @ways.has(way) == is_in_plan(plan, way) }
  has_real_routes = every block: Block {
    every from: JunctionId {
      if @route(block, from) is some(route) { serves(plan, block, from, route) }
    }
  }

  has_the_ways and has_real_routes and every block: Block {
    every from: JunctionId {
      every other: Route {
        if serves(plan, block, from, other) {
          @route(block, from) is some(route) and route.effort <= other.effort
        }
      }
    }
  }
}

pub fn Atlas.new(plan: Plan) -> Atlas {
  claim result.is_of(plan)
  claim result.ways == ways_of(plan)
  claim every block, routes in result.routes {
    are_sound(routes, result.ways, goals_of(plan, block.subject), block.avoids_stairs())
  }

  // Ties between routes are settled by the building alone, and a chosen route by its own choice.
  claim every block: Block {
    result.routes.has(block) or goals_of(plan, block.subject).is_empty()
  }

  claim every block, routes in result.routes {
    identical(routes, routes_to(goals_of(plan, block.subject), result.ways, block.avoids_stairs()))
  }

  claim every placement, far_end in plan.chosen_corridors {
    result.line_route(placement) == chosen_route(plan, result.ways, placement, far_end)
  }

  ways = ways_of(plan)
  var routes = Map<Block, Routes>()
  for block in possible_blocks(plan) {
    routes[block] = routes_to(goals_of(plan, block.subject), ways, block.avoids_stairs())
  }

  var chosen = Map<Placement, Route?>()
  for placement, far_end in plan.chosen_corridors {
    invariant every it: Placement {
      chosen.has(it) == (plan.chosen_corridors.has(it) and not _rest.has(it))
    }

    invariant every it, found in chosen { is_line_route(plan, it, found) }

    chosen[placement] = chosen_route(plan, ways, placement, far_end)
  }

  atlas = Atlas { ways, routes, chosen }
  proof is_of_when_settled(plan, atlas)
  atlas
}

fn chosen_route(plan: Plan, ways: [Way], placement: Placement, far_end: JunctionId) -> Route? {
  proved require plan.chosen_corridors.get(placement) == far_end
  proved require every way: Way { ways.has(way) == is_in_plan(plan, way) }
  claim is_line_route(plan, placement, result)

  (here, goals) = (placement.spot.junction, goals_of(plan, placement.block.subject))
  if goals.has(here) { return Route { ways: [], goal: here, effort: 0 } }

  // An elevator may join the same two junctions.
  corridor = try ways.first_where(way => {
    way.from.junction == here and way.to.junction == far_end and way.ride() is none
  })

  route_along(corridor, goals, ways, placement.block.avoids_stairs())
}

proof fn is_of_when_settled(plan: Plan, atlas: Atlas) {
  require every way: Way { atlas.ways.has(way) == is_in_plan(plan, way) }
  require every block: Block {
    every id: JunctionId {
      if is_at(plan, block.subject, id) { atlas.routes.has(block) }
    }
  }

  require every block, routes in atlas.routes {
    goals = goals_of(plan, block.subject)
    are_sound(routes, atlas.ways, goals, block.avoids_stairs())
      and are_settled(routes, atlas.ways, goals, block.avoids_stairs())
  }

  claim atlas.has_the_easiest_routes(plan)

  prove every block: Block {
    every from: JunctionId {
      if atlas.route(block, from) is some(route) { serves(plan, block, from, route) }
    }
  }

  prove every block: Block {
    every from: JunctionId {
      every other: Route {
        if serves(plan, block, from, other) {
          atlas.route(block, from) is some(route) and route.effort <= other.effort
        }
      }
    }
  } by {
    finds_the_easiest(
      atlas.routes[block],
      goals_of(plan, block.subject),
      atlas.ways,
      block.avoids_stairs(),
      other.ways,
      from,
      other.goal,
    )
  }
}

// The easiest route from a junction to what a block names.
pub fn Atlas.route(self, block: Block, from: JunctionId) -> read Route? {
  (try @routes.get(block)).get(from)
}

// The route that a block on a sign stands for.
pub fn Atlas.line_route(self, placement: Placement) -> read Route? {
  claim every plan: Plan {
    if @is_of(plan) {
      is_line_route(plan, placement, result)
        and (plan.chosen_corridor(placement) is not none
          or result == @route(placement.block, placement.spot.junction))
    }
  }

  @chosen.get(placement) else @route(placement.block, placement.spot.junction)
}

pub fn Atlas.exits(self, junction: JunctionId) -> List<Way> {
  claim every way: Way {
    result.has(way) == (@ways.has(way) and way.from.junction == junction)
  }

  @ways.filter(way => way.from.junction == junction)
}

// The junctions at which someone has arrived at a subject.
pub fn goals_of(plan: Plan, subject: Subject) -> List<JunctionId> {
  claim every id: JunctionId { result.has(id) == is_at(plan, subject, id) }

  plan.junctions.keys().filter(id => match subject {
    :destination(destination) => plan.destinations.get(destination)?.junction == id
    :zone(zone) => plan.junctions[id].zone == zone
    :elevator(elevator) => plan.junctions[id].stop?.elevator == elevator
  })
}

// Each destination, zone and elevator that's somewhere in the building.
pub fn subjects_of(plan: Plan) -> List<Subject> {
  claim every subject: Subject {
    every id: JunctionId {
      if is_at(plan, subject, id) { result.has(subject) }
    }
  }

  subjects = plan.destinations.keys().map(id => Subject.destination(id))
    + Zone.all.map(zone => Subject.zone(zone))
    + Elevator.all.map(elevator => Subject.elevator(elevator))
  prove every zone: Zone { subjects.has(:zone(zone)) }
  prove every elevator: Elevator { subjects.has(:elevator(elevator)) }
  prove every id, _ in plan.destinations { subjects.has(:destination(id)) }
  subjects.filter(subject => not goals_of(plan, subject).is_empty())
}

fn possible_blocks(plan: Plan) -> List<Block> {
  claim every block: Block {
    every id: JunctionId {
      if is_at(plan, block.subject, id) { result.has(block) }
    }
  }

  subjects_of(plan).flat_map(subject => [Block { subject }, Block { subject, is_step_free: true }])
}
