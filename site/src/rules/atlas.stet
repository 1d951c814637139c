// The routes for every block that a plan could have. They depend on the building and not on its
// signs, so one atlas serves while signs are being added.
import ./parts { Block, Elevator, Junction, JunctionId, Subject, Zone }
import ./plan { Plan }
import ./routes { Route, Routes, are_sound, routes_to }
import ./ways { Way, ways_of }

pub type Atlas { pub readonly ways: List<Way>, pub readonly routes: Map<Block, Routes> }
  // A step-free route never uses stairs.
  claim every block, routes in @routes {
    every _, route in routes { not (block.avoids_stairs() and route.has_stairs()) }
  }

pub fn Atlas.new(plan: Plan) -> Atlas {
  claim result.ways == ways_of(plan)
  claim every block, routes in result.routes {
    are_sound(routes, result.ways, goals_of(plan, block.subject), block.avoids_stairs())
  }

  ways = ways_of(plan)
  var routes = Map<Block, Routes>()
  for block in possible_blocks(plan) {
    routes[block] = routes_to(goals_of(plan, block.subject), ways, block.avoids_stairs())
  }

  Atlas { ways, routes }
}

// The route that a block stands for, on a sign at this junction.
pub fn Atlas.route(self, block: Block, from: JunctionId) -> read Route? {
  (try @routes.get(block)).get(from)
}

pub fn Atlas.exits(self, junction: JunctionId) -> List<Way> {
  @ways.filter(way => way.from.junction == junction)
}

// The junctions at which someone has arrived at a subject.
pub fn goals_of(plan: Plan, subject: Subject) -> List<JunctionId> {
  plan.junctions.keys().filter(id => match subject {
    :destination(destination) => plan.destinations.get(destination)?.junction == id
    :zone(zone) => plan.junctions[id].zone == zone
    :elevator(elevator) => plan.junctions[id].stop?.elevator == elevator
  })
}

// Each destination, zone and elevator that's somewhere in the building.
pub fn subjects_of(plan: Plan) -> List<Subject> {
  subjects = plan.destinations.keys().map(id => Subject.destination(id))
    + Zone.all.map(zone => Subject.zone(zone))
    + Elevator.all.map(elevator => Subject.elevator(elevator))
  subjects.filter(subject => not goals_of(plan, subject).is_empty())
}

fn possible_blocks(plan: Plan) -> List<Block> {
  subjects_of(plan).flat_map(subject => [Block { subject }, Block { subject, is_step_free: true }])
}
