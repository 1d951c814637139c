// The easiest route to a goal, from everywhere at once.
import ./parts { JunctionId }
import ./ways { Way }

// A route with no ways starts at its goal.
pub data Route { ways: List<Way>, goal: JunctionId, effort: Int }

// The junctions that aren't in it have no route.
pub type Routes = Map<JunctionId, Route>

pub fn Route.has_stairs(self) -> Bool { @ways.any(way => way.means == :stairs) }

// Whether each of these ways starts where the one before it ended.
pub spec fn leads(path: [Way], from: JunctionId, to: JunctionId) -> Bool {
  if path.is_empty() { return from == to }
  path[0].from.junction == from
    and path[path.size - 1].to.junction == to
    and every i in 1..path.size { path[i - 1].to.junction == path[i].from.junction }
}

pub spec fn can_walk(path: [Way], ways: [Way], avoids_stairs: Bool) -> Bool {
  every way in path {
    ways.has(way) and not (avoids_stairs and way.means == :stairs)
  }
}

// Whether every route really leads from its junction to one of the goals.
pub spec fn are_sound(
  routes: Routes,
  ways: [Way],
  goals: [JunctionId],
  avoids_stairs: Bool,
) -> Bool {
  every from, route in routes {
    goals.has(route.goal)
      and leads(route.ways, from, route.goal)
      and can_walk(route.ways, ways, avoids_stairs)
      and route.effort == route.ways.sum(way => Int(way.effort))
  }
}

// Whether starting along `way` would beat the best route that's known from its start.
fn is_shortcut(way: Way, routes: Routes, avoids_stairs: Bool) -> Bool {
  if avoids_stairs and way.means == :stairs { return false }
  onward = routes.get(way.to.junction) else return false
  known = routes.get(way.from.junction) else return true
  way.effort + onward.effort < known.effort
}

// Whether every goal has its route, and no way would improve on any route.
pub spec fn are_settled(
  routes: Routes,
  ways: [Way],
  goals: [JunctionId],
  avoids_stairs: Bool,
) -> Bool {
  has_goals = every goal in goals { routes.has(goal) and routes[goal].effort <= 0 }
  has_goals and every way in ways { not is_shortcut(way, routes, avoids_stairs) }
}

// This is Bellman and Ford's method, which takes shortcuts until there are none left.
pub fn routes_to(goals: [JunctionId], ways: [Way], avoids_stairs: Bool) -> Routes {
  claim terminates
  claim are_sound(result, ways, goals, avoids_stairs)
  claim every goal in goals { result.has(goal) and result[goal].effort <= 0 }
  claim every way in ways { not is_shortcut(way, result, avoids_stairs) }

  var routes = Routes()
  for goal in goals { routes[goal] = Route { ways: [], goal, effort: 0 } }
  while ways.any(way => is_shortcut(way, routes, avoids_stairs)) {
    invariant every goal in goals { routes.has(goal) and routes[goal].effort <= 0 }
    decreases (unreached(ways, routes), total_effort(routes))

    spec before = routes
    for at, way in ways {
      invariant are_sound(routes, ways, goals, avoids_stairs)
      invariant every goal in goals { routes.has(goal) and routes[goal].effort <= 0 }
      invariant is_progress(ways, before, routes)
        or (identical(routes, before)
          and every done in ways[..at] { not is_shortcut(done, routes, avoids_stairs) })

      if not is_shortcut(way, routes, avoids_stairs) { continue }
      route = routes[way.to.junction].preceded_by(way)
      spec earlier = routes
      routes[way.from.junction] = route
      prove is_progress(ways, earlier, routes)
    }
  }

  routes
}

// Whether a route begins with this way, and goes on to a goal without coming back to its start.
pub spec fn goes_along(
  route: Route,
  first: Way,
  goals: [JunctionId],
  ways: [Way],
  avoids_stairs: Bool,
) -> Bool {
  route.ways.first() == first
    and goals.has(route.goal)
    and leads(route.ways, first.from.junction, route.goal)
    and can_walk(route.ways, ways, avoids_stairs)
    and route.effort == route.ways.sum(way => Int(way.effort))
    and every way in route.ways { way.to.junction != first.from.junction }
}

// The easiest such route.
pub fn route_along(first: Way, goals: [JunctionId], ways: [Way], avoids_stairs: Bool) -> Route? {
  proved require ways.has(first) and first.to.junction != first.from.junction
  claim if result is some(route) { goes_along(route, first, goals, ways, avoids_stairs) }
  claim every other: Route {
    if goes_along(other, first, goals, ways, avoids_stairs) {
      result is some(route) and route.effort <= other.effort
    }
  }

  if avoids_stairs and first.means == :stairs { return none }
  (ways_on, next) = (ways.filter(way => way.to.junction != first.from.junction), first.to.junction)
  onward = routes_to(goals, ways_on, avoids_stairs)
  prove every other: Route {
    if goes_along(other, first, goals, ways, avoids_stairs) {
      onward.has(next) and first.effort + onward[next].effort <= other.effort
    }
  } by {
    finds_the_easiest(onward, goals, ways_on, avoids_stairs, other.ways[1..], next, other.goal)
  }

  (try onward.get(next)).preceded_by(first)
}

spec fn unreached(ways: [Way], routes: Routes) -> Int {
  ways.count(way => not routes.has(way.from.junction))
}

spec fn total_effort(routes: Routes) -> Int { routes.values().sum(route => route.effort) }

// A shortcut either gives a junction its first route, or makes one easier.
spec fn is_progress(ways: [Way], before: Routes, after: Routes) -> Bool {
  unreached(ways, after) < unreached(ways, before)
    or (unreached(ways, after) == unreached(ways, before)
      and total_effort(after) < total_effort(before))
}

fn Route.preceded_by(self, way: Way) -> Route {
  Route { ways: [way] + @ways, goal: @goal, effort: way.effort + @effort }
}

// If any walk at all leads to a goal, then settled routes have one that's no harder than that walk.
pub proof fn finds_the_easiest(
  routes: Routes,
  goals: [JunctionId],
  ways: [Way],
  avoids_stairs: Bool,
  path: [Way],
  from: JunctionId,
  goal: JunctionId,
) {
  require are_settled(routes, ways, goals, avoids_stairs)
  require goals.has(goal) and leads(path, from, goal) and can_walk(path, ways, avoids_stairs)

  claim routes.has(from) and routes[from].effort <= path.sum(way => Int(way.effort))

  if path.size > 0 {
    finds_the_easiest(routes, goals, ways, avoids_stairs, path[1..], path[0].to.junction, goal)
  }
}
