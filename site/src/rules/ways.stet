// The ways out of each junction: along a corridor, up or down stairs, or by elevator.
import ./compass { bearing, distance }
import ./parts { Corridor, JunctionId, Level, Spot }
import ./plan { Plan }

// What changing level adds to a route, as a walk of so many metres.
const effort_to_climb_a_level = 10
const effort_to_ride = 30

pub type Means = corridor | stairs | elevator(to_level: Level)

// A way leaves by one side of a junction, and comes in at one side of another.
pub data Way { from: Spot, to: Spot, means: Means, effort: u16 }

// The level that someone has to choose to take this way, or none if it's walked.
pub fn Way.ride(self) -> Level? {
  if @means is :elevator(level) { level } else { none }
}

// Whether a way is really there, with the sides, the steps and the effort that it says it has.
pub spec fn is_in_plan(plan: Plan, way: Way) -> Bool {
  from = plan.junctions.get(way.from.junction) else return false
  to = plan.junctions.get(way.to.junction) else return false
  if way.means is :elevator(level) {
    (some(start), some(end)) = (from.stop, to.stop) else return false
    return start.elevator == end.elevator
      and level == to.level
      and level != from.level
      and way.from.side == start.doors
      and way.to.side == end.doors
      and way.effort == 30
  }

  way.from.side == bearing(from.point, to.point)
    and way.to.side == bearing(to.point, from.point)
    and way.effort == distance(from.point, to.point) + 10 * (to.level - from.level).abs()
    and any corridor in plan.corridors { runs_along(way, corridor) }
}

spec fn runs_along(way: Way, corridor: Corridor) -> Bool {
  corridor.joins(way.from.junction, way.to.junction)
    and way.means == if corridor.has_stairs { Means.stairs } else { Means.corridor }
}

pub fn ways_of(plan: Plan) -> List<Way> {
  claim every way in result { is_in_plan(plan, way) }

  // None is left out, and none is listed twice, which would make its arrow seem unclear.
  claim every way: Way {
    if is_in_plan(plan, way) { result.has(way) }
  }

  claim result.all_distinct(way => way)

  walks(plan) + rides(plan)
}

pub proof fn has_the_same_ways(plan: Plan, other: Plan) {
  require identical(plan.junctions, other.junctions) and identical(plan.corridors, other.corridors)
  claim ways_of(plan) == ways_of(other)
}

fn walks(plan: Plan) -> List<Way> {
  claim every way in result { is_in_plan(plan, way) and way.ride() is none }
  claim every way: Way {
    if is_in_plan(plan, way) and way.ride() is none { result.has(way) }
  }

  claim result.all_distinct(way => way)

  plan.corridors.map(it => walk(plan, it.from, it.to, it.has_stairs))
    + plan.corridors.map(it => walk(plan, it.to, it.from, it.has_stairs))
}

fn rides(plan: Plan) -> List<Way> {
  claim every way in result { is_ride(plan, way) }
  claim every way: Way {
    if is_ride(plan, way) { result.has(way) }
  }

  claim result.all_distinct(way => way)
  spec lobbies = plan.junctions.keys().filter(id => plan.junctions[id].stop is not none)
  claim result == lobbies.flat_map(from => lobbies.filter_map(to => ride(plan, from, to)))

  stops = plan.junctions.keys().filter(id => plan.junctions[id].stop is not none)
  var ways = List<Way>()
  for at, from in stops {
    invariant every way in ways { is_ride(plan, way) and stops[..at].has(way.from.junction) }
    invariant every way: Way {
      if is_ride(plan, way) and stops[..at].has(way.from.junction) { ways.has(way) }
    }

    invariant ways == stops[..at].flat_map(it => stops.filter_map(to => ride(plan, it, to)))

    ways.append(rides_from(plan, from, stops))
  }

  ways
}

spec fn is_ride(plan: Plan, way: Way) -> Bool { is_in_plan(plan, way) and way.ride() is not none }

fn rides_from(plan: Plan, from: JunctionId, stops: [JunctionId]) -> List<Way> {
  proved require stops.all_distinct(id => id)
  proved require plan.junctions.has(from) and every id in stops { plan.junctions.has(id) }
  claim every way in result { is_ride(plan, way) and way.from.junction == from }
  claim every way: Way {
    if is_ride(plan, way) and way.from.junction == from and stops.has(way.to.junction) {
      result.has(way)
    }
  }

  claim result.all_distinct(way => way)
  claim result == stops.filter_map(to => ride(plan, from, to))

  var ways = List<Way>()
  for at, to in stops {
    invariant every way: Way {
      ways.has(way)
        == (is_ride(plan, way) and way.from.junction == from and stops[..at].has(way.to.junction))
    }

    if ride(plan, from, to) is some(way) { ways.push(way) }
  }

  ways
}

fn walk(plan: Plan, from: JunctionId, to: JunctionId, has_stairs: Bool) -> Way {
  (start, end) = (plan.junctions[from], plan.junctions[to])
  climb = u16((end.level - start.level).abs() * effort_to_climb_a_level)
  Way {
    from: Spot { junction: from, side: bearing(start.point, end.point) },
    to: Spot { junction: to, side: bearing(end.point, start.point) },
    means: if has_stairs { :stairs } else { :corridor },
    effort: distance(start.point, end.point) + climb,
  }
}

// The ride between two junctions, if they're stops of one elevator on different levels.
fn ride(plan: Plan, from: JunctionId, to: JunctionId) -> Way? {
  proved require plan.junctions.has(from) and plan.junctions.has(to)
  claim every way: Way {
    (result == way) == (is_ride(plan, way) and way.from.junction == from and way.to.junction == to)
  }

  (start, end) = (plan.junctions[from], plan.junctions[to])
  (boarding, leaving) = (try start.stop, try end.stop)
  if boarding.elevator != leaving.elevator or start.level == end.level { return none }
  Way {
    from: Spot { junction: from, side: boarding.doors },
    to: Spot { junction: to, side: leaving.doors },
    means: :elevator(end.level),
    effort: effort_to_ride,
  }
}
