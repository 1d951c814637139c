import ./fixtures { door, landing, lifts, lobby, two_storeys, upper_lifts, ward }
import ./parts { Spot }
import ./ways { ways_of }

fn stops_on(route: Route) -> List<JunctionId> { route.ways.map(way => way.to.junction) }

test "a corridor is a way in both directions, and an elevator leaves by its doors" {
  ways = ways_of(two_storeys())
  expect ways.size == 14
  expect ways.filter(way => way.from.junction == lifts) == [
    Way {
      from: Spot { junction: lifts, side: :east },
      to: Spot { junction: lobby, side: :west },
      means: :corridor,
      effort: 20,
    },
    Way {
      from: Spot { junction: lifts, side: :west },
      to: Spot { junction: upper_lifts, side: :north },
      means: :elevator(2),
      effort: 30,
    },
  ]
}

test "the easiest route takes the stairs, and the step-free one goes round by the elevator" {
  ways = ways_of(two_storeys())
  easiest = routes_to([ward], ways, false)[door]
  expect stops_on(easiest) == [lobby, landing, ward] and easiest.effort == 60
  expect easiest.has_stairs()

  step_free = routes_to([ward], ways, true)[door]
  expect stops_on(step_free) == [lobby, lifts, upper_lifts, landing, ward]
    and step_free.effort == 110
  expect not step_free.has_stairs()
}

test "there's no step-free route to a level that only stairs reach" {
  var plan = two_storeys()
  plan.remove_junction(upper_lifts)
  expect routes_to([ward], ways_of(plan), true).keys() == [ward, landing]
}

test "a route goes to the nearest of several goals" {
  routes = routes_to([door, ward], ways_of(two_storeys()), false)
  expect routes[lifts].goal == door and routes[upper_lifts].goal == ward
  expect routes[ward].ways == []
}
