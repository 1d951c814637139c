import ./builders { add_spur }
import ./compass { Heading, Point }
import ./fixtures {
  door, landing, lifts, lobby, maternity, pharmacy, shop, step_free_to_maternity, to_blue_zone,
  to_elevator, to_maternity, to_pharmacy, two_storeys, upper_lifts, ward,
}
import ./parts { Block, Junction, JunctionId }
import ./picks { trails_of }

fn two_storeys_with(signs: [(JunctionId, Heading, Block)]) -> Plan {
  var plan = two_storeys()
  for (junction, side, block) in signs { plan.add_block(block.at(Spot { junction, side })) }
  plan
}

// The junctions that a visitor gets to after the door, and what stops them.
fn walk(
  plan: Plan,
  destination: DestinationId,
  is_step_free: Bool = false,
) -> (List<JunctionId>, Trouble?) {
  visit = Visit { entrance: Spot { junction: door, side: :south }, destination, is_step_free }
  trail = follow(Signage(plan), visit, Picks())
  (trail.steps.map(step => step.way.to.junction), trail.trouble)
}

test "a visitor carries on without signs until there's a choice" {
  expect walk(two_storeys(), pharmacy) == ([lobby], :no_sign)
  expect walk(two_storeys_with([(lobby, :south, to_pharmacy)]), pharmacy) == ([lobby, shop], none)
}

test "a corridor on the side that a visitor came in by is a choice too" {
  var by_the_street_doors = two_storeys_with([(lobby, :south, to_pharmacy)])
  add_spur(edit by_the_street_doors, door, 5, -20)
  expect walk(by_the_street_doors, pharmacy) == ([], :no_sign)

  var by_the_elevator = two_storeys_with([
    (lobby, :south, to_elevator),
    (lifts, :east, to_elevator),
    (landing, :west, to_maternity),
  ])
  var by_a_corridor = copy by_the_elevator
  add_spur(edit by_the_elevator, upper_lifts, -20, 60)
  expect walk(by_the_elevator, maternity) == ([lobby, lifts, upper_lifts], :no_sign)

  by_a_corridor.remove_sign(Spot { junction: landing, side: :west })
  by_a_corridor.unjoin(lobby, landing)
  add_spur(edit by_a_corridor, landing, -20, 36)
  expect walk(by_a_corridor, maternity) == ([lobby, lifts, upper_lifts, landing], :no_sign)
}

test "the only corridor is taken without a sign, even if it's beside the visitor's way in" {
  var plan = two_storeys_with([(lobby, :south, to_pharmacy)])
  plan.replace_junction(door, Junction { ..plan.junctions[door], entrance: :north })
  trails = trails_of(Signage(plan))
  expect trails[0].visit.destination == pharmacy and trails[0].trouble is none
}

test "a sign is no help from behind, or if it lists something else" {
  expect walk(two_storeys_with([(lobby, :north, to_pharmacy)]), pharmacy) == ([lobby], :no_sign)
  expect walk(two_storeys_with([(lobby, :south, to_maternity)]), pharmacy) == ([lobby], :not_listed)
}

test "a visitor follows their destination's zone, and no other" {
  plan = two_storeys_with([(lobby, :south, to_blue_zone), (landing, :south, to_blue_zone)])
  expect walk(plan, maternity) == ([lobby, landing, ward], none)
  expect walk(plan, pharmacy) == ([lobby], :not_listed)
}

test "inside the zone, a visitor needs the destination's own name" {
  var plan = two_storeys_with([(lobby, :south, to_blue_zone), (landing, :south, to_blue_zone)])
  plan.replace_junction(landing, Junction { ..plan.junctions[landing], zone: :blue })
  expect walk(plan, maternity) == ([lobby, landing], :not_listed)
}

test "a step-free visitor won't follow a line that has stairs" {
  plan = two_storeys_with([(lobby, :south, to_maternity), (landing, :south, to_maternity)])
  expect walk(plan, maternity) == ([lobby, landing, ward], none)
  expect walk(plan, maternity, is_step_free: true) == ([lobby], :only_by_stairs)
}

test "a visitor on the wrong level follows the elevator, and rides to their own" {
  plan = two_storeys_with([
    (lobby, :south, to_elevator),
    (lifts, :east, to_elevator),
    (landing, :west, to_maternity),
  ])
  expect walk(plan, maternity, is_step_free: true)
    == ([lobby, lifts, upper_lifts, landing, ward], none)
  expect walk(plan, pharmacy) == ([lobby], :not_listed)
}

test "each visitor takes the line that's meant for them, and nobody rides without being told" {
  plan = two_storeys_with([(lobby, :south, step_free_to_maternity), (lobby, :south, to_maternity)])
  expect walk(plan, maternity) == ([lobby, landing], :no_sign)
  expect walk(plan, maternity, is_step_free: true) == ([lobby, lifts], :no_sign)
}

test "a step-free visitor stops where stairs are the only way on" {
  var plan = two_storeys()
  plan.set_stairs(door, lobby, true)
  expect walk(plan, pharmacy, is_step_free: true) == ([], :only_by_stairs)
}

test "an arrow that could mean two corridors is reported" {
  var plan = two_storeys_with([(lobby, :south, to_pharmacy)])
  add_spur(edit plan, lobby, 30, 25)
  expect walk(plan, pharmacy) == ([lobby], :unclear_arrow)
}

test "signs that send a visitor back and forth are reported" {
  plan = two_storeys_with([
    (lobby, :south, step_free_to_maternity),
    (lifts, :east, to_maternity),
    (lobby, :west, step_free_to_maternity),
  ])
  var closer = copy plan
  closer.replace_junction(lifts, Junction {
    ..plan.junctions[lifts],
    point: Point { east: -5, north: 20 },
  })

  expect walk(closer, maternity) == ([lobby, lifts, lobby], :circle)
}

test "there's a trail from each entrance to each destination, with stairs and without" {
  var plan = two_storeys()
  plan.replace_junction(shop, Junction { ..plan.junctions[shop], entrance: :east })
  trails = trails_of(Signage(plan))
  expect trails.size == 8
  expect trails.filter(trail => trail.trouble is none).map(trail => trail.steps.size) == [0, 0]
}

test "a visitor ignores an elevator that doesn't stop at their level" {
  var plan = two_storeys_with([(lobby, :south, to_elevator)])
  plan.replace_junction(ward, Junction { ..plan.junctions[ward], level: 3 })
  expect walk(plan, maternity) == ([lobby], :not_listed)
}

test "a destination's own name counts for more than its zone" {
  plan = two_storeys_with([(lobby, :south, to_blue_zone), (lobby, :south, step_free_to_maternity)])
  expect walk(plan, maternity) == ([lobby, lifts], :no_sign)
}
