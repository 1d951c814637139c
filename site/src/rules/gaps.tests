import ./builders { add_along, between, mended, named, side_of }
import ./compass { Point }
import ./fixtures {
  landing, lifts, lobby, lobby_sign, loop_clinic, shop, step_free_to_maternity, to_blue_zone,
  to_maternity, to_pharmacy, two_storeys, upper_lifts,
}
import ./parts { Junction }
import ./survey { Survey }

// Each gap's remedy, and how many trails are waiting for it.
fn remedies(plan: Plan) -> List<(Remedy, Int)> {
  Survey(plan).gaps.map((gap, visits) => (gap.remedy, visits.size))
}

test "trails share a gap when one block would mend them both" {
  expect remedies(two_storeys()) == [
    (:add(to_pharmacy.at(lobby_sign)), 2),
    (:add(to_maternity.at(lobby_sign)), 1),
    (:add(step_free_to_maternity.at(lobby_sign)), 1),
  ]
}

test "no sign is offered where there's no route" {
  var plan = two_storeys()
  plan.remove_junction(upper_lifts)
  plan.unjoin(lobby, shop)
  expect remedies(plan)
    == [(:build_route, 2), (:add(to_maternity.at(lobby_sign)), 1), (:build_step_free_route, 1)]
}

test "a circle is mended where it turns the wrong way" {
  var plan = two_storeys()
  plan.replace_junction(lifts, Junction {
    ..plan.junctions[lifts],
    point: Point { east: -5, north: 20 },
  })

  back_in_lobby = Spot { junction: lobby, side: :west }
  plan.add_block(step_free_to_maternity.at(lobby_sign))
  plan.add_block(step_free_to_maternity.at(back_in_lobby))
  plan.add_block(to_maternity.at(Spot { junction: lifts, side: :east }))
  circle = Survey(plan).gaps.keys().first_where(gap => gap.trouble == :circle)
  expect circle?.remedy == some(:add(to_maternity.at(lobby_sign)))
}

test "mending hangs signs only where there's a choice, and one trail serves both visitors" {
  var plan = two_storeys()
  mend_all(edit plan)
  expect remedies(plan) == []
  expect plan.signs.into_list() == [
    (lobby_sign, [to_pharmacy, step_free_to_maternity]),
    (Spot { junction: lifts, side: :east }, [step_free_to_maternity]),
    (Spot { junction: landing, side: :west }, [to_maternity]),
  ]
}

test "mending leaves a block that its choice leaves off, and doesn't go round it" {
  var plan = loop_clinic()
  pharmacy = named(plan, "Pharmacy")
  add_along(edit plan, pharmacy.at(lobby_sign), JunctionId(5))
  expect remedies(plan) == [(:change_choice(pharmacy.at(lobby_sign)), 2)] and mended(plan) == plan
}

test "a circle of chosen lines is blamed on the one that leads away" {
  var plan = loop_clinic()
  pharmacy = named(plan, "Pharmacy")
  add_along(edit plan, pharmacy.at(lobby_sign), JunctionId(3))
  add_along(edit plan, pharmacy.at(side_of(3, :south)), JunctionId(2))
  add_along(edit plan, pharmacy.at(side_of(2, :north)), JunctionId(3))
  expect remedies(plan) == [(:change_choice(pharmacy.at(side_of(3, :south))), 2)]
  expect mended(plan) == plan
}

test "a circle that a chosen line only leads into is mended by a line" {
  var plan = loop_clinic()
  pharmacy = named(plan, "Pharmacy")
  plan.join(between(5, 6))
  add_along(edit plan, pharmacy.at(lobby_sign), JunctionId(5))
  plan.add_block(pharmacy.at(side_of(5, :east)))
  add_along(edit plan, to_blue_zone.at(side_of(2, :west)), JunctionId(5))
  expect remedies(plan) == [(:add(pharmacy.at(side_of(2, :west))), 2)]
  expect remedies(mended(plan)) == []
}

test "a chosen route with stairs needs a step-free line beside it, though the easiest has none" {
  var plan = loop_clinic()
  pharmacy = named(plan, "Pharmacy")
  plan.set_stairs(JunctionId(3), JunctionId(4), true)
  add_along(edit plan, pharmacy.at(lobby_sign), JunctionId(3))
  plan.add_block(pharmacy.at(side_of(3, :south)))
  expect remedies(plan) == [(:add(Block { ..pharmacy, is_step_free: true }.at(lobby_sign)), 1)]
  expect remedies(mended(plan)) == []
}
