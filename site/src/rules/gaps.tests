import ./builders { between, mended, named, side_of }
import ./compass { Point }
import ./fixtures {
  landing, lifts, lobby, lobby_sign, loop_clinic, maternity, shop, step_free_to_maternity,
  to_blue_zone, to_maternity, to_pharmacy, two_storeys, upper_lifts,
}
import ./parts { Junction }
import ./survey { Survey }

// Each gap's remedy, and how many trails are waiting for it.
fn remedies(plan: Plan) -> List<(Remedy, Int)> {
  Survey(plan).gaps.map((gap, visits) => (gap.remedy, visits.size))
}

test "trails share a gap when one block would mend them both" {
  expect remedies(two_storeys()) == [
    (:add(lobby_sign, to_pharmacy), 2),
    (:add(lobby_sign, to_maternity), 1),
    (:add(lobby_sign, step_free_to_maternity), 1),
  ]
}

test "no sign is offered where there's no route" {
  var plan = two_storeys()
  plan.remove_junction(upper_lifts)
  plan.unjoin(lobby, shop)
  expect remedies(plan)
    == [(:build_route, 2), (:add(lobby_sign, to_maternity), 1), (:build_step_free_route, 1)]
}

test "a circle is mended where it turns the wrong way" {
  var plan = two_storeys()
  plan.replace_junction(lifts, Junction {
    ..plan.junctions[lifts],
    point: Point { east: -5, north: 20 },
  })

  back_in_lobby = Spot { junction: lobby, side: :west }
  plan.add_block(lobby_sign, step_free_to_maternity)
  plan.add_block(back_in_lobby, step_free_to_maternity)
  plan.add_block(Spot { junction: lifts, side: :east }, to_maternity)
  circle = Survey(plan).gaps.keys().first_where(gap => gap.trouble == :circle)
  expect circle?.remedy == some(:add(lobby_sign, to_maternity))
}

test "mending hangs signs only where there's a choice, and one trail serves both visitors" {
  var plan = two_storeys()
  mend_all(edit plan)
  expect remedies(plan) == []
  expect plan.signs.into_list() == [
    (lobby_sign, [to_pharmacy, step_free_to_maternity]),
    (Spot { junction: lifts, side: :east }, [step_free_to_maternity]),
    (Spot { junction: landing, side: :west }, [to_maternity]),
  ]
}

fn point(edit plan: Plan, spot: Spot, block: Block, far_end: Int) {
  plan.add_block(spot, block)
  plan.choose_corridor(spot, block, JunctionId(far_end))
}

test "mending leaves a block that its choice leaves off, and doesn't go round it" {
  var plan = loop_clinic()
  pharmacy = named(plan, "Pharmacy")
  point(edit plan, lobby_sign, pharmacy, 5)
  expect remedies(plan) == [(:change_choice(lobby_sign, pharmacy), 2)] and mended(plan) == plan
}

test "a circle of chosen lines is blamed on the one that leads away" {
  var plan = loop_clinic()
  pharmacy = named(plan, "Pharmacy")
  point(edit plan, lobby_sign, pharmacy, 3)
  point(edit plan, side_of(3, :south), pharmacy, 2)
  point(edit plan, side_of(2, :north), pharmacy, 3)
  expect remedies(plan) == [(:change_choice(side_of(3, :south), pharmacy), 2)]
  expect mended(plan) == plan
}

test "a circle that a chosen line only leads into is mended by a line" {
  var plan = loop_clinic()
  pharmacy = named(plan, "Pharmacy")
  plan.join(between(5, 6))
  point(edit plan, lobby_sign, pharmacy, 5)
  plan.add_block(side_of(5, :east), pharmacy)
  point(edit plan, side_of(2, :west), to_blue_zone, 5)
  expect remedies(plan) == [(:add(side_of(2, :west), pharmacy), 2)]
  expect remedies(mended(plan)) == []
}

test "a chosen route with stairs needs a step-free line beside it, though the easiest has none" {
  var plan = loop_clinic()
  pharmacy = named(plan, "Pharmacy")
  plan.set_stairs(JunctionId(3), JunctionId(4), true)
  point(edit plan, lobby_sign, pharmacy, 3)
  plan.add_block(side_of(3, :south), pharmacy)
  expect remedies(plan) == [(:add(lobby_sign, Block { ..pharmacy, is_step_free: true }), 1)]
  expect remedies(mended(plan)) == []
}
