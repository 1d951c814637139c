import ./compass { Point }
import ./fixtures {
  landing, lifts, lobby, maternity, shop, step_free_to_maternity, to_maternity, to_pharmacy,
  two_storeys, upper_lifts,
}
import ./parts { Junction }
import ./survey { Survey }

const lobby_sign = Spot { junction: lobby, side: :south }

// Each gap's remedy, and how many trails are waiting for it.
fn remedies(plan: Plan) -> List<(Remedy, Int)> {
  Survey(plan).gaps.map((gap, visits) => (gap.remedy, visits.size))
}

test "trails share a gap when one block would mend them both" {
  expect remedies(two_storeys()) == [
    (:add(lobby_sign, to_pharmacy), 2),
    (:add(lobby_sign, to_maternity), 1),
    (:add(lobby_sign, step_free_to_maternity), 1),
  ]
}

test "no sign is offered where there's no route" {
  var plan = two_storeys()
  plan.remove_junction(upper_lifts)
  plan.unjoin(lobby, shop)
  expect remedies(plan)
    == [(:build_route, 2), (:add(lobby_sign, to_maternity), 1), (:build_step_free_route, 1)]
}

test "a circle is mended where it turns the wrong way" {
  var plan = two_storeys()
  plan.replace_junction(lifts, Junction {
    ..plan.junctions[lifts],
    point: Point { east: -5, north: 20 },
  })

  back_in_lobby = Spot { junction: lobby, side: :west }
  plan.add_block(lobby_sign, step_free_to_maternity)
  plan.add_block(back_in_lobby, step_free_to_maternity)
  plan.add_block(Spot { junction: lifts, side: :east }, to_maternity)
  circle = Survey(plan).gaps.keys().first_where(gap => gap.trouble == :circle)
  expect circle?.remedy == some(:add(lobby_sign, to_maternity))
}

test "mending hangs signs only where there's a choice, and one trail serves both visitors" {
  var plan = two_storeys()
  mend_all(edit plan)
  expect remedies(plan) == []
  expect plan.signs.into_list() == [
    (lobby_sign, [to_pharmacy, step_free_to_maternity]),
    (Spot { junction: lifts, side: :east }, [step_free_to_maternity]),
    (Spot { junction: landing, side: :west }, [to_maternity]),
  ]
}
