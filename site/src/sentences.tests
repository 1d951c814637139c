import ./rules/builders { add_spur }
import ./rules/compass { Point }
import ./rules/fixtures {
  door, lifts, lobby, lobby_sign, maternity, pharmacy, shop, step_free_to_maternity, to_elevator,
  to_maternity, to_pharmacy, two_storeys, upper_lifts,
}
import ./rules/parts { Junction }

// What the report says of one destination: where it drops out, why, and for whom.
fn report(plan: Plan, destination: DestinationId) -> List<Text> {
  Survey(plan).gaps.filter((gap, _) => gap.destination == destination).map((gap, visits) => {
    "{gap.at.code()} {gap_reason(gap)} {who_is_lost(plan, visits)}"
  })
}

test "the report says that nothing leads there only if nothing does" {
  var plan = two_storeys()
  expect report(plan, pharmacy)
    == ["J2-S No sign faces people who come from the south. 2 trails, from Hall"]
  plan.unjoin(lobby, shop)
  expect report(plan, pharmacy)
    == ["J2-S No corridor or elevator leads there from here. 2 trails, from Hall"]
}

test "the report tells a missing step-free line from a missing step-free route" {
  var plan = two_storeys()
  plan.add_block(to_maternity.at(lobby_sign))
  expect report(plan, maternity).last()
    == "J2-S People who come from the south are shown only a way with stairs. 1 trail, from Hall (step-free)"
  plan.remove_junction(upper_lifts)
  expect report(plan, maternity) == [
    "J2-S Every route from here has stairs. It needs an elevator or a ramp. 1 trail, from Hall (step-free)",
  ]
}

test "the report says when an arrow could mean two corridors" {
  var plan = two_storeys()
  plan.add_block(to_pharmacy.at(lobby_sign))
  add_spur(edit plan, lobby, 30, 25)
  expect report(plan, pharmacy) == [
    "J2-S The arrow could mean two ways. Move a junction so that they run apart. 2 trails, from Hall",
  ]
}

test "an elevator with two stops on one level isn't blamed on the corridors" {
  var plan = two_storeys()
  plan.add_block(step_free_to_maternity.at(lobby_sign))
  plan.add_block(step_free_to_maternity.at(Spot { junction: lifts, side: :east }))
  _ = plan.add_junction(Junction {
    ..plan.junctions[upper_lifts],
    point: Point { east: -90, north: 90 },
  })

  expect report(plan, maternity) == [
    "J3-E The elevator has two stops on the level to ride to. Take it off one of them. 2 trails, from Hall",
  ]
}

test "the report says when the signs lead round in a circle" {
  var plan = two_storeys()
  plan.replace_junction(lifts, Junction {
    ..plan.junctions[lifts],
    point: Point { east: -5, north: 20 },
  })

  plan.add_block(step_free_to_maternity.at(lobby_sign))
  plan.add_block(step_free_to_maternity.at(Spot { junction: lobby, side: :west }))
  plan.add_block(to_maternity.at(Spot { junction: lifts, side: :east }))
  expect report(plan, maternity)[0]
    == "J2-W The signs lead round in a circle. 1 trail, from Hall (any route)"
}

test "a drawing doesn't say that there's no route where there's one with stairs" {
  var plan = two_storeys()
  spot = Spot { junction: door, side: :south }
  plan.set_stairs(door, lobby, true)
  plan.unjoin(lobby, shop)
  plan.put_sign(spot, [to_elevator, step_free_to_maternity, to_pharmacy])
  survey = Survey(plan)
  expect warnings_for(plan, survey, survey.signage.panels[spot])
      .filter(it => it.contains("left off"))
    == [
      "Elevator A is left off, since there's no step-free route.",
      "Maternity (step-free) is left off, since there's no step-free route.",
      "Pharmacy is left off, since there's no route.",
    ]
}

test "a block that its choice leaves off isn't said to have no route at all" {
  var plan = two_storeys()
  plan.replace_junction(lifts, Junction { ..plan.junctions[lifts], name: "Lifts" })
  plan.add_block(to_pharmacy.at(lobby_sign))
  plan.choose_corridor(to_pharmacy.at(lobby_sign), lifts)
  survey = Survey(plan)
  expect warnings_for(plan, survey, survey.signage.panels[lobby_sign])
    .has("Pharmacy is left off, since there's no route by way of Lifts.")
  expect report(plan, pharmacy) == [
    "J2-S The sign that faces south has nothing that leads there. Check the corridor that's chosen for its line on J2-S. 2 trails, from Hall",
  ]
}
