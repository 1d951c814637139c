import ./builders { add_along, between, named, side_of }
import ./compass { Heading }
import ./fixtures {
  landing, lifts, lobby, loop_clinic, shop, step_free_to_maternity, to_blue_zone, to_elevator,
  to_maternity, to_pharmacy, two_storeys, upper_lifts,
}
import ./parts { Corridor, JunctionId }

const every_block = [to_pharmacy, to_elevator, to_maternity, step_free_to_maternity, to_blue_zone]

fn panel_with(take plan: Plan, junction: JunctionId, side: Heading, blocks: [Block]) -> Panel {
  spot = Spot { junction, side }
  plan.put_sign(spot, copy blocks)
  panel_at(plan, Atlas(plan), spot)
}

fn outline(panel: Panel) -> List<(Pointer, List<Block>)> {
  panel.groups.map(group => (group.pointer, group.lines.map(line => line.block)))
}

test "lines are grouped ahead, left and then right, and keep their order within a group" {
  expect outline(panel_with(two_storeys(), lobby, :south, every_block)) == [
    (:go(:ahead), [to_maternity, to_blue_zone]),
    (:go(:left), [to_elevator, step_free_to_maternity]),
    (:go(:right), [to_pharmacy]),
  ]
}

test "the same blocks get other arrows on a sign that faces another way" {
  expect outline(panel_with(two_storeys(), lobby, :east, every_block)) == [
    (:go(:ahead), [to_elevator, step_free_to_maternity]),
    (:go(:right), [to_maternity, to_blue_zone]),
    (:go(:back), [to_pharmacy]),
  ]
}

test "a line is marked if there are stairs anywhere on its route" {
  panel = panel_with(two_storeys(), shop, :north, every_block)
  expect panel.lines().filter(line => line.has_stairs).map(line => line.block)
    == [to_maternity, to_blue_zone]
  expect outline(panel)[0] == (:here, [to_pharmacy])
}

test "an elevator's lobby points at its doors, and names the level to ride to" {
  panel = panel_with(two_storeys(), lifts, :south, [step_free_to_maternity, to_elevator])
  expect outline(panel)
    == [(:go(:left), [to_elevator]), (:ride(:left, 2), [step_free_to_maternity])]
  expect panel.lines()[0].levels == [1, 2]
  expect panel.lines()[0].wording == Wording { english: "Elevator A", french: "Ascenseur A" }
}

test "a step-free block is left off when only stairs lead there" {
  var plan = two_storeys()
  plan.remove_junction(upper_lifts)
  panel = panel_with(plan, lobby, :south, [step_free_to_maternity, to_maternity])
  expect outline(panel) == [(:go(:ahead), [to_maternity])]
  expect panel.left_off == [step_free_to_maternity]
}

// The line that a block makes once it's on a sign, and points along the corridor to a junction.
fn line_along(take plan: Plan, placement: Placement, far_end: JunctionId) -> Line? {
  add_along(edit plan, placement, far_end)
  panel = panel_at(plan, Atlas(plan), placement.spot)
  line = panel.lines().first_where(it => it.block == placement.block)
  expect panel.left_off.has(placement.block) == (line is none)
  line
}

test "a line is grouped under its chosen corridor's arrow, and the others stay" {
  var plan = loop_clinic()
  [emergency, imaging, pharmacy, laboratory] =
    copy plan.blocks_at(side_of(2, :south)) else panic("it has four")
  plan.choose_corridor(pharmacy.at(side_of(2, :south)), JunctionId(3))
  expect outline(panel_at(plan, Atlas(plan), side_of(2, :south))) == [
    (:go(:ahead), [imaging, pharmacy]),
    (:go(:left), [emergency]),
    (:go(:ahead_right), [laboratory]),
  ]
}

test "a block is left off if its only way on comes back through the junction" {
  var plan = loop_clinic()
  (sign, pharmacy, triage) = (side_of(2, :south), named(plan, "Pharmacy"), JunctionId(5))
  expect line_along(plan, pharmacy.at(sign), triage) is none

  // Coming back is still easier, at 70 m from Triage against 90.
  plan.join(between(5, 6))
  expect line_along(plan, pharmacy.at(sign), triage)?.pointer == some(:go(:left))
}

test "a choice has no effect where a block's destination, zone or elevator is" {
  plan = two_storeys()
  expect line_along(plan, to_pharmacy.at(side_of(4, :west)), lobby)?.pointer == some(:here)
  expect line_along(plan, to_blue_zone.at(side_of(7, :west)), landing)?.pointer == some(:here)
  expect line_along(plan, to_elevator.at(side_of(3, :east)), lobby)?.pointer == some(:go(:ahead))
}

test "stairs go by the chosen route, and a step-free block is left off sooner than take them" {
  (plan, sign) = (two_storeys(), side_of(2, :south))
  expect line_along(plan, to_maternity.at(sign), lifts)?.has_stairs == false
  expect line_along(plan, to_maternity.at(sign), landing)?.has_stairs == true
  expect line_along(plan, step_free_to_maternity.at(sign), landing) is none
  expect line_along(plan, to_elevator.at(sign), landing) is none

  // Here the corridor is level, and the stairs are further on.
  expect line_along(plan, to_maternity.at(side_of(3, :east)), lobby)?.has_stairs == true
  expect line_along(plan, step_free_to_maternity.at(side_of(3, :east)), lobby) is none
}

test "a chosen corridor is walked, even if an elevator joins the same two junctions" {
  var plan = two_storeys()
  plan.join(Corridor { from: lifts, to: upper_lifts, has_stairs: true })
  sign = side_of(3, :south)
  expect line_along(plan, to_maternity.at(sign), upper_lifts)?.pointer == some(:go(:ahead))
  expect line_along(plan, step_free_to_maternity.at(sign), upper_lifts) is none
}
