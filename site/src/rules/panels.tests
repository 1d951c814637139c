import ./compass { Heading }
import ./fixtures {
  lifts, lobby, shop, step_free_to_maternity, to_blue_zone, to_elevator, to_maternity, to_pharmacy,
  two_storeys, upper_lifts,
}
import ./parts { JunctionId }

const every_block = [to_pharmacy, to_elevator, to_maternity, step_free_to_maternity, to_blue_zone]

fn panel_with(take plan: Plan, junction: JunctionId, side: Heading, blocks: [Block]) -> Panel {
  spot = Spot { junction, side }
  plan.put_sign(spot, copy blocks)
  panel_at(plan, Atlas(plan), spot)
}

fn outline(panel: Panel) -> List<(Pointer, List<Block>)> {
  panel.groups.map(group => (group.pointer, group.lines.map(line => line.block)))
}

test "lines are grouped ahead, left and then right, and keep their order within a group" {
  expect outline(panel_with(two_storeys(), lobby, :south, every_block)) == [
    (:go(:ahead), [to_maternity, to_blue_zone]),
    (:go(:left), [to_elevator, step_free_to_maternity]),
    (:go(:right), [to_pharmacy]),
  ]
}

test "the same blocks get other arrows on a sign that faces another way" {
  expect outline(panel_with(two_storeys(), lobby, :east, every_block)) == [
    (:go(:ahead), [to_elevator, step_free_to_maternity]),
    (:go(:right), [to_maternity, to_blue_zone]),
    (:go(:back), [to_pharmacy]),
  ]
}

test "a line is marked if there are stairs anywhere on its route" {
  panel = panel_with(two_storeys(), shop, :north, every_block)
  expect panel.lines().filter(line => line.has_stairs).map(line => line.block)
    == [to_maternity, to_blue_zone]
  expect outline(panel)[0] == (:here, [to_pharmacy])
}

test "an elevator's lobby points at its doors, and names the level to ride to" {
  panel = panel_with(two_storeys(), lifts, :south, [step_free_to_maternity, to_elevator])
  expect outline(panel)
    == [(:go(:left), [to_elevator]), (:ride(:left, 2), [step_free_to_maternity])]
  expect panel.lines()[0].levels == [1, 2]
  expect panel.lines()[0].wording == Wording { english: "Elevator A", french: "Ascenseur A" }
}

test "a step-free block is left off when only stairs lead there" {
  var plan = two_storeys()
  plan.remove_junction(upper_lifts)
  panel = panel_with(plan, lobby, :south, [step_free_to_maternity, to_maternity])
  expect outline(panel) == [(:go(:ahead), [to_maternity])]
  expect panel.left_off == [step_free_to_maternity]
}
