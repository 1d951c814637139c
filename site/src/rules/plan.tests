import json
import ./builders { hall }
import ./fixtures { door, lobby }

const imaging = DestinationId(1)
const imaging_block = Block { subject: :destination(imaging) }
const door_sign = Spot { junction: door, side: :south }

// The door has a sign for Imaging, which is in the lobby.
fn small_plan() -> Plan {
  var plan = Plan("Clinic")
  _ = plan.add_junction(hall(0, 0))
  _ = plan.add_junction(hall(0, 20))
  plan.join(Corridor { from: door, to: lobby })
  wording = Wording { english: "Imaging", french: "Imagerie" }
  plan.put_destination(imaging, Destination { wording, junction: lobby })
  plan.add_block(imaging_block.at(door_sign))
  plan
}

test "two junctions can share a point only on different levels, and can't then be joined" {
  var plan = small_plan()
  expect plan.add_junction(hall(0, 0)) fails :crowded
  upstairs = plan.add_junction(hall(0, 0, level: 2))
  expect plan.join(Corridor { from: door, to: upstairs, has_stairs: true }) fails :no_direction
  plan.join(Corridor { from: lobby, to: upstairs, has_stairs: true })
  expect plan.replace_junction(upstairs, hall(0, 20, level: 2)) fails :no_direction
}

test "junctions are joined only once, and never to themselves" {
  var plan = small_plan()
  expect plan.join(Corridor { from: lobby, to: door }) fails :already_joined
  expect plan.join(Corridor { from: lobby, to: lobby }) fails :no_direction
  expect plan == small_plan()
}

test "a junction takes its corridors and signs with it, but not its destinations" {
  var plan = small_plan()
  expect plan.remove_junction(lobby) fails :has_destinations
  plan.remove_junction(door)
  expect plan.junctions.keys() == [lobby] and plan.corridors == [] and plan.signs.is_empty()
}

test "a destination that's removed comes off its signs" {
  var plan = small_plan()
  plan.add_block(Block { subject: :zone(:blue) }.at(door_sign))
  plan.remove_destination(imaging)
  expect plan.blocks_at(door_sign) == [Block { subject: :zone(:blue) }]
  expect plan.add_block(imaging_block.at(door_sign)) fails :gone
}

test "a block is added only once" {
  var plan = small_plan()
  plan.add_block(imaging_block.at(door_sign))
  expect plan.blocks_at(door_sign) == [imaging_block]
}

test "a sign is turned with its blocks, but not onto another sign" {
  var plan = small_plan()
  plan.put_sign(Spot { junction: door, side: :west }, [])
  expect plan.turn_sign(door_sign, :west) fails :sign_there
  plan.turn_sign(door_sign, :north)
  expect plan.blocks_at(Spot { junction: door, side: :north }) == [imaging_block]
  expect not plan.signs.has(door_sign)
}

fn marked_plan() -> Plan {
  var plan = small_plan()
  plan.add_block(Block { subject: :zone(:blue) }.at(door_sign))
  plan.set_kept(imaging_block.at(door_sign), true)
  plan
}

test "a Keep mark follows its block when that's moved, made step-free or turned" {
  var plan = marked_plan()
  block = Block { ..imaging_block, is_step_free: true }
  plan.put_sign(door_sign, plan.blocks_at(door_sign).reversed())
  plan.replace_block(imaging_block.at(door_sign), block)
  plan.turn_sign(door_sign, :north)
  expect plan.keep_marks.keys() == [Placement { spot: Spot { ..door_sign, side: :north }, block }]
}

test "a Keep mark goes when its block does, however that is" {
  var plan = marked_plan()
  match each(0..4) {
    0 => plan.put_sign(door_sign, [])
    1 => plan.remove_sign(door_sign)
    2 => plan.remove_destination(imaging)
    else => plan.remove_junction(door)
  }

  expect plan.keep_marks.is_empty()
  expect plan.set_kept(imaging_block.at(door_sign), true) fails :gone
}

test "a Keep mark reads back from JSON, unless its sign lacks that block" {
  text = json.encode(marked_plan())
  expect json.try_decode<Plan>(text) == marked_plan()
  moved = text.replace(`"side":"south"},"block"`, `"side":"west"},"block"`)
  expect json.try_decode<Plan>(moved) is none
}

// Imaging points along the corridor to the lobby, and Blue Zone takes its easiest route.
fn plan_with_choices() -> Plan {
  var plan = small_plan()
  plan.add_block(Block { subject: :zone(:blue) }.at(door_sign))
  plan.choose_corridor(imaging_block.at(door_sign), lobby)
  plan
}

test "a choice follows its block when that's moved, made step-free or turned" {
  var plan = plan_with_choices()
  block = Block { ..imaging_block, is_step_free: true }
  plan.put_sign(door_sign, plan.blocks_at(door_sign).reversed())
  plan.replace_block(imaging_block.at(door_sign), block)
  plan.turn_sign(door_sign, :north)
  expect plan.chosen_corridors.into_list()
    == [(Placement { spot: Spot { ..door_sign, side: :north }, block }, lobby)]
}

test "a choice that's taken back leaves no trace" {
  var plan = small_plan()
  plan.choose_corridor(imaging_block.at(door_sign), lobby)
  plan.choose_corridor(imaging_block.at(door_sign), none)
  expect plan == small_plan()
}

test "a choice goes when its block or its corridor does, however that is" {
  var plan = plan_with_choices()
  match each(1..8) {
    1 => plan.put_sign(door_sign, [])
    2 => plan.remove_sign(door_sign)
    3 => plan.remove_destination(imaging)
    4 => plan.remove_junction(door)
    5 => plan.unjoin(door, lobby)
    6 => plan.unjoin(lobby, door)
    else => {
      plan.put_destination(imaging, Destination { ..plan.destinations[imaging], junction: door })
      plan.remove_junction(lobby)
    }
  }

  expect plan.chosen_corridors.is_empty()
  expect plan.choose_corridor(imaging_block.at(door_sign), lobby) fails :gone
}

test "a choice reads back from JSON, unless its sign lacks that block or its junction that corridor" {
  text = json.encode(plan_with_choices())
  expect json.try_decode<Plan>(text) == plan_with_choices()
  (before, after) =
    each((`"south"},"block"`, `"west"},"block"`), (`}},2]`, `}},1]`), (`}},2]`, `}},7]`))
  expect text.contains(before) and json.try_decode<Plan>(text.replace(before, after)) is none
}

test "a plan reads back from JSON, unless it's been damaged" {
  text = json.encode(small_plan())
  expect json.try_decode<Plan>(text) == small_plan()
  for (before, after) in [
    (`"to":2`, `"to":7`),
    (`"north":20`, `"north":0`),
    (`"corridors":[`, `"corridors":[{"from":2,"to":1},`),
    (`[{"subject"`, `[{"subject":{"destination":1}},{"subject"`),
    (`"Imagerie"`, `" "`),
    (`"destination":1`, `"destination":2`),
  ] {
    expect text.contains(before)
    expect json.try_decode<Plan>(text.replace(before, after)) is none
  }
}

type Number = lowest | negative | zero | one | two | next_to_highest | highest

table value_of(number: Number) -> Int {
  :lowest          => Int.min_value()
  :negative        => -1
  :zero            => 0
  :one             => 1
  :two             => 2
  :next_to_highest => Int.max_value() - 1
  :highest         => Int.max_value()
}

test "whatever numbers a plan has, there are more for what's added" (numbers: Set<Number>) {
  var junctions = Map<JunctionId, Junction>()
  for number in numbers {
    junctions[JunctionId(value_of(number))] = hall(Int(number), 0)
  }

  var plan = Plan { name: "Clinic", junctions }
  for north in 1..=3 {
    junction = plan.add_junction(hall(0, north))
    wording = Wording { english: "Ward {north}", french: "Unité {north}" }
    id = if north == 1 { DestinationId(Int(junction)) } else { plan.next_destination_id() }
    plan.put_destination(id, Destination { wording, junction })
  }

  expect plan.junctions.size == numbers.size + 3 and plan.destinations.size == 3
}
