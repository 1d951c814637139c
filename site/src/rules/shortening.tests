import ./builders { between, elevators, mended, named, side_of }
import ./fixtures { clinic, lobby_sign, to_blue_zone, to_elevator, tower_block, two_shafts }
import ./panels { long_panels, wording_of }
import ./parts { Block, Destination, DestinationId, Junction, JunctionId }
import ./survey { Survey }

const step_free_elevator = Block { ..to_elevator, is_step_free: true }
const zone_sign = side_of(4, :west)

fn names_at(plan: Plan, spot: Spot) -> List<Text> {
  plan.blocks_at(spot).map(block => {
    "{wording_of(plan, block.subject).english}{if block.is_step_free { " (step-free)" } else { "" }}"
  })
}

fn step_free(plan: Plan, name: Str) -> Block { Block { ..named(plan, name), is_step_free: true } }

// The clinic, with street doors on this side of a junction, so that trails start at its sign.
fn entered_at(spot: Spot) -> Plan {
  var plan = clinic()
  plan.replace_junction(spot.junction, Junction {
    ..plan.junctions[spot.junction],
    entrance: spot.side,
  })

  mended(plan)
}

test "of the lines that nobody needs, the last is dropped, and just enough to fit" {
  var plan = mended(clinic())
  plan.most_lines = 4
  doubles: List<Block> = [step_free(plan, "Laboratory"), step_free(plan, "Imaging")]
  plan.put_sign(zone_sign, doubles + plan.blocks_at(zone_sign))
  expect shortened(Draft(plan)).blocks_at(zone_sign)
    == plan.blocks_at(zone_sign).filter(it => it != named(plan, "Imaging"))
}

test "a block stays if it's kept, is for an emergency, says You are here or is left off" {
  spot = side_of(5, :north)
  var plan = entered_at(spot)
  protected = [
    named(plan, "Emergency"),
    named(plan, "Laboratory"),
    to_blue_zone,
    named(plan, "Imaging"),
    Block { subject: :zone(:pink) },
  ]
  plan.put_sign(spot, [to_elevator] + protected + [named(plan, "Pharmacy")])
  plan.set_kept(named(plan, "Imaging").at(spot), true)
  expect shortened(Draft(plan)).blocks_at(spot) == protected

  // No trail follows some of those, but that isn't why they stay.
  expect Shortening(plan).unfollowed == []
}

test "a block with a chosen corridor stays as if it were kept, even if the choice has no effect" {
  spot = side_of(8, :north)
  var plan = entered_at(spot)
  chosen: List<Block> = [named(plan, "Pharmacy"), to_elevator]
  plan.put_sign(spot, [to_blue_zone, step_free(plan, "Pharmacy"), step_free_elevator] + chosen)
  for block in chosen { plan.choose_corridor(block.at(spot), JunctionId(2)) }
  short = shortened(Draft(plan))
  expect short.blocks_at(spot) == [to_blue_zone] + chosen
  expect short.chosen_corridors == plan.chosen_corridors
}

test "a line stays if it's needed by a trail that breaks further on" {
  var plan = mended(clinic())
  plan.remove_sign(side_of(9, :north))
  lift_sign = side_of(8, :south)
  others = ["Laboratory", "Imaging", "Emergency"].map(it => named(plan, it))
  plan.put_sign(lift_sign, others + [step_free(plan, "Maternity"), named(plan, "Maternity")])
  expect shortened(Draft(plan)).blocks_at(lift_sign) == others + [step_free(plan, "Maternity")]
}

test "an elevator's line that's dropped and then swapped back in keeps its place" {
  var plan = two_shafts()
  door_sign = side_of(1, :south)
  wards = [named(plan, "Maternity"), named(plan, "Pediatrics")]
  plan.put_sign(door_sign, wards + [named(plan, "Admitting"), to_elevator])
  var draft = Draft(plan)
  expect draft.change(door_sign, [to_elevator])
    and draft.change(door_sign, wards, added: to_elevator)
  expect draft.signs[door_sign] == [named(plan, "Admitting"), to_elevator]
}

// The names on each sign that shortening changes.
fn changes(plan: Plan) -> List<(Text, Text)> {
  short = shortened(Draft(plan))
  spots = plan.signs.keys().filter(spot => short.blocks_at(spot) != plan.blocks_at(spot))
  spots.map(spot => (spot.code(), names_at(short, spot).join(", ")))
}

test "names are swapped for their zone and their elevator, but an emergency's stays" {
  plan = mended(clinic(emergency_at: each(3, 7)))
  expect changes(plan) == [("J2-S", "Emergency, Blue Zone, Elevator A")]
  expect Survey(shortened(Draft(plan))).arrivals() == 12
}

test "a panel is left alone once it fits, so only the swap that saves most is made" {
  var plan = mended(clinic())
  plan.most_lines = 5
  expect changes(plan) == [("J2-S", "Emergency, Blue Zone, Maternity, Pediatrics")]
}

test "a line that's there already can stand for a single name, before any line is dropped" {
  var plan = mended(clinic())
  plan.most_lines = 7
  plan.put_sign(lobby_sign, plan.blocks_at(lobby_sign) + [to_elevator, step_free_elevator])
  for name in ["Laboratory", "Imaging", "Pediatrics"] {
    plan.set_kept(named(plan, name).at(lobby_sign), true)
  }

  expect shortened(Draft(plan)).blocks_at(lobby_sign)
    == plan.blocks_at(lobby_sign).filter(it => it != named(plan, "Maternity"))
}

test "a new zone line is step-free only where the plain one has stairs" {
  var plan = clinic()
  plan.set_stairs(JunctionId(2), JunctionId(4), true)
  plan.join(between(8, 5))
  plan = mended(plan)
  expect plan.blocks_at(side_of(8, :south)).size == 5
  expect changes(plan) == [
    ("J2-S", "Emergency, Blue Zone (step-free), Elevator A"),
    ("J8-S", "Blue Zone, Maternity, Pediatrics"),
  ]
  expect Survey(shortened(Draft(plan))).arrivals() == 12
}

test "broken trails keep just the gaps that they had, and a line that no trail follows stays" {
  var plan = mended(clinic())
  plan.remove_sign(side_of(9, :north))
  plan.add_block(named(plan, "Maternity").at(zone_sign))
  expect changes(plan) == [("J2-S", "Emergency, Blue Zone, Elevator A")]
  look = Shortening(plan)
  expect look.still_long.map(it => (it.spot, it.line_count())) == [(zone_sign, 4)]
  expect look.unfollowed == [(zone_sign, [named(plan, "Maternity")])]
  (before, after) = (Survey(plan), Survey(shortened(Draft(plan))))
  expect before.arrivals() == 8 and before.gaps.size == 2 and after.gaps == before.gaps
}

test "an elevator stands for a name that's 50 m further by it, and not for one that's 52" {
  expect changes(two_shafts()) == [("J2-S", "Admitting, Elevator A")]
  expect Survey(shortened(Draft(two_shafts()))).arrivals() == 10
  expect changes(two_shafts(west: -26)) == [("J2-S", "Admitting, Elevator A, Cardiology, Dialysis")]
}

test "nobody is newly sent to one elevator and then to another" {
  var plan = two_shafts()
  wards = [named(plan, "Maternity"), named(plan, "Pediatrics")]
  plan.put_sign(side_of(3, :east), wards + elevators([:b]))
  plan.put_sign(side_of(2, :west), elevators([:b]))
  expect changes(plan) == [("J2-S", "Admitting, Elevator A, Cardiology, Dialysis")]
}

test "of two swaps that save as much and add no walking, the nearer is made" {
  expect changes(two_shafts(west: -40))
    == [("J2-S", "Admitting, Maternity, Pediatrics, Elevator B")]
}

test "of two swaps that save as much, the one that adds less walking is made, though it's further" {
  // By A, 10 m off, three names are each 20 m further. By B, 15 m off, one is 30 m further.
  var plan = two_shafts(west: -10, east: 15)
  pediatrics = DestinationId(3)
  plan.put_destination(pediatrics, Destination {
    ..plan.destinations[pediatrics],
    junction: JunctionId(6),
  })

  expect changes(plan) == [("J2-S", "Admitting, Elevator B")]
}

test "every panel of a five-level hospital comes to fit" {
  plan = mended(tower_block())
  long = long_panels(plan, Signage(plan).panels)
  expect long.size == 11 and long[0].line_count() == 34

  short = shortened(Draft(plan))
  survey = Survey(short)
  expect long_panels(short, survey.signage.panels) == []
  expect survey.arrivals() == 204 and survey.trails.size == 204
  expect names_at(short, side_of(1, :west))
    == ["Emergency", "Ward 1.2", "Ward 1.3", "Ward 1.5", "Ward 1.6", "Ward 1.7", "Elevator A"]
}
