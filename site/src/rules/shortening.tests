import ./fixtures { between, elevators, side_of, to_blue_zone, to_elevator }
import ./long_signs { clinic, named, signed, tower_block, two_shafts }
import ./panels { long_panels, wording_of }
import ./parts { Block, Destination, DestinationId, JunctionId }
import ./survey { Survey }

const step_free_elevator = Block { ..to_elevator, is_step_free: true }
const lobby_sign = side_of(2, :south)
const zone_sign = side_of(4, :west)

fn names_at(plan: Plan, spot: Spot) -> List<Text> {
  plan.blocks_at(spot).map(block => {
    "{wording_of(plan, block.subject).english}{if block.is_step_free { " (step-free)" } else { "" }}"
  })
}

test "of the lines that nobody needs, the last is dropped, and just enough to fit" {
  var plan = signed(clinic())
  plan.most_lines = 4
  plan.put_sign(zone_sign, [to_elevator, step_free_elevator] + plan.blocks_at(zone_sign))
  expect shortened(plan).blocks_at(zone_sign)
    == plan.blocks_at(zone_sign).filter(it => it != step_free_elevator)
}

test "a block stays if it's kept, is for an emergency, says You are here or is left off" {
  var plan = signed(clinic())
  unread = side_of(5, :north)
  protected = [
    named(plan, "Emergency"),
    named(plan, "Laboratory"),
    to_blue_zone,
    named(plan, "Imaging"),
    Block { subject: :zone(:pink) },
  ]
  plan.put_sign(unread, [to_elevator] + protected + [named(plan, "Pharmacy")])
  plan.set_kept(unread, named(plan, "Imaging"), true)
  expect shortened(plan).blocks_at(unread) == protected
}

test "a block with a chosen corridor stays as if it were kept, even if the choice has no effect" {
  var plan = signed(clinic())
  unread = side_of(8, :north)
  chosen: List<Block> = [named(plan, "Pharmacy"), to_elevator]
  plan.put_sign(unread, [to_blue_zone, named(plan, "Imaging"), step_free_elevator] + chosen)
  for block in chosen { plan.choose_corridor(unread, block, JunctionId(2)) }
  short = shortened(plan)
  expect short.blocks_at(unread) == [to_blue_zone] + chosen
  expect short.chosen_corridors == plan.chosen_corridors
}

test "a line stays if it's needed by a trail that breaks further on" {
  var plan = signed(clinic())
  plan.remove_sign(side_of(9, :north))
  lift_sign = side_of(8, :south)
  plan.put_sign(
    lift_sign,
    ["Laboratory", "Imaging", "Emergency", "Maternity"].map(it => named(plan, it)),
  )
  plan.set_kept(lift_sign, named(plan, "Laboratory"), true)
  expect names_at(shortened(plan), lift_sign) == ["Laboratory", "Emergency", "Maternity"]
}

// The names on each sign that shortening changes.
fn changes(plan: Plan) -> List<(Text, Text)> {
  short = shortened(plan)
  spots = plan.signs.keys().filter(spot => short.blocks_at(spot) != plan.blocks_at(spot))
  spots.map(spot => (spot.code(), names_at(short, spot).join(", ")))
}

test "names are swapped for their zone and their elevator, but an emergency's stays" {
  plan = signed(clinic(emergency_at: each(3, 7)))
  expect changes(plan) == [("J2-S", "Emergency, Blue Zone, Elevator A")]
  expect Survey(shortened(plan)).arrivals() == 12
}

test "a panel is left alone once it fits, so only the swap that saves most is made" {
  var plan = signed(clinic())
  plan.most_lines = 5
  expect changes(plan) == [("J2-S", "Emergency, Blue Zone, Maternity, Pediatrics")]
}

test "a line that's there already can stand for a single name, before any line is dropped" {
  var plan = signed(clinic())
  plan.most_lines = 7
  plan.put_sign(lobby_sign, plan.blocks_at(lobby_sign) + [to_elevator, step_free_elevator])
  for name in ["Laboratory", "Imaging", "Pediatrics"] {
    plan.set_kept(lobby_sign, named(plan, name), true)
  }

  expect shortened(plan).blocks_at(lobby_sign)
    == plan.blocks_at(lobby_sign).filter(it => it != named(plan, "Maternity"))
}

test "a new zone line is step-free only where the plain one has stairs" {
  var plan = clinic()
  plan.set_stairs(JunctionId(2), JunctionId(4), true)
  plan.join(between(8, 5))
  plan = signed(plan)
  expect plan.blocks_at(side_of(8, :south)).size == 5
  expect changes(plan) == [
    ("J2-S", "Emergency, Blue Zone (step-free), Elevator A"),
    ("J8-S", "Blue Zone, Maternity, Pediatrics"),
  ]
  expect Survey(shortened(plan)).arrivals() == 12
}

test "broken trails keep just the gaps that they had" {
  var plan = signed(clinic())
  plan.remove_sign(side_of(9, :north))
  plan.add_block(zone_sign, named(plan, "Maternity"))
  expect changes(plan)
    == [("J2-S", "Emergency, Blue Zone, Elevator A"), ("J4-W", "Laboratory, Imaging, Pharmacy")]
  (before, after) = (Survey(plan), Survey(shortened(plan)))
  expect before.arrivals() == 8 and before.gaps.size == 2 and after.gaps == before.gaps
}

test "an elevator stands for a name that's 50 m further by it, and not for one that's 52" {
  expect changes(two_shafts()) == [("J2-S", "Admitting, Elevator A")]
  expect Survey(shortened(two_shafts())).arrivals() == 10
  expect changes(two_shafts(west: -26)) == [("J2-S", "Admitting, Elevator A, Cardiology, Dialysis")]
}

test "nobody is newly sent to one elevator and then to another" {
  var plan = two_shafts()
  wards = [named(plan, "Maternity"), named(plan, "Pediatrics")]
  plan.put_sign(side_of(3, :east), wards + elevators([:b]))
  plan.put_sign(side_of(2, :west), elevators([:b]))
  expect changes(plan) == [("J2-S", "Admitting, Elevator A, Cardiology, Dialysis")]
}

test "of two swaps that save as much and add no walking, the nearer is made" {
  expect changes(two_shafts(west: -40))
    == [("J2-S", "Admitting, Maternity, Pediatrics, Elevator B")]
}

test "of two swaps that save as much, the one that adds less walking is made, though it's further" {
  // By A, 10 m off, three names are each 20 m further. By B, 15 m off, one is 30 m further.
  var plan = two_shafts(west: -10, east: 15)
  pediatrics = DestinationId(3)
  plan.put_destination(pediatrics, Destination {
    ..plan.destinations[pediatrics],
    junction: JunctionId(6),
  })

  expect changes(plan) == [("J2-S", "Admitting, Elevator B")]
}

test "every panel of a five-level hospital comes to fit" {
  plan = signed(tower_block())
  long = long_panels(plan, Survey(plan).panels)
  expect long.size == 11 and long[0].line_count() == 34

  short = shortened(plan)
  survey = Survey(short)
  expect long_panels(short, survey.panels) == []
  expect survey.arrivals() == 204 and survey.trails.size == 204
  expect names_at(short, side_of(1, :west))
    == ["Emergency", "Ward 1.2", "Ward 1.3", "Ward 1.5", "Ward 1.6", "Ward 1.7", "Elevator A"]
}
