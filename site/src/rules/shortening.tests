import ./fixtures { side_of, to_blue_zone, to_elevator }
import ./long_signs { clinic, named, signed }
import ./panels { wording_of }
import ./parts { Block }

const step_free_elevator = Block { ..to_elevator, is_step_free: true }
const zone_sign = side_of(4, :west)

fn names_at(plan: Plan, spot: Spot) -> List<Text> {
  plan.blocks_at(spot).map(block => {
    "{wording_of(plan, block.subject).english}{if block.is_step_free { " (step-free)" } else { "" }}"
  })
}

test "of the lines that nobody needs, the last is dropped, and just enough to fit" {
  var plan = signed(clinic())
  plan.most_lines = 4
  plan.put_sign(zone_sign, [to_elevator, step_free_elevator] + plan.blocks_at(zone_sign))
  expect shortened(plan).blocks_at(zone_sign)
    == plan.blocks_at(zone_sign).filter(it => it != step_free_elevator)
}

test "a block stays if it's kept, is for an emergency, says You are here or is left off" {
  var plan = signed(clinic())
  unread = side_of(5, :north)
  protected = [
    named(plan, "Emergency"),
    named(plan, "Laboratory"),
    to_blue_zone,
    named(plan, "Imaging"),
    Block { subject: :zone(:pink) },
  ]
  plan.put_sign(unread, [to_elevator] + protected + [named(plan, "Pharmacy")])
  plan.set_kept(unread, named(plan, "Imaging"), true)
  expect shortened(plan).blocks_at(unread) == protected
}

test "a line stays if it's needed by a trail that breaks further on" {
  var plan = signed(clinic())
  plan.remove_sign(side_of(9, :north))
  lift_sign = side_of(8, :south)
  plan.put_sign(
    lift_sign,
    ["Laboratory", "Imaging", "Emergency", "Maternity"].map(it => named(plan, it)),
  )
  plan.set_kept(lift_sign, named(plan, "Laboratory"), true)
  expect names_at(shortened(plan), lift_sign) == ["Laboratory", "Emergency", "Maternity"]
}
