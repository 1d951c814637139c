import ./builders { between, elevators, side_of }
import ./fixtures { maternity, to_maternity, towers }
import ./harm { is_allowed }
import ./parts { Destination }
import ./plan { Plan }

const visit = Visit { entrance: side_of(1, :south), destination: maternity, is_step_free: false }

fn outcome_in(plan: Plan) -> Outcome { outcome_of(Signage(plan), visit) }

// Maternity is 90 m away by elevator A, and 115 m by B.
fn joined_towers() -> Plan {
  var plan = towers()
  plan.join(between(6, 7))
  plan
}

test "a trail is as long as its longest pick, and has no length if one breaks" {
  var plan = joined_towers()
  expect outcome_in(plan).length == 115
  plan.put_sign(side_of(2, :south), elevators([:a]))
  expect outcome_in(plan).length == 90

  broken = outcome_in(towers())
  expect broken.length is none and broken.gaps == [(side_of(6, :north), :no_sign)]
}

test "a visitor switches only if they follow one elevator's line and then another's" {
  var plan = joined_towers()
  expect outcome_in(plan).switches.is_empty()
  plan.put_sign(side_of(4, :west), [to_maternity])
  expect outcome_in(plan).switches.is_empty()
  plan.put_sign(side_of(4, :west), elevators([:a]))
  expect outcome_in(plan).switches.keys() == [(:b, :a)]
}

fn arriving(length: Int) -> Outcome { Outcome { gaps: [], length, switches: Set(), spots: Set() } }

test "a trail may grow to 50 m more than its easiest route, unless it's for an emergency" {
  var plan = joined_towers()
  for (was, now, is_fine) in [
    (90, 140, true), (90, 141, false), (150, 150, true), (150, 151, false),
  ] {
    expect is_allowed(Signage(plan), visit, arriving(was), arriving(now)) == is_fine
  }

  plan.put_destination(maternity, Destination {
    ..plan.destinations[maternity],
    is_emergency: true,
  })

  expect is_allowed(Signage(plan), visit, arriving(100), arriving(100))
  expect not is_allowed(Signage(plan), visit, arriving(100), arriving(101))
}

test "a broken trail may be mended, but may not break anywhere new" {
  var plan = towers()
  before = outcome_in(plan)
  expect is_allowed(Signage(plan), visit, before, before)
  expect is_allowed(Signage(plan), visit, before, arriving(500))
  plan.remove_sign(side_of(4, :west))
  expect not is_allowed(Signage(plan), visit, before, outcome_in(plan))
}
