// Compares the report with a slow visitor, who tries every run of picks one by one.
import ./builders { add_spur, between, elevators, hall, side_of }
import ./fixtures { lobby, to_blue_zone, to_elevator, towers }
import ./gaps { gap_in, mend_all }
import ./generated { elevator_maze, hospital, with_choices }
import ./parts { Block, Junction, JunctionId }
import ./slow_visitor { Ending, runs_of }
import ./survey { Survey }
import ./visitor { Trouble }
import ./plan { Plan }

fn expect_every_pick_reported(plan: Plan) {
  survey = Survey(plan)
  for trail in survey.trails {
    endings = Set.of(runs_of(plan, survey, trail.visit).map(run => run.ending))
    breaks = endings.filter(it => it != :arrives)
    expect (trail.trouble is none) == breaks.is_empty()

    gaps = survey.gaps.filter((_, visits) => visits.has(trail.visit))
    expect gaps.all((_, visits) => visits.count(visit => visit == trail.visit) == 1)
    reported = Set.of(gaps.map((gap, _) => {
      if gap.trouble == :circle { Ending.circles(gap.at) } else { Ending.stops(gap.at) }
    }))

    expect reported == breaks
  }
}

test "a trail arrives just if every pick does, and its gaps are just where picks break" (
  seed: u64,
) {
  expect_every_pick_reported(elevator_maze(seed))
  expect_every_pick_reported(hospital(seed))
}

test "with chosen corridors, a trail arrives just if every pick does, and gaps are where picks break" (
  seed: u64,
) {
  expect_every_pick_reported(with_choices(hospital(seed), seed))
  expect_every_pick_reported(with_choices(elevator_maze(seed), seed))
}

test "each gap's picks lead to it again, and mending leaves no pick short of a line" (seed: u64) {
  var plan = elevator_maze(seed)
  survey = Survey(plan)
  for gap, _ in survey.gaps {
    trail = survey.trail_to(gap) else panic("a gap has a trail")
    expect gap_in(survey.signage, trail) == gap
    expect survey.retrace(trail.visit, trail.picks) == trail
  }

  mend_all(edit plan)
  expect not Survey(plan).gaps.any((gap, _) => gap.remedy is :add(_))
}

// Each gap's sign, its reason, and how many trails it counts.
fn gaps_of(plan: Plan) -> List<(Text, Trouble, Int)> {
  Survey(plan).gaps.map((gap, visits) => (gap.at.code(), gap.trouble, visits.size))
}

test "of two lines for one elevator that point apart, each visitor takes their own" {
  var plan = towers()
  step_free = Block { ..to_elevator, is_step_free: true }
  sign = side_of(2, :south)
  plan.join(between(3, 1))
  plan.put_sign(side_of(1, :south), [to_elevator])
  plan.choose_corridor(to_elevator.at(side_of(1, :south)), JunctionId(2))
  plan.put_sign(sign, each([step_free, to_elevator], [to_elevator, step_free]))
  plan.choose_corridor(step_free.at(sign), JunctionId(1))
  expect gaps_of(plan) == [("J3-SE", :no_sign, 1)]
  expect_every_pick_reported(plan)
}

test "two picks that get onto one circle at different places are both reported" {
  var plan = towers()
  for spot in [side_of(3, :east), side_of(2, :west)] { plan.put_sign(spot, elevators([:b])) }
  for spot in [side_of(4, :west), side_of(2, :east)] { plan.put_sign(spot, elevators([:a])) }
  expect gaps_of(plan) == [("J2-E", :circle, 2), ("J2-W", :circle, 2)]
}

test "walking a corridor again for another elevator isn't a circle" {
  var plan = towers()
  plan.join(between(6, 7))
  plan.unjoin(JunctionId(2), JunctionId(3))
  plan.join(between(1, 3))
  for id in [JunctionId(4), JunctionId(7)] {
    plan.replace_junction(id, Junction { ..plan.junctions[id], zone: :blue })
  }

  // Whoever picks A in the lobby is sent back to the door, and from there to B.
  plan.put_sign(side_of(1, :south), [to_blue_zone])
  plan.put_sign(side_of(1, :north), elevators([:b]))
  expect gaps_of(plan) == []
}

test "a pick that no line can mend doesn't stop the other from being mended" {
  var plan = towers()
  add_spur(edit plan, lobby, -30, 25)
  plan.join(between(6, 7))
  plan.remove_sign(side_of(4, :west))
  expect gaps_of(plan) == [("J2-S", :unclear_arrow, 2), ("J4-W", :no_sign, 2)]
  mend_all(edit plan)
  expect gaps_of(plan) == [("J2-S", :unclear_arrow, 2)]
}

test "sixty signs in a row that each call for a new pick are checked, even on a circle" {
  var plan = towers()
  for i, elevator in [Elevator.c, :d, :e] {
    north = if elevator == :e { -700 } else { 40 + 20 * i }
    for level in 1..=2 {
      _ = plan.add_junction(hall(0, north, level: level, lift: elevator))
    }
  }

  // C and D are beyond the lobby. E is at J12, and J14 to J73 run north from there to J1.
  var last = JunctionId(12)
  for n in 0..60 {
    last = add_spur(edit plan, last, 0, 10 * n - 600)
    listed = elevators(if n % 2 == 0 { [:a, :b] } else { [:c, :d] })
    plan.put_sign(side_of(Int(last), :south), listed)
  }

  for (from, to) in [(Int(last), 1), (2, 8), (8, 10)] { plan.join(between(from, to)) }
  (door, far_end) = (JunctionId(1), JunctionId(14))
  plan.replace_junction(door, Junction { ..plan.junctions[door], entrance: none })
  plan.replace_junction(far_end, Junction { ..plan.junctions[far_end], entrance: :south })
  expect gaps_of(plan) == [("J6-N", :no_sign, 2)]
  plan.put_sign(side_of(2, :south), elevators([:e]))
  plan.put_sign(side_of(14, :north), elevators([:a, :b]))
  expect gaps_of(plan) == [("J14-N", :circle, 2)]
}
