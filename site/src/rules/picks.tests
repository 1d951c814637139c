// Compares the report with a slow visitor, who tries every run of picks one by one. They read the
// panels and walk the atlas's ways, and share no code with visitor.stet or trails.stet.
import ./compass { Heading, Point, arrow_for }
import ./fixtures { between, elevator_maze, elevators, hospital, side_of, to_blue_zone, towers }
import ./gaps { gap_in, mend_all }
import ./panels { Line }
import ./parts { Junction, JunctionId, Spot, Stop }
import ./survey { Survey }
import ./visitor { Trouble }
import ./ways { Way }

type Ending = arrives | stops(Spot) | circles(Spot)

// A way that was taken, and the last elevator that the visitor had followed by then.
data Move { way: Way, elevator: Elevator? }

fn elevator_of(line: Line) -> Elevator? {
  if line.block.subject is :elevator(elevator) { elevator } else { none }
}

fn lines_to_pick(
  plan: Plan,
  survey: Survey,
  visit: Visit,
  at: Spot,
  kept: Elevator?,
) -> List<Line> {
  here = plan.junctions[at.junction]
  goal = plan.junctions[plan.destinations[visit.destination].junction]
  lines = (survey.panels.get(at)?.lines() else [])
    .filter(line => not (visit.is_step_free and line.has_stairs))
    .sorted_by(line => line.block.is_step_free != visit.is_step_free)
  by_name = lines.filter(line => line.block.subject == :destination(visit.destination))
  by_zone = lines.filter(line => {
    line.block.subject is :zone(zone) and goal.zone == zone and here.zone != zone
  })

  if (by_name + by_zone).first() is some(line) { return [line] }
  useful = lines.filter(line => {
    here.level != goal.level and line.levels.has(here.level) and line.levels.has(goal.level)
  })

  same = useful.filter(line => elevator_of(line) == kept)
  if same.is_empty() { useful } else { same }
}

// Where someone who does the lap from `moves[start]` for ever first begins to repeat themselves.
fn where_it_closes(moves: [Move], start: Int) -> Spot {
  lap = moves.size - start
  for count in lap..moves.size {
    if moves[count..].map(it => it.way) == moves[count - lap..start].map(it => it.way) {
      return moves[count - 1].way.to
    }
  }

  moves[moves.size - 1].way.to
}

fn endings(plan: Plan, survey: Survey, visit: Visit, moves: List<Move>) -> Set<Ending> {
  (at, kept) = (moves.last()?.way.to else visit.entrance, moves.last()?.elevator)
  goal = plan.destinations[visit.destination].junction
  if at.junction == goal { return Set.of([Ending.arrives]) }

  // For each line that they may pick, the moves that it could mean.
  exits = survey.atlas.ways.filter(way => way.from.junction == at.junction)
  var meanings = lines_to_pick(plan, survey, visit, at, kept).map(line => {
    elevator = elevator_of(line)
    is_at_doors = elevator is not none and elevator == plan.junctions[at.junction].stop?.elevator
    ride = if is_at_doors { some(plan.junctions[goal].level) } else { line.pointer.level() }
    exits
      .filter(
        way => way.ride() == ride and line.pointer.arrow() == arrow_for(at.side, way.from.side)
      )
      .map(way => Move { way, elevator: if elevator is none { kept } else { elevator } })
  })

  if meanings.is_empty() {
    onward = exits.filter(way => match moves.last()?.way {
      none => true
      some(last) if last.ride() is none =>
        way.ride() is not none or way.to.junction != last.from.junction
      some(_) => way.ride() is none
    })

    if onward.any(way => way.ride() is not none) { return Set.of([Ending.stops(at)]) }
    meanings.push(onward.map(way => Move { way, elevator: kept }))
  }

  var found = Set<Ending>()
  for meaning in meanings {
    if meaning is [move] and not (visit.is_step_free and move.way.means == :stairs) {
      match moves.find(move) {
        some(start) => _ = found.add(:circles(where_it_closes(moves, start)))
        none => found.add_all(endings(plan, survey, visit, moves + [move]))
      }
    } else {
      found.add(:stops(at))
    }
  }

  found
}

fn expect_every_pick_reported(plan: Plan) {
  survey = Survey(plan)
  for trail in survey.trails {
    breaks = endings(plan, survey, trail.visit, []).filter(it => it != :arrives)
    expect (trail.trouble is none) == breaks.is_empty()

    gaps = survey.gaps.filter((_, visits) => visits.has(trail.visit))
    expect gaps.all((_, visits) => visits.count(visit => visit == trail.visit) == 1)
    reported = Set.of(gaps.map((gap, _) => {
      if gap.trouble == :circle { Ending.circles(gap.at) } else { Ending.stops(gap.at) }
    }))

    expect reported == breaks
  }
}

test "a trail arrives just if every pick does, and its gaps are just where picks break" (
  seed: u64,
) {
  expect_every_pick_reported(elevator_maze(seed))
  expect_every_pick_reported(hospital(seed))
}

test "each gap's picks lead to it again, and mending leaves no pick short of a line" (seed: u64) {
  var plan = elevator_maze(seed)
  survey = Survey(plan)
  for gap, _ in survey.gaps {
    trail = survey.trail_to(gap) else panic("a gap has a trail")
    expect gap_in(survey.atlas, trail) == gap
    expect survey.retrace(plan, trail.visit, trail.picks) == trail
  }

  mend_all(edit plan)
  expect not Survey(plan).gaps.any((gap, _) => gap.remedy is :add(_, _))
}

// Each gap's sign, its reason, and how many trails it counts.
fn gaps_of(plan: Plan) -> List<(Text, Trouble, Int)> {
  Survey(plan).gaps.map((gap, visits) => (gap.at.code(), gap.trouble, visits.size))
}

fn add_hall(edit plan: Plan, east: Int, north: Int, level: Int = 1, stop: Stop? = none) -> Int {
  Int(plan.add_junction(Junction { name: "Hall", level, point: Point { east, north }, stop }))
}

test "two picks that get onto one circle at different places are both reported" {
  var plan = towers()
  for spot in [side_of(3, :east), side_of(2, :west)] { plan.put_sign(spot, elevators([:b])) }
  for spot in [side_of(4, :west), side_of(2, :east)] { plan.put_sign(spot, elevators([:a])) }
  expect gaps_of(plan) == [("J2-E", :circle, 2), ("J2-W", :circle, 2)]
}

test "walking a corridor again for another elevator isn't a circle" {
  var plan = towers()
  plan.join(between(6, 7))
  plan.unjoin(JunctionId(2), JunctionId(3))
  plan.join(between(1, 3))
  for id in [JunctionId(4), JunctionId(7)] {
    plan.replace_junction(id, Junction { ..plan.junctions[id], zone: :blue })
  }

  // Whoever picks A in the lobby is sent back to the door, and from there to B.
  plan.put_sign(side_of(1, :south), [to_blue_zone])
  plan.put_sign(side_of(1, :north), elevators([:b]))
  expect gaps_of(plan) == []
}

test "a pick that no line can mend doesn't stop the other from being mended" {
  var plan = towers()
  plan.join(between(2, add_hall(edit plan, -30, 25)))
  plan.join(between(6, 7))
  plan.remove_sign(side_of(4, :west))
  expect gaps_of(plan) == [("J2-S", :unclear_arrow, 2), ("J4-W", :no_sign, 2)]
  mend_all(edit plan)
  expect gaps_of(plan) == [("J2-S", :unclear_arrow, 2)]
}

test "sixty signs in a row that each call for a new pick are checked, even on a circle" {
  var plan = towers()
  for i, elevator in [Elevator.c, :d, :e] {
    stop = Stop { elevator, doors: :north }
    north = if elevator == :e { -700 } else { 40 + 20 * i }
    _ = add_hall(edit plan, 0, north, stop: stop)
    _ = add_hall(edit plan, 0, north, level: 2, stop: stop)
  }

  // C and D are beyond the lobby. E is at J12, and J14 to J73 run north from there to J1.
  var last = 12
  for n in 0..60 {
    hall = add_hall(edit plan, 0, 10 * n - 600)
    plan.join(between(last, hall))
    plan.put_sign(side_of(hall, :south), elevators(if n % 2 == 0 { [:a, :b] } else { [:c, :d] }))
    last = hall
  }

  for (from, to) in [(last, 1), (2, 8), (8, 10)] { plan.join(between(from, to)) }
  (door, far_end) = (JunctionId(1), JunctionId(14))
  plan.replace_junction(door, Junction { ..plan.junctions[door], entrance: none })
  plan.replace_junction(far_end, Junction { ..plan.junctions[far_end], entrance: :south })
  expect gaps_of(plan) == [("J6-N", :no_sign, 2)]
  plan.put_sign(side_of(2, :south), elevators([:e]))
  plan.put_sign(side_of(14, :north), elevators([:a, :b]))
  expect gaps_of(plan) == [("J14-N", :circle, 2)]
}
