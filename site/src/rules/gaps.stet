// Where the trails break, and what to try at each place.
import ./atlas { Atlas, serves }
import ./parts { Block, DestinationId, JunctionId, Placement, Spot }
import ./picks { follow_every_pick }
import ./plan { Plan }
import ./routes { Route }
import ./signage { Signage }
import ./trails { Trail, Visit, follow, visits_to }
import ./visitor { Trouble }

// Only the first two can be done with signs. The others need a change to the building.
pub type Remedy =
  | add(Placement)
  | change_choice(Placement)
  | separate_corridors
  | separate_stops
  | build_route
  | build_step_free_route

// One destination dropping out at one place. Several trails may share it.
pub data Gap { at: Spot, destination: DestinationId, trouble: Trouble, remedy: Remedy }

// Each gap, with the visits that fail there.
pub type Gaps = Map<Gap, List<Visit>>

pub fn gap_in(signage: Signage, trail: Trail) -> Gap? {
  claim result?.trouble == trail.trouble
  claim if result is some(gap) {
    gap.at == trail.end and gap.destination == trail.visit.destination
  }

  trouble = try trail.trouble
  Gap {
    at: trail.end,
    destination: trail.visit.destination,
    trouble,
    remedy: remedy_for(signage, trail),
  }
}

// Whether a remedy is right about the routes from where a trail stops. The report says "No corridor
// or elevator leads there" for :build_route, and "Every route from here has stairs" for
// :build_step_free_route. Any other remedy takes it that this visitor has a route.
pub spec fn is_right_about_routes(plan: Plan, remedy: Remedy, visit: Visit, at: Spot) -> Bool {
  opaque

  plain = Block { subject: :destination(visit.destination) }
  has_route = any route: Route { serves(plan, plain, at.junction, route) }
  has_step_free_route = any route: Route {
    serves(plan, plain, at.junction, route) and every way in route.ways { way.means != :stairs }
  }

  match remedy {
    :build_route => not has_route
    :build_step_free_route => visit.is_step_free and has_route and not has_step_free_route
    else => if visit.is_step_free { has_step_free_route } else { has_route }
  }
}

fn remedy_for(signage: Signage, trail: Trail) -> Remedy {
  claim is_right_about_routes(signage.plan, result, trail.visit, trail.end)
  claim if result == :separate_corridors { trail.trouble == :unclear_arrow }
  claim if result == :separate_stops { trail.trouble == :unclear_stop }
  claim if result is :change_choice(placement) {
    signage.plan.chosen_corridor(placement) is not none
  }

  claim if result is :add(placement) | :change_choice(placement) {
    placement.block.subject == :destination(trail.visit.destination)
      and (placement.spot == trail.end or trail.trouble == :circle)
  }

  visit = trail.visit
  plain = Block { subject: :destination(visit.destination) }
  if signage.atlas.route(plain, trail.end.junction) is none { return :build_route }
  if effort_left(signage.atlas, visit, trail.end.junction) is none { return :build_step_free_route }
  if trail.trouble == :unclear_arrow { return :separate_corridors }
  if trail.trouble == :unclear_stop { return :separate_stops }

  spot = if trail.trouble == :circle { wrong_turn(signage, trail) } else { trail.end }
  placement = needed_at(signage, visit, spot).at(spot)
  if signage.plan.chosen_corridor(placement) is none {
    :add(placement)
  } else {
    :change_choice(placement)
  }
}

// The block for their destination that a visitor would go by, if a sign had it.
fn needed_at(signage: Signage, visit: Visit, spot: Spot) -> Block {
  plain = Block { subject: :destination(visit.destination) }
  step_free = Block { ..plain, is_step_free: true }
  if not visit.is_step_free { return plain }
  if signage.plan.blocks_at(spot).has(step_free)
      and signage.atlas.line_route(step_free.at(spot)) is not none {
    return step_free
  }

  // A plain block that its choice leaves off is judged by its easiest route.
  has_stairs = signage.atlas.line_route(plain.at(spot))?.has_stairs()
    else signage.atlas.route(plain, spot.junction)?.has_stairs()
  if has_stairs == false { plain } else { step_free }
}

fn effort_left(atlas: Atlas, visit: Visit, from: JunctionId) -> Int? {
  block = Block { subject: :destination(visit.destination), is_step_free: visit.is_step_free }
  atlas.route(block, from)?.effort
}

// The last place where a trail's circle leads no closer to its destination. A choice is the
// planner's own, so a place that lacks a line comes first.
fn wrong_turn(signage: Signage, trail: Trail) -> Spot {
  start = trail.steps.find_where(step => step.at.junction == trail.end.junction) else 0
  wrong = trail.steps[start..].filter(step => {
    before = effort_left(signage.atlas, trail.visit, step.at.junction) else return true
    after = effort_left(signage.atlas, trail.visit, step.way.to.junction) else return true
    after >= before
  })

  if wrong.last_where(step => lacks_a_line(signage, trail.visit, step.at)) is some(step) {
    return step.at
  }

  // The next lap may make the same turn, by the sign on another side of that junction.
  turns_at_end = wrong.any(step => step.at.junction == trail.end.junction)
  if turns_at_end and lacks_a_line(signage, trail.visit, trail.end) { return trail.end }
  wrong.last()?.at else trail.end
}

fn lacks_a_line(signage: Signage, visit: Visit, spot: Spot) -> Bool {
  not signage.plan.blocks_at(spot).has(needed_at(signage, visit, spot))
}

pub fn gaps_in(signage: Signage, trails: [Trail]) -> Gaps {
  claim every trail in trails {
    if gap_in(signage, trail) is some(gap) { result.has(gap) and result[gap].has(trail.visit) }
  }

  // No gap is made up, and each lists just the visits that fail there.
  claim every gap, visits in result {
    not visits.is_empty()
      and visits == trails.filter(trail => gap_in(signage, trail) == gap).map(trail => trail.visit)
  }

  var gaps = Gaps()
  for at, trail in trails {
    invariant every gap: Gap {
      (gaps.get(gap) else [])
        == trails[..at].filter(it => gap_in(signage, it) == gap).map(it => it.visit)
    }

    if gap_in(signage, trail) is some(gap) { gaps.get_or_insert(gap, []).push(trail.visit) }
  }

  gaps
}

// Adds blocks, and the signs to hold them, until no trail breaks for want of one. A new line can
// divert a trail that was already checked, so it goes round until a pass adds nothing.
pub fn mend_all(edit plan: Plan) {
  claim plan.has_the_same_building(old plan)
  claim plan.has_the_same_choices(old plan)

  // Everyone can follow a step-free line, so adding those first keeps the panels short.
  visits = visits_to(plan).sorted_by(visit => not visit.is_step_free)
  var signage = Signage(plan), is_settled = false
  while not is_settled {
    is_settled = true
    for visit in visits {
      // A line that's added early on a trail may spare the later picks, so the shortest go first.
      broken = follow_every_pick(signage, visit).filter(it => it.trouble is not none)
      for trail in broken.sorted_by(it => it.steps.size) {
        loop {
          gap = gap_in(signage, follow(signage, visit, trail.picks)) else break
          :add(placement) = gap.remedy else break
          if signage.plan.has_block(placement) { panic("a remedy is a block that's missing") }
          signage.add_block(placement)
          is_settled = false
        }
      }
    }
  }

  plan = signage.plan
}
