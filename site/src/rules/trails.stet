// Follows the signs from each entrance to each destination, as a visitor would.
import ./atlas { Atlas }
import ./parts { DestinationId, Elevator, Spot }
import ./plan { Plan }
import ./signage { Signage }
import ./visitor { Decision, Stance, Step, Trouble, Visitor, leads_back }

pub data Visit { entrance: Spot, destination: DestinationId, is_step_free: Bool }

// The elevator that a visitor would choose, wherever a sign leaves that to them.
pub type Picks = Map<Stance, Elevator?>

pub fn pick_at(picks: Picks, stance: Stance) -> Elevator? { try picks.get(stance) }

// `end` is where the visitor stopped, and `trouble` is why, unless they arrived.
pub data Trail { visit: Visit, picks: Picks, steps: List<Step>, end: Spot, trouble: Trouble? }

// Where the visitor is when they've taken `count` steps.
pub fn Trail.spot_at(self, count: Int) -> Spot { @steps.get(count)?.at else @end }

pub fn last_stance(visit: Visit, steps: [Step]) -> Stance {
  claim result == stance_after(visit, steps, steps.size)

  steps.last()?.after() else Stance { at: visit.entrance }
}

pub spec fn stance_after(visit: Visit, steps: [Step], count: Int) -> Stance {
  if count == 0 { Stance { at: visit.entrance } } else { steps[count - 1].after() }
}

pub fn visitor_on(plan: Plan, visit: Visit) -> Visitor {
  goal = plan.junctions[plan.destinations[visit.destination].junction]
  Visitor { destination: visit.destination, goal, is_step_free: visit.is_step_free }
}

fn decide(signage: Signage, visit: Visit, stance: Stance, pick: Elevator?) -> Decision {
  proved require signage.plan.destinations.has(visit.destination)
    and signage.plan.junctions.has(stance.at.junction)
  claim if result is :go(step) {
    step.at == stance.at
      and step.way.from.junction == step.at.junction
      and signage.atlas.ways.has(step.way)
      and not (visit.is_step_free and step.way.means == :stairs)
  }

  claim if result is :go(step) and step.line is none {
    every other in signage.atlas.ways {
      if other.from.junction == step.at.junction and other != step.way {
        leads_back(other, stance.came_by)
      }
    }
  }

  // The line that's followed, or the reason for being lost, is right for this visit's own visitor.
  spec here = signage.plan.junctions[stance.at.junction]
  spec who = visitor_on(signage.plan, visit)
  claim match result {
    :go(step) => step.line
      == who.best_line(signage.panels.get(stance.at)?.lines() else [], here, stance.elevator, pick)
    :lost(trouble) => who.is_true_trouble(
      trouble,
      stance,
      pick,
      here,
      signage.atlas.exits(stance.at.junction),
      signage.panels,
    )
  }

  id = stance.at.junction
  visitor_on(signage.plan, visit)
    .decide(stance, pick, signage.plan.junctions[id], signage.atlas.exits(id), signage.panels)
}

// What a visitor decides, or none if they've arrived.
pub fn decision_at(signage: Signage, visit: Visit, stance: Stance, pick: Elevator?) -> Decision? {
  claim if result is some(:go(step)) {
    step.at == stance.at
      and step.way.from.junction == step.at.junction
      and signage.atlas.ways.has(step.way)
      and not (visit.is_step_free and step.way.means == :stairs)
  }

  claim if result is some(:go(step)) and step.line is none {
    every other in signage.atlas.ways {
      if other.from.junction == step.at.junction and other != step.way {
        leads_back(other, stance.came_by)
      }
    }
  }

  claim result != some(:lost(:circle))

  goal = (try signage.plan.destinations.get(visit.destination)).junction
  if stance.at.junction == goal or not signage.plan.junctions.has(stance.at.junction) {
    return none
  }

  decide(signage, visit, stance, pick)
}

// Whether these steps are unbroken from the entrance, and each is what the visitor decided.
pub spec fn follows_picks(signage: Signage, visit: Visit, picks: Picks, steps: [Step]) -> Bool {
  every i, step in steps {
    stance = stance_after(visit, steps, i)
    decision_at(signage, visit, stance, pick_at(picks, stance)) == some(:go(step))
  }
}

// Whether someone with these picks comes to stand just as they did before, and so never stops.
pub spec fn goes_round(signage: Signage, visit: Visit, picks: Picks, steps: [Step]) -> Bool {
  opaque

  last = stance_after(visit, steps, steps.size)
  follows_picks(signage, visit, picks, steps)
    and decision_at(signage, visit, last, pick_at(picks, last)) is some(:go(next))
    and steps.any(step => step.after() == next.after())
}

// Whether a trail follows its picks, and either reaches its destination or ends just where its
// visitor is in trouble.
pub spec fn Trail.is_true_to(self, signage: Signage) -> Bool {
  opaque

  last = stance_after(@visit, @steps, @steps.size)
  follows_picks(signage, @visit, @picks, @steps)
    and @end == last.at
    and (@trouble is none)
      == (signage.plan.destinations.get(@visit.destination)?.junction == @end.junction)
    and match decision_at(signage, @visit, last, pick_at(@picks, last)) {
      none => @trouble is none
      some(:lost(reason)) => @trouble == reason
      some(:go(next)) => @trouble == :circle
        and @steps.any(step => step.way == next.way)
        and any steps: List<Step> { goes_round(signage, @visit, @picks, steps) }
    }
}

// Whether some picks make this trail, on a visit that has to be checked.
pub spec fn Trail.is_possible_on(self, signage: Signage) -> Bool {
  is_due(signage.plan, @visit) and @is_true_to(signage)
}

// Nobody is counted as guessing right. Where they went on without a line, every other way led back
// to where they'd just been, or into the elevator that they'd just left.
pub proof fn nobody_guesses(signage: Signage, trail: Trail) {
  require trail.is_true_to(signage)

  claim every i, step in trail.steps {
    every other in signage.atlas.ways {
      if step.line is none and other.from.junction == step.at.junction and other != step.way {
        i > 0 and match trail.steps[i - 1].way.means {
          :elevator(_) => other.means is :elevator(_)
          else => other.to.junction == trail.steps[i - 1].at.junction
        }
      }
    }
  }
}

pub type Progress = step(Step) | end(Trail)

// What becomes of a visitor who has taken these steps.
pub fn advance(signage: Signage, visit: Visit, picks: Picks, steps: [Step]) -> Progress {
  proved require is_due(signage.plan, visit)
  proved require follows_picks(signage, visit, picks, steps)

  spec here = stance_after(visit, steps, steps.size)
  spec decision = decision_at(signage, visit, here, pick_at(picks, here))
  claim if result is :step(next) {
    decision == some(:go(next)) and not steps.any(step => step.after() == next.after())
  }

  claim if result is :end(trail) {
    trail.visit == visit and identical(trail.picks, picks) and trail.is_true_to(signage)
  }

  claim if result is :end(trail) {
    match decision {
      none => trail.end == here.at and trail.trouble is none
      some(:lost(reason)) => trail.end == here.at and trail.trouble == reason
      some(:go(next)) =>
        trail.trouble == :circle and steps.any(step => step.after() == next.after())
    }
  }

  stance = last_stance(visit, steps)
  match decision_at(signage, visit, stance, pick_at(picks, stance)) {
    none => :end(Trail { visit, picks, steps, end: stance.at, trouble: none })
    some(:lost(trouble)) => :end(Trail { visit, picks, steps, end: stance.at, trouble })
    some(:go(next)) => {
      start = steps.find_where(step => step.after() == next.after()) else return :step(next)
      prove goes_round(signage, visit, picks, steps)
      lap = steps.size - start
      walked = steps[..end_of_first_lap(steps, lap)]
      last = last_stance(visit, walked)
      prove follows_picks(signage, visit, picks, walked)
      prove decision_at(signage, visit, last, pick_at(picks, last)) is some(:go(again))
        and again.way == walked[walked.size - lap].way
      :end(Trail { visit, picks, steps: walked, end: last.at, trouble: :circle })
    }
  }
}

// A circle is certain only once a visitor repeats a way with the same elevator in mind. They may
// have been repeating themselves for a while by then, and this counts their steps before that.
fn end_of_first_lap(steps: [Step], lap: Int) -> Int {
  proved require 0 < lap <= steps.size
  claim lap <= result <= steps.size
  claim every i in result..steps.size { steps[i].way == steps[i - lap].way }

  var count = steps.size
  while count > lap and steps[count - 1].way == steps[count - 1 - lap].way { count -= 1 }
  count
}

// All the stances that a step could lead to. A walk ends because there are only so many.
pub spec fn stances_in(atlas: Atlas) -> [Stance] {
  opaque

  claim every step: Step {
    if atlas.ways.has(step.way) { result.has(step.after()) }
  }

  atlas.ways.map(way => Stance { at: way.to, came_by: way })
    + Elevator.all.flat_map(elevator => atlas.ways.map(way => Stance {
      at: way.to,
      came_by: way,
      elevator,
    }))
}

// The trail of one visitor, who makes these picks.
pub fn follow(signage: Signage, visit: Visit, picks: Picks) -> Trail {
  proved require is_due(signage.plan, visit)
  claim terminates
  claim result.visit == visit and identical(result.picks, picks)
  claim result.is_true_to(signage)

  // Nobody who can't use stairs is counted as arriving by them.
  claim if visit.is_step_free {
    every step in result.steps { step.way.means != :stairs }
  }

  var steps = List<Step>()
  loop {
    invariant follows_picks(signage, visit, picks, steps)
    decreases stances_in(signage.atlas).count(it => not steps.any(step => step.after() == it))

    match advance(signage, visit, picks, steps) {
      :step(next) => steps.push(next)
      :end(trail) => return trail
    }
  }
}

// Whether this is a visit that has to be checked: from a street door, to a listed destination.
pub spec fn is_due(plan: Plan, visit: Visit) -> Bool {
  is_entrance(plan, visit.entrance) and plan.destinations.has(visit.destination)
}

spec fn is_entrance(plan: Plan, spot: Spot) -> Bool {
  plan.junctions.get(spot.junction)?.entrance == spot.side
}

// Where a visitor stands on coming in at each of the street doors.
pub fn entrances_of(plan: Plan) -> List<Spot> {
  claim every id, junction in plan.junctions {
    if junction.entrance is some(side) { result.has(Spot { junction: id, side }) }
  }

  claim every spot in result { is_entrance(plan, spot) }
  claim result.all_distinct(spot => spot)

  plan.junctions.filter_map((id, junction) => Spot { junction: id, side: try junction.entrance })
}

fn visits_from(plan: Plan, entrance: Spot) -> List<Visit> {
  claim every destination, _ in plan.destinations {
    every is_step_free: Bool { result.has(Visit { entrance, destination, is_step_free }) }
  }

  claim every visit in result {
    visit.entrance == entrance and plan.destinations.has(visit.destination)
  }

  claim result.all_distinct(visit => visit)

  var visits = List<Visit>()
  for destination, _ in plan.destinations {
    invariant every visit in visits { not _rest.has(visit.destination) }

    visits.push(Visit { entrance, destination, is_step_free: false })
    visits.push(Visit { entrance, destination, is_step_free: true })
  }

  visits
}

pub fn visits_to(plan: Plan) -> List<Visit> {
  claim every visit: Visit { result.has(visit) == is_due(plan, visit) }
  claim result.all_distinct(visit => visit)

  entrances = entrances_of(plan)
  var visits = List<Visit>()
  for at, entrance in entrances {
    invariant every visit: Visit {
      visits.has(visit)
        == (entrances[..at].has(visit.entrance) and plan.destinations.has(visit.destination))
    }

    visits.append(visits_from(plan, entrance))
  }

  visits
}
