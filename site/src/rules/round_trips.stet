// The lines whose visitors may set off along a chosen corridor, and come back to that junction,
// whichever elevators they pick.
import ./moves { Moves, Walk, follows_moves, follows_some_picks, moves_of }
import ./parts { JunctionId, Placement }
import ./plan { Plan }
import ./signage { Signage }
import ./trails { Visit, is_due, visits_to }
import ./visitor { Stance, Step }

// Whether a step follows this line along its chosen corridor. In an elevator's own lobby the choice
// has no effect, though the ride may end where the corridor does.
fn takes_choice(plan: Plan, step: Step, placement: Placement) -> Bool {
  step.placement() == placement
    and step.way.ride() is none
    and plan.chosen_corridors.get(placement) == step.way.to.junction
}

// Whether a walk takes this step, and later comes to a junction.
spec fn goes_by(walk: Walk, step: Step, junction: JunctionId) -> Bool {
  opaque

  any first in 0..walk.steps.size {
    walk.steps[first] == step
      and any last in first..walk.steps.size { walk.steps[last].way.to.junction == junction }
  }
}

// Whether some picks have this visitor come back from a line's chosen corridor.
pub spec fn can_come_back(signage: Signage, visit: Visit, placement: Placement) -> Bool {
  opaque

  any walk: Walk {
    follows_some_picks(signage, visit, walk.steps) and any step in walk.steps {
      takes_choice(signage.plan, step, placement) and goes_by(walk, step, placement.spot.junction)
    }
  }
}

pub fn round_trips_in(signage: Signage) -> Set<Placement> {
  claim every visit: Visit {
    every placement: Placement {
      if is_due(signage.plan, visit) and can_come_back(signage, visit, placement) {
        result.has(placement)
      }
    }
  }

  var placements = Set<Placement>()
  if signage.plan.chosen_corridors.is_empty() { return placements }
  visits = visits_to(signage.plan)
  for at, visit in visits {
    invariant every done in visits[..at] {
      every placement: Placement {
        if can_come_back(signage, done, placement) { placements.has(placement) }
      }
    }

    placements.extend(round_trips_on(signage, visit))
  }

  placements
}

fn round_trips_on(signage: Signage, visit: Visit) -> List<Placement> {
  proved require is_due(signage.plan, visit)
  claim every placement: Placement {
    if can_come_back(signage, visit, placement) { result.has(placement) }
  }

  spec start = Stance { at: visit.entrance }
  moves = moves_of(signage, visit)
  steps = moves.values().flat_map(it => copy it)
  prove every walk: Walk {
    if follows_moves(moves, start, walk.steps) {
      every step in walk.steps { steps.has(step) }
    }
  }

  var placements = List<Placement>()
  for at, step in steps {
    invariant every walk: Walk {
      every placement: Placement {
        every done in steps[..at] {
          if follows_moves(moves, start, walk.steps)
              and takes_choice(signage.plan, done, placement)
              and goes_by(walk, done, placement.spot.junction) {
            placements.has(placement)
          }
        }
      }
    }

    placement = step.placement() else continue
    if takes_choice(signage.plan, step, placement)
        and leads_to(moves, step, placement.spot.junction) {
      placements.push(placement)
    }
  }

  placements
}

// Whether a visitor who takes this step may then come to a junction.
fn leads_to(moves: Moves, step: Step, junction: JunctionId) -> Bool {
  claim every start: Stance {
    every walk: Walk {
      if follows_moves(moves, start, walk.steps) and goes_by(walk, step, junction) { result }
    }
  }

  stances = stances_from(moves, step.after())
  prove every start: Stance {
    every walk: Walk {
      every first in 0..walk.steps.size {
        every last in first..walk.steps.size {
          if follows_moves(moves, start, walk.steps) and walk.steps[first] == step {
            stances.has(walk.steps[last].after())
          }
        }
      }
    }
  } by {
    stays_among(moves, stances, start, walk, first, last)
  }

  stances.any(it => it.at.junction == junction)
}

spec fn is_closed(moves: Moves, stances: Set<Stance>) -> Bool {
  every stance in stances {
    moves.has(stance) and every step in moves[stance] { stances.has(step.after()) }
  }
}

// A stance, and all that a visitor can come to from there.
fn stances_from(moves: Moves, start: Stance) -> Set<Stance> {
  claim result.has(start) and is_closed(moves, result)

  var found = Set<Stance>(), waiting: List<Stance> = [start]
  while waiting.pop() is some(stance) {
    invariant found.has(start) or waiting.has(start)
    invariant every it in found {
      moves.has(it)
        and every step in moves[it] { found.has(step.after()) or waiting.has(step.after()) }
    }

    if found.has(stance) { continue }
    found.add(stance)
    waiting.append(moves[stance].map(step => step.after()))
  }

  found
}

proof fn stays_among(
  moves: Moves,
  stances: Set<Stance>,
  start: Stance,
  walk: Walk,
  first: Int,
  last: Int,
) {
  require follows_moves(moves, start, walk.steps) and 0 <= first <= last < walk.steps.size
  require is_closed(moves, stances) and stances.has(walk.steps[first].after())

  claim stances.has(walk.steps[last].after())

  if last > first { stays_among(moves, stances, start, walk, first, last - 1) }
}
