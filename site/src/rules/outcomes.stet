// How a visit turns out over all of its picks, and whether a change to the signs makes it worse.
import ./atlas { Atlas }
import ./panels { Panels }
import ./parts { Block, Elevator, Spot }
import ./picks { follow_every_pick, picks_at }
import ./plan { Plan }
import ./trails { Visit, decision_at, is_due, stays_in }
import ./visitor { Stance, Step, Trouble }

// How many metres longer than its easiest route a trail may be made.
const longest_detour = 50

pub data Outcome {
  gaps: List<(Spot, Trouble)>,
  length: Int?,  // That of the longest pick, or none unless every pick arrives.
  switches: Set<(Elevator, Elevator)>,  // Each elevator that's given up, and the one it's left for.
  spots: Set<Spot>,  // Wherever the visitor may stand. No other sign makes a difference to them.
}

// Each stance that a visitor can come to, with the steps that they might take from it.
type Moves = Map<Stance, List<Step>>

pub fn outcome_of(plan: Plan, atlas: Atlas, panels: Panels, visit: Visit) -> Outcome {
  proved require is_due(plan, visit) and stays_in(plan, atlas)

  gaps = follow_every_pick(plan, atlas, panels, visit).filter_map(it => (it.end, try it.trouble))
  moves = moves_of(plan, atlas, panels, visit)
  var lengths = Map<Stance, Int>(), length: Int? = none
  if gaps.is_empty() {
    length = longest_walk(moves, Stance { at: visit.entrance }, edit lengths)
  }

  Outcome { gaps, length, switches: switches_in(moves), spots: Set.of(moves.map((it, _) => it.at)) }
}

fn steps_from(
  plan: Plan,
  atlas: Atlas,
  panels: Panels,
  visit: Visit,
  stance: Stance,
) -> List<Step> {
  proved require plan.destinations.has(visit.destination) and plan.junctions.has(stance.at.junction)

  picks_at(plan, panels, visit, stance).filter_map(pick => {
    if decision_at(plan, atlas, panels, visit, stance, pick) is some(:go(step)) {
      step
    } else {
      none
    }
  })
}

fn moves_of(plan: Plan, atlas: Atlas, panels: Panels, visit: Visit) -> Moves {
  proved require is_due(plan, visit) and stays_in(plan, atlas)

  var moves = Moves(), waiting: List<Stance> = [Stance { at: visit.entrance }]
  while waiting.pop() is some(stance) {
    if moves.has(stance) { continue }
    steps = steps_from(plan, atlas, panels, visit, stance)
    waiting.append(steps.map(step => step.after()))
    moves[stance] = steps
  }

  moves
}

// The moves mustn't go in a circle. `known` spares it from walking on twice from one stance.
fn longest_walk(moves: Moves, from: Stance, edit known: Map<Stance, Int>) -> Int {
  if known.get(from) is some(length) { return length }
  var longest = 0
  for step in moves[from] {
    longest = max(longest, step.way.effort + longest_walk(moves, step.after(), edit known))
  }

  known[from] = longest
  longest
}

fn switches_in(moves: Moves) -> Set<(Elevator, Elevator)> {
  var switches = Set<(Elevator, Elevator)>()
  for stance, steps in moves {
    kept = stance.elevator else continue
    for step in steps {
      if step.elevator is some(taken) and taken != kept { switches.add((kept, taken)) }
    }
  }

  switches
}

// Whether shortening may turn a visit's outcome from one of these into the other.
pub fn is_allowed(plan: Plan, atlas: Atlas, visit: Visit, before: Outcome, after: Outcome) -> Bool {
  if not after.gaps.all(gap => before.gaps.has(gap)) { return false }
  if not before.switches.has_all(after.switches) { return false }

  // A trail that was broken had no length to keep to.
  was = before.length else return true
  length = after.length else return false
  if length <= was { return true }
  if plan.destinations[visit.destination].is_emergency { return false }
  block = Block { subject: :destination(visit.destination), is_step_free: visit.is_step_free }
  atlas.route(block, visit.entrance.junction) is some(easiest)
    and length - longest_detour <= easiest.effort
}
