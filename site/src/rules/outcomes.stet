// How a visit turns out over all of its picks, and whether a change to the signs makes it worse.
import ./atlas { Atlas }
import ./panels { Panels }
import ./parts { Block, Elevator, Spot }
import ./picks { follow_every_pick, picks_at }
import ./plan { Plan }
import ./trails { Trail, Visit, decision_at, is_due, stance_after, stays_in }
import ./visitor { Stance, Step, Trouble }

part proofs/outcomes

// How many metres longer than its easiest route a trail may be made.
const longest_detour = 50

pub data Outcome {
  gaps: List<(Spot, Trouble)>,
  length: Int?,  // That of the longest pick, or none unless every pick arrives.
  switches: Set<(Elevator, Elevator)>,  // Each elevator that's given up, and the one it's left for.
  spots: Set<Spot>,  // Wherever the visitor may stand. No other sign makes a difference to them.
}

// Each stance that a visitor can come to, with the steps that they might take from it.
pub type Moves = Map<Stance, List<Step>>

pub spec data Walk { steps: List<Step> }

pub spec fn metres(steps: [Step]) -> Int { steps.sum(step => Int(step.way.effort)) }

// Whether some pick leads to this step from a stance.
spec fn may_take(
  plan: Plan,
  atlas: Atlas,
  panels: Panels,
  visit: Visit,
  stance: Stance,
  step: Step,
) -> Bool {
  opaque

  any pick: Elevator? {
    decision_at(plan, atlas, panels, visit, stance, pick) == some(:go(step))
  }
}

pub spec fn is_run(plan: Plan, atlas: Atlas, panels: Panels, visit: Visit, steps: [Step]) -> Bool {
  every i, step in steps {
    may_take(plan, atlas, panels, visit, stance_after(visit, steps, i), step)
  }
}

// Whether some picks take a visitor this far from their entrance.
pub spec fn can_go(plan: Plan, atlas: Atlas, panels: Panels, visit: Visit, length: Int) -> Bool {
  opaque

  any walk: Walk {
    is_run(plan, atlas, panels, visit, walk.steps) and metres(walk.steps) >= length
  }
}

// Whether some picks take a visitor from their entrance to this step, and along it.
pub spec fn can_take(plan: Plan, atlas: Atlas, panels: Panels, visit: Visit, step: Step) -> Bool {
  opaque

  any walk: Walk {
    is_run(plan, atlas, panels, visit, walk.steps) and walk.steps.last() == step
  }
}

// Whether the gaps are just where this visit's picks break, and the length is that of its longest.
pub spec fn Outcome.is_of(self, plan: Plan, atlas: Atlas, panels: Panels, visit: Visit) -> Bool {
  opaque

  has_real_gaps = every (end, trouble) in @gaps {
    any trail: Trail {
      trail.visit == visit
        and trail.is_true_to(plan, atlas, panels)
        and trail.end == end
        and trail.trouble == trouble
    }
  }

  covers_every_pick = every trail: Trail {
    if trail.visit == visit and trail.is_true_to(plan, atlas, panels) {
      (if trail.trouble is some(trouble) {
        any gap in @gaps {
          gap.1 == trouble and (trouble == :circle or gap.0 == trail.end)
        }
      }) and (if @length is some(longest) { metres(trail.steps) <= longest })
    }
  }

  has_real_gaps
    and covers_every_pick
    and (@length is none) != @gaps.is_empty()
    and if @length is some(longest) { can_go(plan, atlas, panels, visit, longest) }
}

pub fn outcome_of(plan: Plan, atlas: Atlas, panels: Panels, visit: Visit) -> Outcome {
  proved require is_due(plan, visit) and stays_in(plan, atlas)
  claim result.is_of(plan, atlas, panels, visit)

  gaps = follow_every_pick(plan, atlas, panels, visit).filter_map(it => (it.end, try it.trouble))
  moves = moves_of(plan, atlas, panels, visit)
  var lengths = Map<Stance, Int>(), length: Int? = none
  if gaps.is_empty() {
    length = longest_walk(moves, Stance { at: visit.entrance }, edit lengths)
    proof measures_every_pick(plan, atlas, panels, visit, moves, lengths)
  }

  Outcome { gaps, length, switches: switches_in(moves), spots: Set.of(moves.map((it, _) => it.at)) }
}

fn steps_from(
  plan: Plan,
  atlas: Atlas,
  panels: Panels,
  visit: Visit,
  stance: Stance,
) -> List<Step> {
  proved require plan.destinations.has(visit.destination) and plan.junctions.has(stance.at.junction)
  claim are_steps_from(plan, atlas, panels, visit, stance, result)

  picks_at(plan, panels, visit, stance).filter_map(pick => {
    if decision_at(plan, atlas, panels, visit, stance, pick) is some(:go(step)) {
      step
    } else {
      none
    }
  })
}

pub fn moves_of(plan: Plan, atlas: Atlas, panels: Panels, visit: Visit) -> Moves {
  proved require is_due(plan, visit) and stays_in(plan, atlas)
  claim every stance, steps in result { are_steps_from(plan, atlas, panels, visit, stance, steps) }
  claim every _, steps in result {
    every step in steps { can_take(plan, atlas, panels, visit, step) }
  }

  claim every walk: Walk {
    if is_run(plan, atlas, panels, visit, walk.steps) {
      is_path(result, Stance { at: visit.entrance }, walk.steps)
    }
  }

  var moves = Moves(), waiting: List<Stance> = [Stance { at: visit.entrance }]
  while waiting.pop() is some(stance) {
    invariant every it in waiting { plan.junctions.has(it.at.junction) }
    invariant every it in waiting { can_reach(plan, atlas, panels, visit, it) }
    invariant every _, steps in moves {
      every step in steps { can_take(plan, atlas, panels, visit, step) }
    }

    invariant moves.has(Stance { at: visit.entrance }) or waiting.has(Stance { at: visit.entrance })
    invariant every _, steps in moves {
      every step in steps { moves.has(step.after()) or waiting.has(step.after()) }
    }

    if moves.has(stance) { continue }
    steps = steps_from(plan, atlas, panels, visit, stance)
    prove every step in steps { can_take(plan, atlas, panels, visit, step) } by {
      goes_on(plan, atlas, panels, visit, stance, step)
    }

    waiting.append(steps.map(step => step.after()))
    moves[stance] = steps
  }

  prove every walk: Walk {
    if is_run(plan, atlas, panels, visit, walk.steps) {
      is_path(moves, Stance { at: visit.entrance }, walk.steps)
    }
  } by {
    has_the_run(plan, atlas, panels, visit, moves, walk, walk.steps.size)
  }

  moves
}

// The moves mustn't go in a circle. `known` spares it from walking on twice from one stance.
fn longest_walk(moves: Moves, from: Stance, edit known: Map<Stance, Int>) -> Int {
  proved require are_longest(moves, known)
  claim are_longest(moves, known) and known.get(from) == result
  claim every stance, length in old known { known.get(stance) == length }

  if known.get(from) is some(length) { return length }
  var longest = 0
  proof is_a_walk(moves, from, Walk { steps: [] })
  for at, step in moves[from] {
    invariant are_longest(moves, known) and longest >= 0 and has_walk(moves, from, longest)
    invariant every stance, length in old known { known.get(stance) == length }
    invariant every done in moves[from][..at] { is_within(done, known, longest) }

    onward = longest_walk(moves, step.after(), edit known)
    proof walks_on(moves, from, step, onward)
    longest = max(longest, step.way.effort + onward)
  }

  known.get_or_insert(from, longest)
}

fn switches_in(moves: Moves) -> Set<(Elevator, Elevator)> {
  var switches = Set<(Elevator, Elevator)>()
  for stance, steps in moves {
    kept = stance.elevator else continue
    for step in steps {
      if step.elevator is some(taken) and taken != kept { switches.add((kept, taken)) }
    }
  }

  switches
}

// Whether shortening may turn a visit's outcome from one of these into the other.
pub fn is_allowed(plan: Plan, atlas: Atlas, visit: Visit, before: Outcome, after: Outcome) -> Bool {
  if not after.gaps.all(gap => before.gaps.has(gap)) { return false }
  if not before.switches.has_all(after.switches) { return false }

  // A trail that was broken had no length to keep to.
  was = before.length else return true
  length = after.length else return false
  if length <= was { return true }
  if plan.destinations[visit.destination].is_emergency { return false }
  block = Block { subject: :destination(visit.destination), is_step_free: visit.is_step_free }
  atlas.route(block, visit.entrance.junction) is some(easiest)
    and length - longest_detour <= easiest.effort
}
