// Every step that a visitor might take, whichever elevators they pick. Shortening and the warnings
// both go by these.
import ./atlas { Atlas }
import ./panels { Panels }
import ./parts { Elevator }
import ./picks { picks_at }
import ./plan { Plan }
import ./trails { Visit, decision_at, is_due, stance_after, stays_in }
import ./visitor { Stance, Step }

part proofs/moves

// Each stance that a visitor can come to, with the steps that they might take from it.
pub type Moves = Map<Stance, List<Step>>

// A run of steps, for claims to range over. It can't be a bare List, since that has a limit on its
// size, and the proofs have to add a step to any walk.
pub spec data Walk { steps: List<Step> }

// Whether some pick leads to this step from a stance.
spec fn is_move(
  plan: Plan,
  atlas: Atlas,
  panels: Panels,
  visit: Visit,
  stance: Stance,
  step: Step,
) -> Bool {
  opaque

  any pick: Elevator? {
    decision_at(plan, atlas, panels, visit, stance, pick) == some(:go(step))
  }
}

// Whether these steps are unbroken from the entrance, and some pick leads to each. Unlike
// `follows_picks`, it lets a visitor who comes back to a stance pick differently.
pub spec fn follows_some_picks(
  plan: Plan,
  atlas: Atlas,
  panels: Panels,
  visit: Visit,
  steps: [Step],
) -> Bool {
  every i, step in steps {
    is_move(plan, atlas, panels, visit, stance_after(visit, steps, i), step)
  }
}

// Whether these steps are unbroken from a stance, and each is among the moves.
pub spec fn follows_moves(moves: Moves, from: Stance, steps: [Step]) -> Bool {
  every i, step in steps {
    stance = if i == 0 { from } else { steps[i - 1].after() }
    moves.has(stance) and moves[stance].has(step)
  }
}

// Whether some picks take a visitor from their entrance to this step, and along it.
pub spec fn is_on_a_walk(
  plan: Plan,
  atlas: Atlas,
  panels: Panels,
  visit: Visit,
  step: Step,
) -> Bool {
  opaque

  any walk: Walk {
    follows_some_picks(plan, atlas, panels, visit, walk.steps) and walk.steps.last() == step
  }
}

fn steps_from(
  plan: Plan,
  atlas: Atlas,
  panels: Panels,
  visit: Visit,
  stance: Stance,
) -> List<Step> {
  proved require plan.destinations.has(visit.destination) and plan.junctions.has(stance.at.junction)
  claim are_steps_from(plan, atlas, panels, visit, stance, result)

  picks_at(plan, panels, visit, stance).filter_map(pick => {
    if decision_at(plan, atlas, panels, visit, stance, pick) is some(:go(step)) {
      step
    } else {
      none
    }
  })
}

pub fn moves_of(plan: Plan, atlas: Atlas, panels: Panels, visit: Visit) -> Moves {
  proved require is_due(plan, visit) and stays_in(plan, atlas)
  claim every stance, steps in result { are_steps_from(plan, atlas, panels, visit, stance, steps) }
  claim every _, steps in result {
    every step in steps { is_on_a_walk(plan, atlas, panels, visit, step) }
  }

  claim every walk: Walk {
    if follows_some_picks(plan, atlas, panels, visit, walk.steps) {
      follows_moves(result, Stance { at: visit.entrance }, walk.steps)
    }
  }

  var moves = Moves(), waiting: List<Stance> = [Stance { at: visit.entrance }]
  while waiting.pop() is some(stance) {
    invariant every it in waiting { plan.junctions.has(it.at.junction) }
    invariant every it in waiting { can_reach(plan, atlas, panels, visit, it) }
    invariant every _, steps in moves {
      every step in steps { is_on_a_walk(plan, atlas, panels, visit, step) }
    }

    invariant moves.has(Stance { at: visit.entrance }) or waiting.has(Stance { at: visit.entrance })
    invariant every _, steps in moves {
      every step in steps { moves.has(step.after()) or waiting.has(step.after()) }
    }

    if moves.has(stance) { continue }
    steps = steps_from(plan, atlas, panels, visit, stance)
    prove every step in steps { is_on_a_walk(plan, atlas, panels, visit, step) } by {
      goes_on(plan, atlas, panels, visit, stance, step)
    }

    waiting.append(steps.map(step => step.after()))
    moves[stance] = steps
  }

  prove every walk: Walk {
    if follows_some_picks(plan, atlas, panels, visit, walk.steps) {
      follows_moves(moves, Stance { at: visit.entrance }, walk.steps)
    }
  } by {
    has_the_moves_of(plan, atlas, panels, visit, moves, walk, walk.steps.size)
  }

  moves
}
