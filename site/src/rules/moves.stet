// Every step that a visitor might take, whichever elevators they pick. Shortening and the warnings
// both go by these.
import ./parts { Elevator }
import ./picks { picks_at }
import ./signage { Signage }
import ./trails { Visit, decision_at, is_due, stance_after }
import ./visitor { Stance, Step }

part proofs/moves

// Each stance that a visitor can come to, with the steps that they might take from it.
pub type Moves = Map<Stance, List<Step>>

// A run of steps, for claims to range over. It can't be a bare List, since that has a limit on its
// size, and the proofs have to add a step to any walk.
pub spec data Walk { steps: List<Step> }

// Whether some pick leads to this step from a stance.
spec fn is_move(signage: Signage, visit: Visit, stance: Stance, step: Step) -> Bool {
  opaque

  any pick: Elevator? { decision_at(signage, visit, stance, pick) == some(:go(step)) }
}

// Whether these steps are unbroken from the entrance, and some pick leads to each. Unlike
// `follows_picks`, it lets a visitor who comes back to a stance pick differently.
pub spec fn follows_some_picks(signage: Signage, visit: Visit, steps: [Step]) -> Bool {
  every i, step in steps { is_move(signage, visit, stance_after(visit, steps, i), step) }
}

// Whether these steps are unbroken from a stance, and each is among the moves.
pub spec fn follows_moves(moves: Moves, from: Stance, steps: [Step]) -> Bool {
  every i, step in steps {
    stance = if i == 0 { from } else { steps[i - 1].after() }
    moves.has(stance) and moves[stance].has(step)
  }
}

// Whether some picks take a visitor from their entrance to this step, and along it.
pub spec fn is_on_a_walk(signage: Signage, visit: Visit, step: Step) -> Bool {
  opaque

  any walk: Walk {
    follows_some_picks(signage, visit, walk.steps) and walk.steps.last() == step
  }
}

fn steps_from(signage: Signage, visit: Visit, stance: Stance) -> List<Step> {
  proved require signage.plan.destinations.has(visit.destination)
    and signage.plan.junctions.has(stance.at.junction)
  claim are_steps_from(signage, visit, stance, result)

  picks_at(signage, visit, stance).filter_map(pick => {
    if decision_at(signage, visit, stance, pick) is some(:go(step)) { step } else { none }
  })
}

pub fn moves_of(signage: Signage, visit: Visit) -> Moves {
  proved require is_due(signage.plan, visit)
  claim every stance, steps in result { are_steps_from(signage, visit, stance, steps) }
  claim every _, steps in result {
    every step in steps { is_on_a_walk(signage, visit, step) }
  }

  claim every walk: Walk {
    if follows_some_picks(signage, visit, walk.steps) {
      follows_moves(result, Stance { at: visit.entrance }, walk.steps)
    }
  }

  var moves = Moves(), waiting: List<Stance> = [Stance { at: visit.entrance }]
  while waiting.pop() is some(stance) {
    invariant every it in waiting { signage.plan.junctions.has(it.at.junction) }
    invariant every it in waiting { can_reach(signage, visit, it) }
    invariant every _, steps in moves {
      every step in steps { is_on_a_walk(signage, visit, step) }
    }

    invariant moves.has(Stance { at: visit.entrance }) or waiting.has(Stance { at: visit.entrance })
    invariant every _, steps in moves {
      every step in steps { moves.has(step.after()) or waiting.has(step.after()) }
    }

    if moves.has(stance) { continue }
    steps = steps_from(signage, visit, stance)
    prove every step in steps { is_on_a_walk(signage, visit, step) } by {
      goes_on(signage, visit, stance, step)
    }

    waiting.append(steps.map(step => step.after()))
    moves[stance] = steps
  }

  prove every walk: Walk {
    if follows_some_picks(signage, visit, walk.steps) {
      follows_moves(moves, Stance { at: visit.entrance }, walk.steps)
    }
  } by {
    has_the_moves_of(signage, visit, moves, walk, walk.steps.size)
  }

  moves
}
