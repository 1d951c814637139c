// Why each move is one that a visitor can make, and none is left out.
part of moves

// Whether these are just the steps that some pick leads to from a stance.
pub spec fn are_steps_from(signage: Signage, visit: Visit, stance: Stance, steps: [Step]) -> Bool {
  every step: Step { steps.has(step) == is_move(signage, visit, stance, step) }
}

spec fn can_reach(signage: Signage, visit: Visit, stance: Stance) -> Bool {
  stance == Stance { at: visit.entrance } or any step: Step {
    step.after() == stance and is_on_a_walk(signage, visit, step)
  }
}

proof fn extends_a_walk(signage: Signage, visit: Visit, walk: Walk, step: Step) {
  require follows_some_picks(signage, visit, walk.steps)
  require is_move(signage, visit, stance_after(visit, walk.steps, walk.steps.size), step)

  claim is_on_a_walk(signage, visit, step)

  longer = Walk { steps: walk.steps + [step] }
  prove every i, it in longer.steps {
    every stance: Stance {
      if stance == stance_after(visit, longer.steps, i) { is_move(signage, visit, stance, it) }
    }
  } by {
    cases i < walk.steps.size
    cases i == 0
  }

  prove follows_some_picks(signage, visit, longer.steps)
  prove longer.steps.last() == step
}

proof fn goes_on(signage: Signage, visit: Visit, stance: Stance, step: Step) {
  require can_reach(signage, visit, stance)
  require is_move(signage, visit, stance, step)

  claim is_on_a_walk(signage, visit, step)

  if stance == Stance { at: visit.entrance } {
    extends_a_walk(signage, visit, Walk { steps: [] }, step)
  }

  prove every walk: Walk {
    if follows_some_picks(signage, visit, walk.steps)
        and stance_after(visit, walk.steps, walk.steps.size) == stance {
      is_on_a_walk(signage, visit, step)
    }
  } by {
    extends_a_walk(signage, visit, walk, step)
  }
}

proof fn has_the_moves_of(signage: Signage, visit: Visit, moves: Moves, walk: Walk, count: Int) {
  require follows_some_picks(signage, visit, walk.steps) and 0 <= count <= walk.steps.size
  require every stance, steps in moves { are_steps_from(signage, visit, stance, steps) }
  require moves.has(Stance { at: visit.entrance }) and every _, steps in moves {
    every step in steps { moves.has(step.after()) }
  }

  claim moves.has(stance_after(visit, walk.steps, count))
  claim every i, step in walk.steps {
    stance = stance_after(visit, walk.steps, i)
    i >= count or (moves.has(stance) and moves[stance].has(step))
  }

  if count > 0 {
    has_the_moves_of(signage, visit, moves, walk, count - 1)

    before = stance_after(visit, walk.steps, count - 1)
    prove moves[before].has(walk.steps[count - 1])
  }
}
