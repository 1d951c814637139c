// Why each move is one that a visitor can make, and none is left out.
part of moves

// Whether these are just the steps that some pick leads to from a stance.
pub spec fn are_steps_from(
  plan: Plan,
  atlas: Atlas,
  panels: Panels,
  visit: Visit,
  stance: Stance,
  steps: [Step],
) -> Bool {
  every step: Step {
    steps.has(step) == is_move(plan, atlas, panels, visit, stance, step)
  }
}

spec fn can_reach(plan: Plan, atlas: Atlas, panels: Panels, visit: Visit, stance: Stance) -> Bool {
  stance == Stance { at: visit.entrance } or any step: Step {
    step.after() == stance and is_on_a_walk(plan, atlas, panels, visit, step)
  }
}

proof fn extends_a_walk(
  plan: Plan,
  atlas: Atlas,
  panels: Panels,
  visit: Visit,
  walk: Walk,
  step: Step,
) {
  require follows_some_picks(plan, atlas, panels, visit, walk.steps)
  require is_move(
    plan,
    atlas,
    panels,
    visit,
    stance_after(visit, walk.steps, walk.steps.size),
    step,
  )

  claim is_on_a_walk(plan, atlas, panels, visit, step)

  longer = Walk { steps: walk.steps + [step] }
  prove every i, it in longer.steps {
    every stance: Stance {
      if stance == stance_after(visit, longer.steps, i) {
        is_move(plan, atlas, panels, visit, stance, it)
      }
    }
  } by {
    cases i < walk.steps.size
    cases i == 0
  }

  prove follows_some_picks(plan, atlas, panels, visit, longer.steps)
  prove longer.steps.last() == step
}

proof fn goes_on(
  plan: Plan,
  atlas: Atlas,
  panels: Panels,
  visit: Visit,
  stance: Stance,
  step: Step,
) {
  require can_reach(plan, atlas, panels, visit, stance)
  require is_move(plan, atlas, panels, visit, stance, step)

  claim is_on_a_walk(plan, atlas, panels, visit, step)

  if stance == Stance { at: visit.entrance } {
    extends_a_walk(plan, atlas, panels, visit, Walk { steps: [] }, step)
  }

  prove every walk: Walk {
    if follows_some_picks(plan, atlas, panels, visit, walk.steps)
        and stance_after(visit, walk.steps, walk.steps.size) == stance {
      is_on_a_walk(plan, atlas, panels, visit, step)
    }
  } by {
    extends_a_walk(plan, atlas, panels, visit, walk, step)
  }
}

proof fn has_the_moves_of(
  plan: Plan,
  atlas: Atlas,
  panels: Panels,
  visit: Visit,
  moves: Moves,
  walk: Walk,
  count: Int,
) {
  require follows_some_picks(plan, atlas, panels, visit, walk.steps)
    and 0 <= count <= walk.steps.size
  require every stance, steps in moves { are_steps_from(plan, atlas, panels, visit, stance, steps) }
  require moves.has(Stance { at: visit.entrance }) and every _, steps in moves {
    every step in steps { moves.has(step.after()) }
  }

  claim moves.has(stance_after(visit, walk.steps, count))
  claim every i, step in walk.steps {
    stance = stance_after(visit, walk.steps, i)
    i >= count or (moves.has(stance) and moves[stance].has(step))
  }

  if count > 0 {
    has_the_moves_of(plan, atlas, panels, visit, moves, walk, count - 1)

    before = stance_after(visit, walk.steps, count - 1)
    prove moves[before].has(walk.steps[count - 1])
  }
}
