// Why each move is one that a visitor can make, and an outcome's length is that of its longest
// pick.
part of outcomes

// Whether these are just the steps that some pick leads to from a stance.
spec fn are_steps_from(
  plan: Plan,
  atlas: Atlas,
  panels: Panels,
  visit: Visit,
  stance: Stance,
  steps: [Step],
) -> Bool {
  every step: Step {
    steps.has(step) == may_take(plan, atlas, panels, visit, stance, step)
  }
}

spec fn can_reach(plan: Plan, atlas: Atlas, panels: Panels, visit: Visit, stance: Stance) -> Bool {
  stance == Stance { at: visit.entrance } or any step: Step {
    step.after() == stance and can_take(plan, atlas, panels, visit, step)
  }
}

proof fn extends_a_run(
  plan: Plan,
  atlas: Atlas,
  panels: Panels,
  visit: Visit,
  walk: Walk,
  step: Step,
) {
  require is_run(plan, atlas, panels, visit, walk.steps)
  require may_take(
    plan,
    atlas,
    panels,
    visit,
    stance_after(visit, walk.steps, walk.steps.size),
    step,
  )

  claim can_take(plan, atlas, panels, visit, step)

  longer = Walk { steps: walk.steps + [step] }
  prove every i, it in longer.steps {
    every stance: Stance {
      if stance == stance_after(visit, longer.steps, i) {
        may_take(plan, atlas, panels, visit, stance, it)
      }
    }
  } by {
    cases i < walk.steps.size
    cases i == 0
  }

  prove is_run(plan, atlas, panels, visit, longer.steps)
  prove longer.steps.last() == step
}

proof fn goes_on(
  plan: Plan,
  atlas: Atlas,
  panels: Panels,
  visit: Visit,
  stance: Stance,
  step: Step,
) {
  require can_reach(plan, atlas, panels, visit, stance)
  require may_take(plan, atlas, panels, visit, stance, step)

  claim can_take(plan, atlas, panels, visit, step)

  if stance == Stance { at: visit.entrance } {
    extends_a_run(plan, atlas, panels, visit, Walk { steps: [] }, step)
  }

  prove every walk: Walk {
    if is_run(plan, atlas, panels, visit, walk.steps)
        and stance_after(visit, walk.steps, walk.steps.size) == stance {
      can_take(plan, atlas, panels, visit, step)
    }
  } by {
    extends_a_run(plan, atlas, panels, visit, walk, step)
  }
}

pub spec fn is_path(moves: Moves, from: Stance, steps: [Step]) -> Bool {
  every i, step in steps {
    stance = if i == 0 { from } else { steps[i - 1].after() }
    moves.has(stance) and moves[stance].has(step)
  }
}

proof fn has_the_run(
  plan: Plan,
  atlas: Atlas,
  panels: Panels,
  visit: Visit,
  moves: Moves,
  walk: Walk,
  count: Int,
) {
  require is_run(plan, atlas, panels, visit, walk.steps) and 0 <= count <= walk.steps.size
  require every stance, steps in moves { are_steps_from(plan, atlas, panels, visit, stance, steps) }
  require moves.has(Stance { at: visit.entrance }) and every _, steps in moves {
    every step in steps { moves.has(step.after()) }
  }

  claim moves.has(stance_after(visit, walk.steps, count))
  claim every i, step in walk.steps {
    stance = stance_after(visit, walk.steps, i)
    i >= count or (moves.has(stance) and moves[stance].has(step))
  }

  if count > 0 {
    has_the_run(plan, atlas, panels, visit, moves, walk, count - 1)

    before = stance_after(visit, walk.steps, count - 1)
    prove moves[before].has(walk.steps[count - 1])
  }
}

spec fn has_walk(moves: Moves, from: Stance, length: Int) -> Bool {
  opaque

  any walk: Walk {
    is_path(moves, from, walk.steps) and metres(walk.steps) == length
  }
}

proof fn is_a_walk(moves: Moves, from: Stance, walk: Walk) {
  require is_path(moves, from, walk.steps)

  claim has_walk(moves, from, metres(walk.steps))
}

spec fn is_within(step: Step, known: Map<Stance, Int>, length: Int) -> Bool {
  known.has(step.after()) and step.way.effort + known[step.after()] <= length
}

// Whether each length can be walked from its stance, and no step from there leads further.
spec fn are_longest(moves: Moves, known: Map<Stance, Int>) -> Bool {
  every from, length in known {
    length >= 0
      and has_walk(moves, from, length)
      and moves.has(from)
      and every step in moves[from] { is_within(step, known, length) }
  }
}

proof fn walks_on(moves: Moves, from: Stance, step: Step, onward: Int) {
  require moves.has(from) and moves[from].has(step) and has_walk(moves, step.after(), onward)

  claim has_walk(moves, from, step.way.effort + onward)

  prove every walk: Walk {
    if is_path(moves, step.after(), walk.steps) and metres(walk.steps) == onward {
      has_walk(moves, from, step.way.effort + onward)
    }
  } by {
    is_a_walk(moves, from, Walk { steps: [step] + walk.steps })
  }
}

// What's been walked, and the longest that's left, never come to more than they did at first.
proof fn stays_within(
  moves: Moves,
  known: Map<Stance, Int>,
  from: Stance,
  steps: [Step],
  count: Int,
) {
  spec here = if count == 0 { from } else { steps[count - 1].after() }

  require are_longest(moves, known) and known.has(from) and 0 <= count <= steps.size
  require every i, step in steps {
    stance = if i == 0 { from } else { steps[i - 1].after() }
    if moves.has(stance) { moves[stance].has(step) }
  }

  claim known.has(here) and metres(steps[..count]) + known[here] <= known[from]

  if count > 0 { stays_within(moves, known, from, steps, count - 1) }
}

proof fn measures_every_pick(
  plan: Plan,
  atlas: Atlas,
  panels: Panels,
  visit: Visit,
  moves: Moves,
  known: Map<Stance, Int>,
) {
  spec start = Stance { at: visit.entrance }

  require are_longest(moves, known) and known.has(start)
  require every stance, steps in moves { are_steps_from(plan, atlas, panels, visit, stance, steps) }

  claim can_go(plan, atlas, panels, visit, known[start])
  claim every trail: Trail {
    if trail.visit == visit and trail.is_true_to(plan, atlas, panels) {
      metres(trail.steps) <= known[start]
    }
  }

  prove every walk: Walk {
    if is_path(moves, start, walk.steps) { is_run(plan, atlas, panels, visit, walk.steps) }
  }

  prove every trail: Trail {
    if trail.visit == visit and trail.is_true_to(plan, atlas, panels) {
      metres(trail.steps) <= known[start]
    }
  } by {
    prove is_run(plan, atlas, panels, visit, trail.steps)
    stays_within(moves, known, start, trail.steps, trail.steps.size)
  }
}
