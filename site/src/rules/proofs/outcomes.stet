// Why an outcome's length is that of its longest pick.
part of outcomes

spec fn has_walk(moves: Moves, from: Stance, length: Int) -> Bool {
  opaque

  any walk: Walk {
    follows_moves(moves, from, walk.steps) and metres(walk.steps) == length
  }
}

proof fn is_a_walk(moves: Moves, from: Stance, walk: Walk) {
  require follows_moves(moves, from, walk.steps)

  claim has_walk(moves, from, metres(walk.steps))
}

spec fn is_within(step: Step, known: Map<Stance, Int>, length: Int) -> Bool {
  known.has(step.after()) and step.way.effort + known[step.after()] <= length
}

// Whether each length can be walked from its stance, and no step from there leads further.
spec fn are_longest(moves: Moves, known: Map<Stance, Int>) -> Bool {
  every from, length in known {
    length >= 0
      and has_walk(moves, from, length)
      and moves.has(from)
      and every step in moves[from] { is_within(step, known, length) }
  }
}

proof fn walks_on(moves: Moves, from: Stance, step: Step, onward: Int) {
  require moves.has(from) and moves[from].has(step) and has_walk(moves, step.after(), onward)

  claim has_walk(moves, from, step.way.effort + onward)

  prove every walk: Walk {
    if follows_moves(moves, step.after(), walk.steps) and metres(walk.steps) == onward {
      has_walk(moves, from, step.way.effort + onward)
    }
  } by {
    is_a_walk(moves, from, Walk { steps: [step] + walk.steps })
  }
}

// What's been walked, and the longest that's left, never come to more than they did at first.
proof fn stays_within(
  moves: Moves,
  known: Map<Stance, Int>,
  from: Stance,
  steps: [Step],
  count: Int,
) {
  spec here = if count == 0 { from } else { steps[count - 1].after() }

  require are_longest(moves, known) and known.has(from) and 0 <= count <= steps.size
  require every i, step in steps {
    stance = if i == 0 { from } else { steps[i - 1].after() }
    if moves.has(stance) { moves[stance].has(step) }
  }

  claim known.has(here) and metres(steps[..count]) + known[here] <= known[from]

  if count > 0 { stays_within(moves, known, from, steps, count - 1) }
}

proof fn measures_every_pick(
  signage: Signage,
  visit: Visit,
  moves: Moves,
  known: Map<Stance, Int>,
) {
  spec start = Stance { at: visit.entrance }

  require are_longest(moves, known) and known.has(start)
  require every stance, steps in moves { are_steps_from(signage, visit, stance, steps) }

  claim can_go(signage, visit, known[start])
  claim every trail: Trail {
    if trail.visit == visit and trail.is_true_to(signage) { metres(trail.steps) <= known[start] }
  }

  prove every walk: Walk {
    if follows_moves(moves, start, walk.steps) { follows_some_picks(signage, visit, walk.steps) }
  }

  prove every trail: Trail {
    if trail.visit == visit and trail.is_true_to(signage) { metres(trail.steps) <= known[start] }
  } by {
    prove follows_some_picks(signage, visit, trail.steps)
    stays_within(moves, known, start, trail.steps, trail.steps.size)
  }
}
