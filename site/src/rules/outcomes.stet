// How a visit turns out over all of its picks.
import ./moves { Moves, Walk, are_steps_from, follows_moves, follows_some_picks, moves_of }
import ./parts { Elevator, Spot }
import ./picks { follow_every_pick }
import ./signage { Signage }
import ./trails { Trail, Visit, is_due }
import ./visitor { Stance, Step, Trouble }

part proofs/outcomes

pub data Outcome {
  gaps: List<(Spot, Trouble)>,
  length: Int?,  // That of the longest pick, or none unless every pick arrives.
  switches: Set<(Elevator, Elevator)>,  // Each elevator that's given up, and the one it's left for.
  spots: Set<Spot>,  // Wherever the visitor may stand. No other sign makes a difference to them.
}

pub spec fn metres(steps: [Step]) -> Int { steps.sum(step => Int(step.way.effort)) }

// Whether some picks take a visitor this far from their entrance.
pub spec fn can_go(signage: Signage, visit: Visit, length: Int) -> Bool {
  opaque

  any walk: Walk {
    follows_some_picks(signage, visit, walk.steps) and metres(walk.steps) >= length
  }
}

// Whether the gaps are just where this visit's picks break, and the length is that of its longest.
pub spec fn Outcome.is_of(self, signage: Signage, visit: Visit) -> Bool {
  opaque

  has_real_gaps = every (end, trouble) in @gaps {
    any trail: Trail {
      trail.visit == visit
        and trail.is_true_to(signage)
        and trail.end == end
        and trail.trouble == trouble
    }
  }

  covers_every_pick = every trail: Trail {
    if trail.visit == visit and trail.is_true_to(signage) {
      (if trail.trouble is some(trouble) {
        any gap in @gaps {
          gap.1 == trouble and (trouble == :circle or gap.0 == trail.end)
        }
      }) and (if @length is some(longest) { metres(trail.steps) <= longest })
    }
  }

  has_real_gaps
    and covers_every_pick
    and (@length is none) != @gaps.is_empty()
    and if @length is some(longest) { can_go(signage, visit, longest) }
}

pub fn outcome_of(signage: Signage, visit: Visit) -> Outcome {
  proved require is_due(signage.plan, visit)
  claim result.is_of(signage, visit)

  gaps = follow_every_pick(signage, visit).filter_map(it => (it.end, try it.trouble))
  moves = moves_of(signage, visit)
  var lengths = Map<Stance, Int>(), length: Int? = none
  if gaps.is_empty() {
    length = longest_walk(moves, Stance { at: visit.entrance }, edit lengths)
    proof measures_every_pick(signage, visit, moves, lengths)
  }

  Outcome { gaps, length, switches: switches_in(moves), spots: Set.of(moves.map((it, _) => it.at)) }
}

// The moves mustn't go in a circle. `known` spares it from walking on twice from one stance.
fn longest_walk(moves: Moves, from: Stance, edit known: Map<Stance, Int>) -> Int {
  proved require are_longest(moves, known)
  claim are_longest(moves, known) and known.get(from) == result
  claim every stance, length in old known { known.get(stance) == length }

  if known.get(from) is some(length) { return length }
  var longest = 0
  proof is_a_walk(moves, from, Walk { steps: [] })
  for at, step in moves[from] {
    invariant are_longest(moves, known) and longest >= 0 and has_walk(moves, from, longest)
    invariant every stance, length in old known { known.get(stance) == length }
    invariant every done in moves[from][..at] { is_within(done, known, longest) }

    onward = longest_walk(moves, step.after(), edit known)
    proof walks_on(moves, from, step, onward)
    longest = max(longest, step.way.effort + onward)
  }

  known.get_or_insert(from, longest)
}

fn switches_in(moves: Moves) -> Set<(Elevator, Elevator)> {
  var switches = Set<(Elevator, Elevator)>()
  for stance, steps in moves {
    kept = stance.elevator else continue
    for step in steps {
      if step.elevator is some(taken) and taken != kept { switches.add((kept, taken)) }
    }
  }

  switches
}
