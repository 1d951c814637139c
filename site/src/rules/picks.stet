// Tries every elevator that a visitor might pick, to find each way that their visit can end.
import ./parts { Elevator }
import ./signage { Signage }
import ./trails {
  Picks, Trail, Visit, advance, decision_at, goes_round, is_due, follows_picks, last_stance,
  pick_at, stance_after, stances_in, visitor_on, visits_to,
}
import ./visitor { Decision, Stance, Step }

part proofs/picks

// Where a circle closes depends on how the visitor got onto it, so its steps are retraced for each
// run of picks that does. In a tangle of circles those runs are past counting, and the page would
// hang. Beyond this many steps, a circle is reported only where it's first seen to close.
const most_steps_retraced = 1000

// The picks that are worth trying at a stance. Any other goes as if the visitor didn't mind.
pub fn picks_at(signage: Signage, visit: Visit, stance: Stance) -> List<Elevator?> {
  proved require signage.plan.destinations.has(visit.destination)
    and signage.plan.junctions.has(stance.at.junction)
  claim result.has(none)
  claim every pick: Elevator? {
    result.has(pick)
      or decision_at(signage, visit, stance, pick) == decision_at(signage, visit, stance, none)
  }

  lines = signage.panels.get(stance.at)?.lines() else []
  visitor_on(signage.plan, visit)
    .picks_among(lines, signage.plan.junctions[stance.at.junction], stance.elevator)
}

// Whether two trails end in the same way, and unless that's a circle, at the same place.
pub spec fn end_alike(one: Trail, other: Trail) -> Bool {
  one.visit == other.visit
    and one.trouble == other.trouble
    and (one.trouble == :circle or one.end == other.end)
}

// Whether any run of picks on this visit ends as one of these trails does.
pub spec fn has_every_ending(signage: Signage, visit: Visit, trails: [Trail]) -> Bool {
  opaque

  every other: Trail {
    if other.visit == visit and other.is_true_to(signage) {
      trails.any(trail => end_alike(trail, other))
    }
  }
}

// A trail for each way that this visit can end. The search goes depth first, and drops a pick that
// leads where an earlier one has been.
pub fn follow_every_pick(signage: Signage, visit: Visit) -> List<Trail> {
  proved require is_due(signage.plan, visit)
  claim terminates
  claim every trail in result { trail.visit == visit and trail.is_true_to(signage) }

  claim not result.is_empty() and result.all_distinct(trail => (trail.end, trail.trouble))
  claim has_every_ending(signage, visit, result)

  var trails = List<Trail>(), steps = List<Step>(), picks = Picks()

  // The stances from which there's nothing more to find.
  var finished = Set<Stance>(), retraced = 0

  // The picks that are left at the entrance, and after each step.
  var untried: List<List<Elevator?>> = [picks_at(signage, visit, Stance { at: visit.entrance })]
  spec maze = Maze { signage, visit }
  spec var path: List<Stance> = [Stance { at: visit.entrance }]
  spec var searched: List<Stance> = []
  loop {
    invariant untried.size == steps.size + 1 and retraced <= most_steps_retraced
    invariant follows_picks(signage, visit, picks, steps)
    invariant steps.all_distinct(step => step.after())
    invariant every step in steps {
      signage.atlas.ways.has(step.way) and not finished.has(step.after())
    }

    invariant every stance in finished { searched.has(stance) }
    invariant every trail in trails { trail.visit == visit and trail.is_true_to(signage) }

    invariant trails.all_distinct(trail => (trail.end, trail.trouble))
    invariant path.size == steps.size + 1
      and every i, it in path { it == stance_after(visit, steps, i) }
    invariant maze.is_on_course(Search { trails, path, untried, searched })
    decreases (
      most_steps_retraced - retraced,
      stances_in(signage.atlas).count(it => not finished.has(it)),
      stances_in(signage.atlas).count(it => not steps.any(step => step.after() == it)),
      untried[steps.size].size,
    )

    here = last_stance(visit, steps)
    spec before = Search { trails, path, untried, searched }
    spec unfinished = stances_in(signage.atlas).count(it => not finished.has(it))
    spec unwalked = stances_in(signage.atlas).count(it => not steps.any(step => step.after() == it))
    if untried[steps.size].pop() is some(pick) {
      if pick != pick_at(picks, here) { picks[here] = pick }
      match advance(signage, visit, picks, steps) {
        :end(trail) => {
          is_known = trails.any(it => it.end == trail.end and it.trouble == trail.trouble)
          if not is_known { trails.push(trail) }
        }
        :step(next) => if not finished.has(next.after()) {
          prove stances_in(signage.atlas).has(next.after())
          spec path = path + [next.after()]
          untried.push(picks_at(signage, visit, next.after()))
          steps.push(next)
          prove stances_in(signage.atlas).count(it => not steps.any(step => step.after() == it))
            < unwalked
          prove maze.is_open(Search { trails, path, untried, searched }, steps.size)
        }
      }

      proof after_pick(maze, before, Search { trails, path, untried, searched }, pick)
    } else if steps.is_empty() {
      proof overlooks_nothing(maze, before)
      return trails
    } else {
      if retraced < most_steps_retraced and meets_a_circle(steps, trails) {
        retraced += 1
      } else {
        prove stances_in(signage.atlas).has(here) and not finished.has(here)
        finished.add(here)
        prove stances_in(signage.atlas).count(it => not finished.has(it)) < unfinished
      }

      spec searched = searched + [here]
      spec path = path[..steps.size]
      untried.truncate(steps.size)
      steps.truncate(steps.size - 1)
      proof after_going_back(maze, before, Search { trails, path, untried, searched })
    }
  }
}

// Whether these steps pass a junction where one of the trails closes a circle.
fn meets_a_circle(steps: [Step], trails: [Trail]) -> Bool {
  trails.any(it => it.trouble == :circle and steps.any(step => step.at.junction == it.end.junction))
}

// Every visit gets its trails, so none can fail without being reported.
pub fn trails_of(signage: Signage) -> List<Trail> {
  claim every visit: Visit {
    result.any(trail => trail.visit == visit) == is_due(signage.plan, visit)
  }

  claim every trail in result { trail.is_true_to(signage) }
  claim result.all_distinct(trail => (trail.visit, trail.end, trail.trouble))
  claim every other: Trail {
    if is_due(signage.plan, other.visit) and other.is_true_to(signage) {
      result.any(trail => end_alike(trail, other))
    }
  }

  visits = visits_to(signage.plan)
  var trails = List<Trail>()
  for at, visit in visits {
    invariant every trail in trails { visits[..at].has(trail.visit) and trail.is_true_to(signage) }

    invariant every done in visits[..at] { trails.any(trail => trail.visit == done) }
    invariant every other: Trail {
      if visits[..at].has(other.visit) and other.is_true_to(signage) {
        trails.any(trail => end_alike(trail, other))
      }
    }

    trails.append(follow_every_pick(signage, visit))
  }

  trails
}
