// Checks whole surveys of generated hospitals against the plan itself, without the atlas.
import ./builders { mended }
import ./gaps { mend_all }
import ./generated { elevator_maze, hospital, with_choices }
import ./parts { JunctionId, Placement }

fn can_pass(plan: Plan, a: JunctionId, b: JunctionId, is_step_free: Bool) -> Bool {
  (from, to) = (plan.junctions[a], plan.junctions[b])
  can_ride =
    from.stop is not none and from.stop?.elevator == to.stop?.elevator and from.level != to.level
  can_ride or plan.corridors.any(it => it.joins(a, b) and not (is_step_free and it.has_stairs))
}

fn is_reachable(plan: Plan, visit: Visit) -> Bool {
  var reached: List<JunctionId> = [visit.entrance.junction], done = 0
  while done < reached.size {
    for id, _ in plan.junctions {
      if not reached.has(id) and can_pass(plan, reached[done], id, visit.is_step_free) {
        reached.push(id)
      }
    }

    done += 1
  }

  reached.has(plan.destinations[visit.destination].junction)
}

test "every trail can be walked, and either arrives or is reported where it stops" (seed: u64) {
  plan = hospital(seed)
  survey = Survey(plan)
  expect survey.trails.size == plan.junctions.count((_, it) => it.entrance is not none) * 6
  var stops = List<(Visit, JunctionId)>()
  for trail in survey.branches {
    var at = trail.visit.entrance.junction
    for step in trail.steps {
      expect can_pass(plan, at, step.way.to.junction, trail.visit.is_step_free)
      at = step.way.to.junction
    }

    if at != plan.destinations[trail.visit.destination].junction { stops.push((trail.visit, at)) }
  }

  for trail in survey.trails {
    reports =
      survey.gaps.filter((_, visits) => visits.has(trail.visit)).map((gap, _) => gap.at.junction)
    expected = stops.filter(it => it.0 == trail.visit).map(it => it.1)
    expect reports.sorted_by(id => Int(id)) == expected.sorted_by(id => Int(id))
  }
}

test "after mending, a trail fails only if there's no route or an arrow is unclear" (seed: u64) {
  before = hospital(seed)
  var plan = copy before
  mend_all(edit plan)
  for spot, blocks in before.signs { expect plan.blocks_at(spot)[..blocks.size] == blocks }

  for gap, visits in Survey(plan).gaps {
    for visit in visits {
      match gap.remedy {
        :add(_) => panic("a missing block was left out")
        :change_choice(_) => panic("there's no choice to change")
        :separate_corridors | :separate_stops => expect is_reachable(plan, visit)
        :build_route => expect not is_reachable(plan, Visit { ..visit, is_step_free: false })
        :build_step_free_route => expect visit.is_step_free and not is_reachable(plan, visit)
      }
    }
  }
}

test "whatever is chosen, mending ends, changes no choice and leaves no line missing" (seed: u64) {
  for generated in [hospital(seed), elevator_maze(seed), mended(hospital(seed))] {
    before = with_choices(generated, seed)
    plan = mended(before)
    expect plan.chosen_corridors == before.chosen_corridors
    for spot, blocks in before.signs { expect plan.blocks_at(spot)[..blocks.size] == blocks }

    // A choice is blamed only if it leaves its block off, or the visitor followed it into a circle.
    survey = Survey(plan)
    for gap, _ in survey.gaps {
      expect gap.remedy is not :add(_)
      :change_choice(placement) = gap.remedy else continue
      Placement { spot, block } = placement
      steps = survey.trail_to(gap)?.steps else []
      expect survey.signage.panels[spot].left_off.has(block)
        or (gap.trouble == :circle
          and steps.any(step => step.at == spot and step.line?.block == block))
    }
  }
}
