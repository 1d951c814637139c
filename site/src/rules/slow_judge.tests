// Judges the shortening of generated hospitals by the owner's rules, with the slow visitor. It
// shares no code with moves.stet, outcomes.stet, harm.stet, draft.stet or swaps.stet.
import ./atlas { subjects_of }
import ./builders { mended }
import ./generated { busy_hospital, with_choices }
import ./panels { Line, line_for }
import ./parts { Block, Elevator, Placement, Spot }
import ./plan { Plan }
import ./shortening { Shortening }
import ./slow_visitor { Ending, runs_of }
import ./survey { Survey }
import ./trails { Visit }
import ./visitor { Trouble }

data Journey {
  breaks: List<Ending>,
  reasons: List<(Spot, Trouble)>,
  longest: Int,
  switches: List<(Elevator, Elevator)>,
  followed: Set<Placement>,
}

type Journeys = Map<Visit, Journey>

fn journeys_in(plan: Plan) -> Journeys {
  survey = Survey(plan)
  Map.of(survey.trails.map(trail => trail.visit), visit => {
    runs = runs_of(plan, survey, visit)
    var switches = List<(Elevator, Elevator)>()
    for run in runs {
      expect not (visit.is_step_free and run.moves.any(move => move.way.means == :stairs))
      followed = run.moves.filter_map(move => move.elevator)
      for i in 1..followed.size {
        if followed[i - 1] != followed[i] { switches.push((followed[i - 1], followed[i])) }
      }
    }

    (
      visit,
      Journey {
        breaks: runs.map(run => run.ending).filter(it => it != :arrives),
        reasons: survey.gaps
          .filter((_, it) => it.has(visit))
          .map((gap, _) => (gap.at, gap.trouble)),
        longest: runs.map(run => run.moves.sum(move => Int(move.way.effort))).max() else 0,
        switches,
        followed: Set.of(runs.flat_map(run => run.followed.filter_map(it => it))),
      },
    )
  })
}

fn does_harm(plan: Plan, survey: Survey, before: Journeys, after: Journeys) -> Bool {
  before.any((visit, was) => {
    now = after[visit]
    block = Block { subject: :destination(visit.destination), is_step_free: visit.is_step_free }
    is_too_far = was.breaks.is_empty() and now.longest > was.longest and {
      easiest = survey.signage.atlas.route(block, visit.entrance.junction) else panic("it arrived")
      plan.destinations[visit.destination].is_emergency or now.longest > easiest.effort + 50
    }

    is_too_far
      or now.breaks.any(it => not was.breaks.has(it))
      or now.reasons.any(it => not was.reasons.has(it))
      or now.switches.any(it => not was.switches.has(it))
  })
}

fn lines_at(plan: Plan, survey: Survey, spot: Spot) -> List<Line> {
  plan.blocks_at(spot).filter_map(block => line_for(plan, survey.signage.atlas, block.at(spot)))
}

fn unprotected(plan: Plan, survey: Survey, spot: Spot) -> List<Block> {
  lines_at(plan, survey, spot)
    .filter(line => line.pointer != :here)
    .map(line => line.block)
    .filter(block => not plan.keep_marks.any(it => it.spot == spot and it.block == block))
    .filter(
      block => not plan.chosen_corridors.any((it, _) => it.spot == spot and it.block == block)
    )
    .filter(it => not (it.subject is :destination(id) and plan.destinations[id].is_emergency))
}

// The blocks of a sign that nobody followed on any of these journeys.
fn unfollowed(plan: Plan, journeys: Journeys, spot: Spot) -> List<Block> {
  plan.blocks_at(spot).filter(block => {
    not journeys.any((_, journey) => journey.followed.has(Placement { spot, block }))
  })
}

// The zone and elevator blocks that shortening may add to a sign.
fn addable(plan: Plan, survey: Survey, spot: Spot) -> List<Block> {
  subjects_of(plan).filter(it => it is not :destination(_)).flat_map(subject => {
    (plain, step_free) = (Block { subject }, Block { subject, is_step_free: true })
    has_stairs = line_for(plan, survey.signage.atlas, plain.at(spot))?.has_stairs == true
    [plain, step_free].filter(block => {
      (has_stairs or block == plain)
        and survey.signage.atlas.route(block, spot.junction) is not none
    })
  })
}

fn expect_rules_kept(plan: Plan) {
  (survey, look) = (Survey(plan), Shortening(plan))
  (before, after) = (journeys_in(plan), journeys_in(look.plan))
  expect not does_harm(plan, survey, before, after)
  longer =
    before.filter((visit, was) => was.breaks.is_empty() and after[visit].longest > was.longest)
  expect look.detours.map(it => (it.visit, it.before, it.after))
    == longer.map((visit, was) => (visit, was.longest, after[visit].longest))

  var restored = copy look.plan
  for change in look.changes {
    spot = change.spot
    (was, now) = (plan.blocks_at(spot), look.plan.blocks_at(spot))
    expect lines_at(plan, survey, spot).size > plan.most_lines and now.size < was.size
    expect was.filter(it => not change.lost.has(it)) == now.filter(it => not change.gained.has(it))
    expect change.lost.all(it => unprotected(plan, survey, spot).has(it) and not now.has(it))
    expect unfollowed(plan, before, spot).all(it => now.has(it))
    expect change.gained.all(it => addable(plan, survey, spot).has(it) and now.has(it))
    restored.put_sign(spot, was)
  }

  expect restored == plan
  expect Set.of(look.still_long.map(panel => panel.spot)) == Set.of(
    plan.signs.keys().filter(it => lines_at(look.plan, survey, it).size > plan.most_lines)
  )
  expect look.unfollowed == look.still_long.filter_map(panel => {
    held = unfollowed(plan, before, panel.spot)
      .filter(it => unprotected(plan, survey, panel.spot).has(it))
    if held.is_empty() { none } else { (panel.spot, held) }
  })

  // A second press has nothing to do, but for lines that trails have only now come to follow.
  var again = copy look.plan
  for (spot, blocks) in look.unfollowed {
    for block in blocks { again.set_kept(block.at(spot), true) }
  }

  expect Shortening(plan) == look and Shortening(again).changes.is_empty()
}

test "shortening harms no trail, touches only what it may, and says just what it does" (seed: u64) {
  expect_rules_kept(busy_hospital(seed))
}

test "with chosen corridors, shortening harms no trail and keeps every choice" (seed: u64) {
  expect_rules_kept(mended(with_choices(busy_hospital(seed), seed)))
}

test "shortening keeps its rules in the hospitals that once broke them" {
  expect_rules_kept(busy_hospital(each(168, 4902, 11529)))
}

test "no panel that stays too long could lose a line, or swap two names for one" (seed: u64) {
  set_time_limit(120s)
  expect_nothing_left(busy_hospital(seed))
}

test "with chosen corridors, no panel that stays too long could lose a line or make a swap" (
  seed: u64,
) {
  set_time_limit(120s)
  expect_nothing_left(mended(with_choices(busy_hospital(seed), seed)))
}

fn expect_nothing_left(plan: Plan) {
  (survey, look, before) = (Survey(plan), Shortening(plan), journeys_in(plan))
  for panel in look.still_long {
    spot = panel.spot
    blocks = look.plan.blocks_at(spot)
    spare =
      unprotected(look.plan, survey, spot).filter(it => not unfollowed(plan, before, spot).has(it))
    var shorter = spare.map(block => blocks.filter(it => it != block))
    names = spare.filter(block => block.subject is :destination(_))
    for added in addable(plan, survey, spot).filter(it => not blocks.has(it)) {
      for i, first in names {
        for second in names[i + 1..] {
          shorter.push(blocks
            .filter(it => it != second)
            .map(it => if it == first { added } else { it }))
        }
      }
    }

    for fewer in shorter {
      var other = copy look.plan
      other.put_sign(spot, fewer)
      expect does_harm(plan, survey, before, journeys_in(other))
    }
  }
}
