// Finds the names on a sign that one zone or elevator line could stand for.
import ./draft { Draft, Outcomes, is_protected }
import ./panels { Line }
import ./parts { Block, DestinationId, Elevator, Spot, Subject, Zone }
import ./plan { Plan }
import ./trails { Visit, is_due }
import ./visitor { Visitor }

// `added` is none if the line is there already. `walking` is the metres that it adds, over all the
// trails that arrive, and `distance` is how far off the zone or the elevator is.
pub data Swap { names: List<Block>, added: Block?, walking: Int, distance: Int, has_stairs: Bool }

// The names of one destination that have to stay, and how its visits then turn out.
data Verdict { staying: List<Block>, outcomes: Outcomes }

// The verdicts so far, by the names to remove and any block to add. The lines that a sign has
// already add nothing, so they share theirs.
type Verdicts = Map<(DestinationId, List<Block>, Block?), Verdict>

fn Swap.lines_saved(self) -> Int {
  @names.size - if @added is none { 0 } else { 1 }
}

pub spec fn Swap.spares_the_protected(self, plan: Plan, spot: Spot) -> Bool {
  every name in @names { not is_protected(plan, name.at(spot)) }
}

// The swaps that would shorten a sign most, with the one to prefer first.
pub fn best_swaps(edit draft: Draft, spot: Spot) -> List<Swap> {
  claim identical(draft.signage.plan, old draft.signage.plan)
  claim every swap in result { swap.spares_the_protected(draft.signage.plan, spot) }

  var swaps = List<Swap>(), most_saved = 1, verdicts = Verdicts()
  for line in stand_ins(draft, spot) {
    swap = swap_for(edit draft, spot, line, most_saved, edit verdicts) else continue
    most_saved = swap.lines_saved()
    swaps.push(swap)
  }

  swaps.sorted_by(it => (-it.lines_saved(), it.walking, it.distance, it.has_stairs))
}

// The zone and elevator lines that a sign has, or could be given.
fn stand_ins(draft: Draft, spot: Spot) -> List<Line> {
  var blocks = draft.signs[spot].filter(block => block.subject is not :destination(_))
  subjects = Zone.all.map(it => Subject.zone(it)) + Elevator.all.map(it => Subject.elevator(it))
  for subject in subjects {
    (plain, step_free) = (Block { subject }, Block { subject, is_step_free: true })
    line = draft.line(plain.at(spot)) else continue
    if not blocks.has(plain) { blocks.push(plain) }
    if line.has_stairs and not blocks.has(step_free) { blocks.push(step_free) }
  }

  blocks.filter_map(block => draft.line(block.at(spot)))
}

// Whether a name's visitors could follow another line. `readers` have a use for that one.
fn could_follow(draft: Draft, spot: Spot, name: Block, line: Line, readers: [Visit]) -> Bool {
  :destination(destination) = name.subject else return false
  goal = draft.signage.plan.junctions[draft.signage.plan.destinations[destination].junction]
  visitor = Visitor { destination, goal, is_step_free: false }
  needs_no_stairs = draft.line(name.at(spot))?.has_stairs == false
    and readers.any(it => it.destination == destination and it.is_step_free)
  visitor.has_use_for(line, draft.signage.plan.junctions[spot.junction])
    and not (line.has_stairs and needs_no_stairs)
}

// The swap of every name that a line can replace, if that saves `enough` lines. A name matters only
// to its own visitors, so each destination is settled by itself.
fn swap_for(
  edit draft: Draft,
  spot: Spot,
  line: Line,
  enough: Int,
  edit verdicts: Verdicts,
) -> Swap? {
  claim identical(draft.signage.plan, old draft.signage.plan)
  claim if result is some(swap) { swap.spares_the_protected(draft.signage.plan, spot) }

  readers = draft.readers(spot, [line])
  names = draft.removable(spot).filter(name => could_follow(draft, spot, name, line, readers))
  is_new = not draft.signs[spot].has(line.block)
  var swap = Swap {
    names,
    added: if is_new { line.block } else { none },
    walking: 0,
    distance: distance_to(draft, spot, line.block.subject),
    has_stairs: line.has_stairs,
  }

  blocks = if is_new { draft.signs[spot] + [line.block] } else { copy draft.signs[spot] }
  for destination in Set.of(readers.map(visit => visit.destination)) {
    if swap.lines_saved() < enough { return none }
    subject = Subject.destination(destination)
    own_names = swap.names.filter(name => name.subject == subject)
    if own_names.is_empty() and not is_new { continue }
    question = (destination, copy own_names, swap.added)
    if not verdicts.has(question) {
      verdicts[question] = try fewest_to_stay(
        edit draft,
        spot,
        blocks.filter(block => block.subject == subject or block.subject is not :destination(_)),
        own_names,
        readers.filter(visit => visit.destination == destination),
      )
    }

    verdict = verdicts[question]
    swap.names.retain(name => not verdict.staying.has(name))
    for visit, outcome in verdict.outcomes {
      if outcome.length is some(now) and draft.outcomes[visit].length is some(was) {
        swap.walking += now - was
      }
    }
  }

  if swap.lines_saved() < enough { none } else { swap }
}

// Which of one destination's names have to stay among these blocks. There are two at most, a plain
// one and a step-free one. It's none if even keeping them won't do, since a new elevator may be
// picked by visitors whose name was never on the sign.
fn fewest_to_stay(
  edit draft: Draft,
  spot: Spot,
  blocks: [Block],
  names: List<Block>,
  visits: [Visit],
) -> Verdict? {
  proved require every visit in visits { is_due(draft.signage.plan, visit) }
  claim identical(draft.signage.plan, old draft.signage.plan)

  var choices: List<List<Block>> = [[]]
  for name in names { choices.push([name]) }
  if names.size > 1 { choices.push(names) }
  for staying in choices {
    left = blocks.filter(block => staying.has(block) or not names.has(block))
    if draft.try_out(spot, left, visits) is some(outcomes) { return Verdict { staying, outcomes } }
  }

  none
}

// An elevator is always signed step-free, so a zone is measured that way too if it can be.
fn distance_to(draft: Draft, spot: Spot, subject: Subject) -> Int {
  draft.signage.atlas.route(Block { subject, is_step_free: true }, spot.junction)?.effort
    else draft.signage.atlas.route(Block { subject }, spot.junction)?.effort
    else panic("a line has a route")
}
