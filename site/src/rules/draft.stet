// A plan's long panels, partway through being shortened. Each change is judged against the plan as
// it was at first, so small detours can't add up to a long one.
import ./atlas { Atlas, is_at, serves }
import ./following { followed_lines, is_followed }
import ./harm { is_allowed }
import ./outcomes { Outcome, outcome_of }
import ./panels { Line, Panel, line_for, long_panels, panel_at, panel_of }
import ./parts { Block, Placement, Spot }
import ./plan { Plan }
import ./routes { Route }
import ./signage { Signage }
import ./trails { Visit, is_due, visitor_on, visits_to }

pub type Outcomes = Map<Visit, Outcome>

// `signs` has the blocks of each panel that began too long, and `signage` has the panels that those
// now make. Its plan never changes, and nor do `at_first` and `followed`.
pub type Draft {
  pub readonly signage: Signage,
  pub readonly signs: Map<Spot, List<Block>>,
  pub readonly outcomes: Outcomes,
  at_first: Outcomes,
  followed: Set<Placement>,
}
  claim every visit, _ in @outcomes { is_due(@signage.plan, visit) }
  claim every placement in @followed { is_followed(@signage.plan, placement) }
  claim every spot, blocks in @signs {
    was_too_long(@signage.plan, spot) and has_the_protected(@signage.plan, spot, blocks)
  }

pub spec fn was_too_long(plan: Plan, spot: Spot) -> Bool {
  opaque

  plan.signs.has(spot) and panel_at(plan, Atlas(plan), spot).line_count() > plan.most_lines
}

// Whether a block is marked Keep, has a chosen corridor, names an emergency destination, says
// "You are here", is left off or is in the plan and followed by no trail. It goes by the plan
// alone.
pub spec fn is_protected(plan: Plan, placement: Placement) -> Bool {
  opaque

  Placement { spot, block } = placement
  has_route = any route: Route { serves(plan, block, spot.junction, route) }
  plan.keep_marks.has(placement)
    or plan.chosen_corridors.has(placement)
    or (block.subject is :destination(id) and plan.destinations.get(id)?.is_emergency == true)
    or (block.subject is not :elevator(_) and is_at(plan, block.subject, spot.junction))
    or not has_route
    or (plan.blocks_at(spot).has(block) and not is_followed(plan, placement))
}

pub spec fn has_the_protected(plan: Plan, spot: Spot, blocks: [Block]) -> Bool {
  every block in plan.blocks_at(spot) {
    blocks.has(block) or not is_protected(plan, block.at(spot))
  }
}

pub proof fn keeps_the_pinned(plan: Plan, spot: Spot, blocks: [Block]) {
  require has_the_protected(plan, spot, blocks)
  claim every block: Block { blocks.has(block) or not plan.is_pinned(block.at(spot)) }
}

pub fn Draft.new(plan: Plan) -> Draft {
  claim identical(result.signage.plan, plan)

  signage = Signage(plan)
  signs =
    Map.of(long_panels(plan, signage.panels), panel => (panel.spot, plan.blocks_at(panel.spot)))
  outcomes = Map.of(visits_to(plan), visit => (visit, outcome_of(signage, visit)))
  followed = followed_lines(signage)
  Draft { signage, signs, outcomes, at_first: outcomes, followed }
}

pub fn Draft.is_too_long(self, spot: Spot) -> Bool {
  @signage.panels[spot].is_too_long(@signage.plan)
}

pub fn Draft.line(self, placement: Placement) -> Line? {
  line_for(@signage.plan, @signage.atlas, placement)
}

fn Draft.panel_with(self, spot: Spot, blocks: [Block]) -> Panel {
  panel_of(@signage.plan, @signage.atlas, spot, blocks)
}

// A line that shortening has added isn't the planner's, and may go again.
fn Draft.is_unfollowed(self, placement: Placement) -> Bool {
  @signage.plan.has_block(placement) and not @followed.has(placement)
}

// Whether nothing protects a block, unless it's that no trail followed it.
fn Draft.may_go_if_followed(self, placement: Placement) -> Bool {
  claim if result and not @is_unfollowed(placement) { not is_protected(@signage.plan, placement) }

  Placement { spot, block } = placement
  route = @signage.atlas.route(block, spot.junction) else return false
  prove if is_at(@signage.plan, block.subject, spot.junction) {
    serves(@signage.plan, block, spot.junction, Route { ways: [], goal: spot.junction, effort: 0 })
  }

  is_here = route.effort <= 0 and block.subject is not :elevator(_)
  is_emergency = block.subject is :destination(id) and @signage.plan.destinations[id].is_emergency
  not (is_here or is_emergency or @signage.plan.is_pinned(placement))
}

// The blocks of a sign that aren't protected, in the planner's order.
pub fn Draft.removable(self, spot: Spot) -> List<Block> {
  claim every block in result { not is_protected(@signage.plan, block.at(spot)) }

  @signs[spot].filter(
    block => @may_go_if_followed(block.at(spot)) and not @is_unfollowed(block.at(spot))
  )
}

// The blocks of a sign that are protected only because no trail follows them.
pub fn Draft.unfollowed(self, spot: Spot) -> List<Block> {
  @signage.plan.blocks_at(spot)
    .filter(block => @may_go_if_followed(block.at(spot)) and @is_unfollowed(block.at(spot)))
}

// The visits that may come to a sign and have a use for one of these lines. Adding or removing
// those makes no difference to any other.
pub fn Draft.readers(self, spot: Spot, lines: [Line]) -> List<Visit> {
  claim every visit in result { is_due(@signage.plan, visit) }

  here = @signage.plan.junctions[spot.junction]
  @outcomes.keys().filter(visit => {
    if not @outcomes[visit].spots.has(spot) { return false }
    visitor = visitor_on(@signage.plan, visit)
    lines.any(line => visitor.has_use_for(line, here))
  })
}

// How these visits would turn out if a sign had these blocks, or none if that isn't allowed. The
// draft is left as it was.
pub fn Draft.try_out(edit self, spot: Spot, blocks: [Block], visits: [Visit]) -> Outcomes? {
  proved require every visit in visits { is_due(@signage.plan, visit) }
  claim identical(@signage.plan, old @signage.plan)
  claim if result is some(tried) {
    every visit, _ in tried { is_due(@signage.plan, visit) }
  }

  var tried = Outcomes()
  if visits.is_empty() { return tried }
  hanging = @signage.hang(@panel_with(spot, blocks))
  for visit in visits {
    outcome = outcome_of(@signage, visit)
    if not is_allowed(@signage, visit, @at_first[visit], outcome) { break }
    tried[visit] = outcome
  }

  @signage.hang(hanging)
  if tried.size == visits.size { tried } else { none }
}

// A new line takes the place of the first that it replaces. One that was dropped earlier isn't new
// to the planner, so it goes back where they had it.
fn Draft.place_for(self, spot: Spot, removed: [Block], added: Block?) -> Int {
  original = @signage.plan.blocks_at(spot)
  later = if original.find_where(block => added == block) is some(at) {
    original[at..]
  } else {
    removed
  }

  @signs[spot].find_where(block => later.has(block)) else @signs[spot].size
}

// Takes blocks off a sign, and may add one. It returns false, and changes nothing, if that isn't
// allowed.
pub fn Draft.change(edit self, spot: Spot, removed: [Block], added: Block? = none) -> Bool {
  proved require every block in removed { not is_protected(@signage.plan, block.at(spot)) }
  claim identical(@signage.plan, old @signage.plan)

  new: List<Block> = if added is some(block) { [block] } else { [] }
  at = @place_for(spot, removed, added)
  blocks = (@signs[spot][..at] + new + @signs[spot][at..]).filter(block => not removed.has(block))
  prove every block in @signs[spot] { blocks.has(block) or removed.has(block) }
  prove has_the_protected(@signage.plan, spot, blocks)
  readers = @readers(spot, (removed + new).filter_map(block => @line(block.at(spot))))
  outcomes = @try_out(spot, blocks, readers) else return false
  for visit, outcome in outcomes { @outcomes[visit] = outcome }
  @signage.hang(@panel_with(spot, blocks))
  @signs[spot] = blocks
  true
}
