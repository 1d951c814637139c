// Shortens the panels that are too long, and says what that would change.
import ./draft { Draft, has_the_protected, keeps_the_pinned, was_too_long }
import ./following { is_followed }
import ./harm { allows_nothing_worse, is_allowed, is_no_worse }
import ./outcomes { outcome_of }
import ./panels { Panel, long_panels }
import ./parts { Block, Spot }
import ./plan { Plan }
import ./signage { Signage }
import ./survey { has_arrived }
import ./swaps { best_swaps }
import ./trails { Trail, Visit, visits_to }

pub data SignChange { spot: Spot, lost: List<Block>, gained: List<Block> }

// A trail that gets longer, with the metres of its longest pick.
pub data Detour { visit: Visit, before: Int, after: Int }

// `plan` is the shortened one. `unfollowed` has the lines that a panel which is still long had to
// keep, since no trail follows them.
pub data Shortening {
  plan: Plan,
  changes: List<SignChange>,
  detours: List<Detour>,
  still_long: List<Panel>,
  unfollowed: List<(Spot, List<Block>)>,
}

// Whether two plans differ only in the blocks of long panels, which have lost no protected one.
spec fn changes_only_long_panels(plan: Plan, short: Plan) -> Bool {
  short.is_the_same_but_for_signs(plan) and every spot: Spot {
    short.signs.has(spot) == plan.signs.has(spot)
      and (short.blocks_at(spot) == plan.blocks_at(spot)
        or (was_too_long(plan, spot) and has_the_protected(plan, spot, short.blocks_at(spot))))
  }
}

pub fn Shortening.new(plan: Plan) -> Shortening {
  claim changes_only_long_panels(plan, result.plan)

  // Only a line that some trail followed is removed, since nothing checks who reads any other.
  claim every spot: Spot {
    every block in plan.blocks_at(spot) {
      result.plan.blocks_at(spot).has(block) or is_followed(plan, block.at(spot))
    }
  }

  // Whatever is picked, no trail gains a gap or is lengthened by more than it may be.
  spec before = Signage(plan)
  spec after = Signage(result.plan)
  claim every trail: Trail {
    if trail.is_possible_on(after) { is_no_worse(before, trail) }
  }

  // Nobody is stranded: a visitor who always arrived still does.
  claim every trail: Trail {
    if trail.is_possible_on(after) and not has_arrived(plan, trail) {
      any other: Trail {
        other.is_possible_on(before) and other.visit == trail.visit and not has_arrived(plan, other)
      }
    }
  }

  draft = Draft(plan)
  short = Signage(shortened(draft))
  still_long = long_panels(short.plan, short.panels)
  Shortening {
    plan: short.plan,
    changes: changes_between(plan, short.plan),
    detours: checked_detours(Signage(plan), short),
    still_long,
    unfollowed: still_long
      .map(it => (it.spot, draft.unfollowed(it.spot)))
      .filter(it => not it.1.is_empty()),
  }
}

fn changes_between(plan: Plan, short: Plan) -> List<SignChange> {
  plan.signs.keys().sorted_by(spot => spot.order()).filter_map(spot => {
    (before, after) = (plan.blocks_at(spot), short.blocks_at(spot))
    if before == after { return none }
    SignChange {
      spot,
      lost: before.filter(block => not after.has(block)),
      gained: after.filter(block => not before.has(block)),
    }
  })
}

// The search follows only the trails that it expects a change to touch. This takes nothing from it,
// and follows every trail again in both plans.
fn checked_detours(before: Signage, after: Signage) -> List<Detour> {
  proved require after.plan.is_the_same_but_for_signs(before.plan)
  claim every trail: Trail {
    if trail.is_possible_on(after) { is_no_worse(before, trail) }
  }

  var detours = List<Detour>()
  visits = visits_to(before.plan)
  for at, visit in visits {
    invariant every trail: Trail {
      if visits[..at].has(trail.visit) and trail.is_possible_on(after) {
        is_no_worse(before, trail)
      }
    }

    was = outcome_of(before, visit)
    now = outcome_of(after, visit)
    if not is_allowed(before, visit, was, now) { panic("shortening would harm a trail") }

    proof allows_nothing_worse(before, after, visit, was, now)
    if was.length is some(from) and now.length is some(to) and to > from {
      detours.push(Detour { visit, before: from, after: to })
    }
  }

  detours
}

fn make_a_swap(edit draft: Draft, spot: Spot) -> Bool {
  for swap in best_swaps(edit draft, spot) {
    if draft.change(spot, swap.names, added: swap.added) { return true }
  }

  false
}

// Drops the last line that a panel can do without, if there is one.
fn drop_a_line(edit draft: Draft, spot: Spot) -> Bool {
  for block in reverse draft.removable(spot) {
    if draft.change(spot, [block]) { return true }
  }

  false
}

// Takes each long panel in turn as far as it will go, and returns whether any changed.
fn make_a_pass(edit draft: Draft, may_drop: Bool = false) -> Bool {
  var has_changed = false
  for spot in draft.signs.keys() {
    while draft.is_too_long(spot)
        and (make_a_swap(edit draft, spot) or (may_drop and drop_a_line(edit draft, spot))) {
      has_changed = true
    }
  }

  has_changed
}

fn shortened(start: Draft) -> Plan {
  claim changes_only_long_panels(start.signage.plan, result)

  // A change to one sign can free a line on another, so it goes round until nothing changes. No
  // line is dropped until every panel has run out of swaps.
  var draft = copy start
  while make_a_pass(edit draft) or make_a_pass(edit draft, may_drop: true) {}

  plan = start.signage.plan
  var short = copy plan
  for spot, blocks in draft.signs {
    invariant changes_only_long_panels(plan, short)

    prove has_the_protected(plan, spot, blocks)
    proof keeps_the_pinned(plan, spot, blocks)
    prove every block: Block { blocks.has(block) or not short.is_pinned(block.at(spot)) }
    short.put_sign(spot, blocks) catch refusal {
      panic("a short sign is refused: {refusal.message}")
    }
  }

  short
}
