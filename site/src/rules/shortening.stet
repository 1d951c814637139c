// Shortens the panels that are too long, and says what that would change.
import ./atlas { Atlas }
import ./draft { Draft }
import ./outcomes { is_allowed, outcome_of }
import ./panels { Panel, long_panels, panels_of }
import ./parts { Block, Spot }
import ./plan { Plan }
import ./swaps { best_swaps }
import ./trails { Visit, visits_to }

pub data SignChange { spot: Spot, lost: List<Block>, gained: List<Block> }

// A trail that gets longer, with the metres of its longest pick.
pub data Detour { visit: Visit, before: Int, after: Int }

// `plan` is the shortened one.
pub data Shortening {
  plan: Plan,
  changes: List<SignChange>,
  detours: List<Detour>,
  still_long: List<Panel>,
}

pub fn Shortening.new(plan: Plan) -> Shortening {
  short = shortened(plan)
  Shortening {
    changes: changes_between(plan, short),
    detours: checked_detours(plan, short),
    still_long: long_panels(short, panels_of(short, Atlas(short))),
    plan: short,
  }
}

fn changes_between(plan: Plan, short: Plan) -> List<SignChange> {
  plan.signs.keys().sorted_by(spot => spot.order()).filter_map(spot => {
    (before, after) = (plan.blocks_at(spot), short.blocks_at(spot))
    if before == after { return none }
    SignChange {
      spot,
      lost: before.filter(block => not after.has(block)),
      gained: after.filter(block => not before.has(block)),
    }
  })
}

// The search follows only the trails that it expects a change to touch. This takes nothing from it,
// and follows every trail again in both plans.
fn checked_detours(plan: Plan, short: Plan) -> List<Detour> {
  (atlas, short_atlas) = (Atlas(plan), Atlas(short))
  (panels, short_panels) = (panels_of(plan, atlas), panels_of(short, short_atlas))
  var detours = List<Detour>()
  for visit in visits_to(plan) {
    was = outcome_of(plan, atlas, panels, visit)
    now = outcome_of(short, short_atlas, short_panels, visit)
    if not is_allowed(plan, atlas, visit, was, now) { panic("shortening would harm a trail") }
    if was.length is some(before) and now.length is some(after) and after > before {
      detours.push(Detour { visit, before, after })
    }
  }

  detours
}

fn make_a_swap(edit draft: Draft, spot: Spot) -> Bool {
  for swap in best_swaps(edit draft, spot) {
    if draft.change(spot, swap.names, added: swap.added) { return true }
  }

  false
}

// Drops the last line that a panel can do without, if there is one.
fn drop_a_line(edit draft: Draft, spot: Spot) -> Bool {
  for line in reverse draft.removable(spot) {
    if draft.change(spot, [line.block]) { return true }
  }

  false
}

// Takes each long panel in turn as far as it will go, and returns whether any changed.
fn make_a_pass(edit draft: Draft, may_drop: Bool = false) -> Bool {
  var has_changed = false
  for spot in draft.signs.keys() {
    while draft.is_too_long(spot)
        and (make_a_swap(edit draft, spot) or (may_drop and drop_a_line(edit draft, spot))) {
      has_changed = true
    }
  }

  has_changed
}

fn shortened(plan: Plan) -> Plan {
  // A change to one sign can free a line on another, so it goes round until nothing changes. No
  // line is dropped until every panel has run out of swaps.
  var draft = Draft(plan)
  while make_a_pass(edit draft) or make_a_pass(edit draft, may_drop: true) {}

  var short = copy plan
  for spot, blocks in draft.signs {
    short.put_sign(spot, blocks) catch refusal {
      panic("a short sign is refused: {refusal.message}")
    }
  }

  short
}
