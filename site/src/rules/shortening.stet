// Shortens the panels that are too long, and says what that would change.
import ./draft { Draft }
import ./parts { Spot }
import ./plan { Plan }
import ./swaps { best_swaps }

fn make_a_swap(edit draft: Draft, spot: Spot) -> Bool {
  for swap in best_swaps(edit draft, spot) {
    if draft.change(spot, swap.names, added: swap.added) { return true }
  }

  false
}

// Drops the last line that a panel can do without, if there is one.
fn drop_a_line(edit draft: Draft, spot: Spot) -> Bool {
  for line in reverse draft.removable(spot) {
    if draft.change(spot, [line.block]) { return true }
  }

  false
}

// Takes each long panel in turn as far as it will go, and returns whether any changed.
fn make_a_pass(edit draft: Draft, may_drop: Bool = false) -> Bool {
  var has_changed = false
  for spot in draft.signs.keys() {
    while draft.is_too_long(spot)
        and (make_a_swap(edit draft, spot) or (may_drop and drop_a_line(edit draft, spot))) {
      has_changed = true
    }
  }

  has_changed
}

fn shortened(plan: Plan) -> Plan {
  // A change to one sign can free a line on another, so it goes round until nothing changes. No
  // line is dropped until every panel has run out of swaps.
  var draft = Draft(plan)
  while make_a_pass(edit draft) or make_a_pass(edit draft, may_drop: true) {}

  var short = copy plan
  for spot, blocks in draft.signs {
    short.put_sign(spot, blocks) catch refusal {
      panic("a short sign is refused: {refusal.message}")
    }
  }

  short
}
