// Shortens the panels that are too long, and says what that would change.
import ./draft { Draft }
import ./parts { Spot }
import ./plan { Plan }

// Drops the last line that a panel can do without, if there is one.
fn drop_a_line(edit draft: Draft, spot: Spot) -> Bool {
  for line in reverse draft.removable(spot) {
    if draft.change(spot, [line.block]) { return true }
  }

  false
}

// A change to one sign can free a line on another, so it goes round until a pass changes nothing.
fn shortened(plan: Plan) -> Plan {
  var draft = Draft(plan), is_settled = false
  while not is_settled {
    is_settled = true
    for spot in draft.signs.keys() {
      while draft.is_too_long(spot) and drop_a_line(edit draft, spot) { is_settled = false }
    }
  }

  var short = copy plan
  for spot, blocks in draft.signs {
    short.put_sign(spot, blocks) catch refusal {
      panic("a short sign is refused: {refusal.message}")
    }
  }

  short
}
