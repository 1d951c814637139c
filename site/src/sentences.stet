// What the page says about panels and trails, in plain words.
import ./rules/panels { Line, Panel, Pointer, wording_of }
import ./rules/parts { Block, Spot }
import ./rules/plan { Plan }

pub fn pointer_label(pointer: Pointer) -> Text {
  match pointer {
    :here => "here"
    :go(arrow) => copy arrow.label
    :ride(arrow, level) => "{arrow.label}, by elevator to level {level}"
  }
}

fn line_label(line: Line) -> Text {
  note = if line.has_stairs {
    " (stairs)"
  } else if line.block.is_step_free {
    " (step-free)"
  } else {
    ""
  }

  "{line.wording.english} / {line.wording.french}{note}"
}

// All that a panel says, for someone who can't see it.
pub fn panel_label(panel: Panel) -> Text {
  groups = panel.groups.map(
    group => "{pointer_label(group.pointer)}: {group.lines.map(line_label).join(", ")}"
  )
  "Sign {panel.spot.code()}, {if groups.is_empty() { "blank" } else { groups.join("; ") }}"
}

pub fn whereabouts(plan: Plan, spot: Spot) -> Text {
  junction = plan.junctions[spot.junction]
  "{junction.name}, level {junction.level}, facing {spot.side.label}"
}

pub fn block_label(plan: Plan, block: Block) -> Text {
  name = wording_of(plan, block.subject).english
  if block.is_step_free { "{name} (step-free)" } else { copy name }
}
