// What the page says about panels, trails and clashes, in plain words.
import ./rules/clashes { Clash }
import ./rules/gaps { Gap }
import ./rules/panels { Line, Panel, Pointer, wording_of }
import ./rules/parts {
  Block, Corridor, DestinationId, JunctionId, Placement, Spot, Subject, as_read,
}
import ./rules/plan { Plan }
import ./rules/shortening { Detour, Shortening }
import ./rules/survey { Survey }
import ./rules/trails { Trail, Visit, entrances_of }
import ./rules/visitor { Step }

pub fn pointer_label(pointer: Pointer) -> Text {
  match pointer {
    :here => "here"
    :go(arrow) => copy arrow.label
    :ride(arrow, level) => "{arrow.label}, by elevator to level {level}"
  }
}

fn line_label(line: Line) -> Text {
  note = if line.has_stairs {
    " (stairs)"
  } else if line.block.is_step_free {
    " (step-free)"
  } else {
    ""
  }

  "{line.wording.english} / {line.wording.french}{note}"
}

// All that a panel says, for someone who can't see it.
pub fn panel_label(panel: Panel) -> Text {
  groups = panel.groups.map(
    group => "{pointer_label(group.pointer)}: {group.lines.map(line_label).join(", ")}"
  )
  "Sign {panel.spot.code()}, {if groups.is_empty() { "blank" } else { groups.join("; ") }}"
}

pub fn whereabouts(plan: Plan, spot: Spot) -> Text {
  junction = plan.junctions[spot.junction]
  "{junction.name}, level {junction.level}, facing {spot.side.label}"
}

pub fn block_label(plan: Plan, block: Block) -> Text {
  name = wording_of(plan, block.subject).english
  if block.is_step_free { "{name} (step-free)" } else { copy name }
}

fn placement_label(plan: Plan, placement: Placement) -> Text {
  "{block_label(plan, placement.block)} on {placement.spot.code()}"
}

// A corridor goes by the name of its far end, and by its number too if that name isn't enough.
pub fn corridor_label(plan: Plan, from: JunctionId, far_end: JunctionId) -> Text {
  name = plan.junctions[far_end].name
  is_shared = plan.far_ends(from)
    .any(it => it != far_end and as_read(plan.junctions[it].name) == as_read(name))
  if is_shared { "{name} (junction {Int(far_end)})" } else { copy name }
}

pub fn destination_name(plan: Plan, id: DestinationId) -> Str {
  plan.destinations[id].wording.english
}

pub fn gap_title(plan: Plan, gap: Gap) -> Text {
  junction = plan.junctions[gap.at.junction]
  "{destination_name(plan, gap.destination)} drops out at {junction.name}, level {junction.level}"
}

pub fn gap_reason(gap: Gap) -> Text {
  if gap.remedy == :build_route { return "No corridor or elevator leads there from here." }
  if gap.remedy == :build_step_free_route {
    return "Every route from here has stairs. It needs an elevator or a ramp."
  }

  side = gap.at.side.label
  reason: Text = match gap.trouble {
    :no_sign => "No sign faces people who come from the {side}."
    :not_listed => "The sign that faces {side} has nothing that leads there."
    :only_by_stairs => "People who come from the {side} are shown only a way with stairs."
    :unclear_arrow => "The arrow could mean two ways. Move a junction so that they run apart."
    :unclear_stop => "The elevator has two stops on the level to ride to. Take it off one of them."
    :circle => "The signs lead round in a circle."
  }

  :change_choice(placement) = gap.remedy else return reason
  "{reason} Check the corridor that's chosen for its line on {placement.spot.code()}."
}

// Such as "3 trails, from Main Entrance, West Entrance (step-free)".
pub fn who_is_lost(plan: Plan, visits: [Visit]) -> Text {
  doors = entrances_of(plan).filter_map(entrance => {
    name = plan.junctions[entrance.junction].name
    match visits.filter(visit => visit.entrance == entrance)[..] {
      [] => none
      [only] => "{name} ({if only.is_step_free { "step-free" } else { "any route" }})"
      else => copy name
    }
  })

  "{visits.size.with_noun("trail", "trails")}, from {doors.join(", ")}"
}

// Having no gaps is only good news if there was something to check.
pub fn why_no_gaps(plan: Plan) -> Str {
  if entrances_of(plan).is_empty() {
    "There are no trails to follow yet. Give a junction street doors, under Corridors."
  } else if plan.destinations.is_empty() {
    "There are no trails to follow yet. Add a destination, under Destinations."
  } else {
    "Every destination is reached from every entrance, by any route and step-free."
  }
}

fn both_names(plan: Plan, subject: Subject) -> Text {
  wording = wording_of(plan, subject)
  "“{wording.english} / {wording.french}”"
}

fn ends_of(corridor: Corridor) -> Text { "from {Int(corridor.from)} to {Int(corridor.to)}" }

pub fn clash_warning(plan: Plan, clash: Clash) -> Text {
  match clash {
    :namesakes(one, other) =>
      "{both_names(plan, one)} and {both_names(plan, other)} share a name. Rename one."
    :blank(subject) => "{both_names(plan, subject)} is blank in one language."
    :crowded(id) => "Junction {Int(id)} is at the same point as another. Move one."
    :unjoined(id, corridor) => "Junction {Int(id)} is on the corridor {ends_of(corridor)}, but isn't joined to it. Move it, or end the corridor there."
    :crossing(one, other) =>
      "The corridor {ends_of(one)} crosses the corridor {ends_of(other)}. Put a junction there."
    :round_trip(it) => "Visitors who follow {placement_label(plan, it)} along its chosen corridor come back to that junction. Choose a corridor on the later signs too."
    :unclear(it) => "The arrow for {placement_label(plan, it)} could mean two corridors. Move a junction so that they run apart."
  }
}

pub fn tally(survey: Survey) -> Text {
  if survey.trails.is_empty() { return "No trails yet" }
  "{survey.arrivals()} of {survey.trails.size} trails arrive"
}

fn visit_label(plan: Plan, visit: Visit) -> Text {
  from = plan.junctions[visit.entrance.junction].name
  manner = if visit.is_step_free { "step-free" } else { "any route" }
  "{from} to {destination_name(plan, visit.destination)}, {manner}"
}

pub fn trail_label(plan: Plan, trail: Trail) -> Text {
  outcome = if trail.trouble is none {
    "arrives"
  } else {
    "breaks at {plan.junctions[trail.end.junction].name}"
  }

  "{visit_label(plan, trail.visit)}: {outcome}"
}

pub fn shortening_summary(shortening: Shortening) -> Text {
  signs = shortening.changes.size.with_noun("sign changes", "signs change")
  trails = shortening.detours.size.with_noun("trail gets", "trails get")
  panels = shortening.still_long.size.with_noun("panel stays", "panels stay")
  "{signs}, {trails} longer, and {panels} too long."
}

pub fn unfollowed_reason(plan: Plan, spot: Spot, blocks: [Block]) -> Text {
  lines = blocks.map(block => block_label(plan, block)).join(", ")
  "{spot.code()} stays too long, with lines that no trail follows: {lines}."
}

pub fn detour_label(plan: Plan, detour: Detour) -> Text {
  Detour { visit, before, after } = detour
  "{visit_label(plan, visit)}: {after - before} m longer, from {before} to {after}"
}

pub fn step_label(step: Step) -> Text {
  means = match step.way.means {
    :corridor => ""
    :stairs => ", by the stairs"
    :elevator(level) => ", and rides to level {level}"
  }

  line = step.line else return "Takes the only way on{means}"
  "Follows “{line.wording.english}”: {line.pointer.arrow()?.label else "here"}{means}"
}

pub fn length_warning(plan: Plan, panel: Panel) -> Text? {
  if not panel.is_too_long(plan) { return none }
  "{panel.line_count()} lines are a lot to read while walking. A zone or an elevator can stand for several."
}

// What a block that's left off would need, such as "step-free route by way of Triage".
pub fn lacking_route(plan: Plan, placement: Placement) -> Text {
  route = if placement.block.avoids_stairs() { "step-free route" } else { "route" }
  far_end = plan.chosen_corridor(placement) else return route
  "{route} by way of {corridor_label(plan, placement.spot.junction, far_end)}"
}

// What someone should know before they order this panel.
pub fn warnings_for(plan: Plan, survey: Survey, panel: Panel) -> List<Text> {
  var warnings = List<Text>()
  if not survey.approaches.has(panel.spot) { warnings.push("Nobody comes toward this sign.") }
  if panel.groups.is_empty() { warnings.push("This panel is blank.") }
  if length_warning(plan, panel) is some(warning) { warnings.push(warning) }
  for block in panel.left_off {
    route = lacking_route(plan, block.at(panel.spot))
    warnings.push("{block_label(plan, block)} is left off, since there's no {route}.")
  }

  for id, destination in plan.destinations {
    if survey.gaps.any((gap, _) => gap.at == panel.spot and gap.destination == id) {
      warnings.push("{destination.wording.english} drops out here.")
    }
  }

  warnings
}
