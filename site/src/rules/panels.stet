// Turns a sign's blocks into a panel, by giving each its arrow and grouping those that agree.
import ./atlas { Atlas, goals_of, is_at, serves_line }
import ./compass { Arrow, arrow_for, bearing, heading_for }
import ./parts { Block, Elevator, Level, Placement, Spot, Subject, Wording }
import ./plan { Plan }
import ./routes { Route }
import ./ways { has_the_same_ways }

// What stands beside a line. `ride` points at an elevator's doors, and names the level to go to.
pub type Pointer = here | go(Arrow) | ride(Arrow, level: Level)

pub fn Pointer.arrow(self) -> Arrow? {
  match self {
    :here => none
    :go(arrow) | :ride(arrow, _) => arrow
  }
}

pub fn Pointer.level(self) -> Level? {
  if self is :ride(_, level) { level } else { none }
}

// A line has one pointer for both of its languages, so they can't disagree. `levels` are those
// that an elevator stops at, and other lines have none.
pub type Line {
  pub readonly block: Block,
  pub readonly wording: Wording,
  pub readonly pointer: Pointer,
  pub readonly has_stairs: Bool,
  pub readonly levels: List<Level>,
}
  // A step-free line never stands for a route that has stairs.
  claim not (@block.avoids_stairs() and @has_stairs)

pub fn Line.elevator(self) -> Elevator? {
  if @block.subject is :elevator(elevator) { elevator } else { none }
}

pub data Group { pointer: Pointer, lines: List<Line> }

// `left_off` has the blocks that no route leads to. A wrong arrow would be worse than none.
pub data Panel { spot: Spot, groups: List<Group>, left_off: List<Block> }

pub type Panels = Map<Spot, Panel>

pub fn Panel.lines(self) -> List<Line> { @groups.flat_map(group => group.lines) }

pub fn Panel.line_count(self) -> Int { @groups.sum(group => group.lines.size) }

pub fn Panel.is_too_long(self, plan: Plan) -> Bool { @line_count() > plan.most_lines }

// Whether these are the subject's own names, each in its own language.
pub spec fn is_wording_of(plan: Plan, subject: Subject, wording: Wording) -> Bool {
  match subject {
    :destination(id) => plan.destinations.get(id)?.wording == wording
    :zone(zone) => match plan.zone_wordings.get(zone) {
      some(renamed) => wording == renamed
      none => wording.english == zone.english and wording.french == zone.french
    }
    :elevator(it) =>
      wording.english == "Elevator {it.letter}" and wording.french == "Ascenseur {it.letter}"
  }
}

// Whether these are just the levels that an elevator stops at, from the lowest up. Any other
// subject has none.
pub spec fn are_levels_of(plan: Plan, subject: Subject, levels: [Level]) -> Bool {
  :elevator(elevator) = subject else return levels.is_empty()
  are_in_order = every i in 1..levels.size { levels[i - 1] < levels[i] }
  are_in_order and every level: Level {
    levels.has(level) == any _, junction in plan.junctions {
      junction.level == level and junction.stop?.elevator == elevator
    }
  }
}

pub fn wording_of(plan: Plan, subject: Subject) -> Wording {
  claim is_wording_of(plan, subject, result)

  match subject {
    :destination(id) => plan.destinations[id].wording
    :zone(zone) => plan.zone_wording(zone)
    :elevator(it) => Wording { english: "Elevator {it.letter}", french: "Ascenseur {it.letter}" }
  }
}

// The line that a block makes on its sign, or none if no route leads from there.
pub fn line_for(plan: Plan, atlas: Atlas, placement: Placement) -> Line? {
  spec spot = placement.spot
  spec block = placement.block
  claim (result is none) == (atlas.line_route(placement) is none)
  claim if result is some(line) and atlas.line_route(placement) is some(route) {
    line.block == block
      and line.has_stairs == route.has_stairs()
      and starts(route, spot, line.pointer)
  }

  claim if atlas.is_of(plan) and result is some(line) {
    atlas.line_route(placement) is some(route) and stands_for(plan, spot, line, route)
  }

  // Whichever way its sign faces, a line never sends anyone down any but its chosen corridor.
  claim if atlas.is_of(plan)
      and result is some(line)
      and plan.chosen_corridor(placement) is some(far_end) {
    heading = bearing(plan.junctions[spot.junction].point, plan.junctions[far_end].point)
    is_at(plan, block.subject, spot.junction) or line.pointer == :go(arrow_for(spot.side, heading))
  }

  claim if result is some(line) {
    is_wording_of(plan, block.subject, line.wording)
      and are_levels_of(plan, block.subject, line.levels)
  }

  route = try atlas.line_route(placement)
  Line {
    block: placement.block,
    wording: wording_of(plan, placement.block.subject),
    pointer: pointer_for(plan, placement, route),
    has_stairs: route.has_stairs(),
    levels: levels_served(plan, placement.block.subject),
  }
}

// Whether a reader who obeys this pointer sets off along the route.
pub spec fn starts(route: Route, spot: Spot, pointer: Pointer) -> Bool {
  first = route.ways.first() else return true
  arrow = pointer.arrow() else return false
  heading_for(spot.side, arrow) == first.from.side and pointer.level() == first.ride()
}

fn pointer_for(plan: Plan, placement: Placement, route: Route) -> Pointer {
  Placement { spot, block } = placement
  if route.ways.first() is some(way) {
    arrow = arrow_for(spot.side, way.from.side)
    return if way.ride() is some(level) { :ride(arrow, level) } else { :go(arrow) }
  }

  // In an elevator's own lobby, people still have to be shown its doors.
  if block.subject is :elevator(_) and plan.junctions.get(spot.junction)?.stop is some(stop) {
    return :go(arrow_for(spot.side, stop.doors))
  }

  :here
}

fn levels_served(plan: Plan, subject: Subject) -> List<Level> {
  claim are_levels_of(plan, subject, result)

  if subject is not :elevator(_) { return [] }
  distinct(goals_of(plan, subject).map(id => plan.junctions[id].level)).sorted()
}

fn distinct<T: Equal + Copy>(items: [T]) -> List<T> {
  claim every item in items { result.has(item) }
  claim every item in result { items.has(item) }
  claim every later in 0..result.size {
    every earlier in 0..later { result[earlier] != result[later] }
  }

  var found = List<T>()
  for item in items {
    if not found.has(item) { found.push(item) }
  }

  found
}

// Within a group, the lines keep the planner's order.
fn grouped(lines: [Line]) -> List<Group> {
  claim every group in result {
    not group.lines.is_empty()
      and group.lines == lines.filter(line => line.pointer == group.pointer)
  }

  claim every line in lines { result.any(group => group.pointer == line.pointer) }
  claim every later in 0..result.size {
    every earlier in 0..later { result[earlier].pointer != result[later].pointer }
  }

  // "You are here" has no arrow, and -1 puts it before every rank. Under one arrow, those who walk
  // come before those who ride, since -100 is below every level.
  in_order = lines
    .map(line => line.pointer)
    .sorted_by(pointer => { (pointer.arrow()?.rank else -1, pointer.level() else -100) })

  distinct(in_order).map(pointer => {
    Group { pointer, lines: lines.filter(line => line.pointer == pointer) }
  })
}

// Where its route ends, an elevator's line points at the doors, and any other says "You are here".
spec fn shows_arrival(plan: Plan, spot: Spot, line: Line) -> Bool {
  if line.block.subject is not :elevator(_) { return line.pointer == :here }
  line.pointer is :go(arrow)
    and plan.junctions.get(spot.junction)?.stop?.doors == heading_for(spot.side, arrow)
}

// Whether a line sets its reader off along the easiest route that its block may stand for, and is
// marked for stairs just when that route has some.
pub spec fn stands_for(plan: Plan, spot: Spot, line: Line, route: Route) -> Bool {
  serves_line(plan, line.block.at(spot), route)
    and starts(route, spot, line.pointer)
    and (not route.ways.is_empty() or shows_arrival(plan, spot, line))
    and line.has_stairs == route.ways.any(way => way.means == :stairs)
    and every other: Route {
      if serves_line(plan, line.block.at(spot), other) { route.effort <= other.effort }
    }
}

// Whether each line has its block's names and levels and stands for its easiest route, and no block
// is left off that has any route to stand for.
pub spec fn Panel.is_true_to(self, plan: Plan, atlas: Atlas) -> Bool {
  opaque

  has_true_lines = every group in @groups {
    every line in group.lines {
      atlas.line_route(line.block.at(@spot)) is some(route)
        and stands_for(plan, @spot, line, route)
        and is_wording_of(plan, line.block.subject, line.wording)
        and are_levels_of(plan, line.block.subject, line.levels)
    }
  }

  has_true_lines and every block in plan.blocks_at(@spot) {
    every route: Route {
      if serves_line(plan, block.at(@spot), route) {
        not @left_off.has(block) and any group in @groups {
          any line in group.lines { line.block == block }
        }
      }
    }
  }
}

pub fn panel_at(plan: Plan, atlas: Atlas, spot: Spot) -> Panel {
  claim result.spot == spot

  // Each line is under its own pointer, and is one that the planner asked for.
  claim every group in result.groups {
    every line in group.lines {
      line.pointer == group.pointer
        and plan.blocks_at(spot).has(line.block)
        and line_for(plan, atlas, line.block.at(spot)) == line
    }
  }

  // No block goes missing without a word.
  claim every block in plan.blocks_at(spot) {
    match line_for(plan, atlas, block.at(spot)) {
      some(line) => result.groups.any(group => group.lines.has(line))
      none => result.left_off.has(block)
    }
  }

  claim every block in result.left_off {
    plan.blocks_at(spot).has(block) and atlas.line_route(block.at(spot)) is none
  }

  claim if atlas.is_of(plan) { result.is_true_to(plan, atlas) }

  panel_of(plan, atlas, spot, plan.blocks_at(spot))
}

// The panel that these blocks would make at a spot.
pub inline fn panel_of(plan: Plan, atlas: Atlas, spot: Spot, blocks: [Block]) -> Panel {
  Panel {
    spot,
    groups: grouped(blocks.filter_map(block => line_for(plan, atlas, block.at(spot)))),
    left_off: blocks.filter(block => atlas.line_route(block.at(spot)) is none),
  }
}

pub fn panels_of(plan: Plan, atlas: Atlas) -> Panels {
  claim every spot, _ in plan.signs { result.has(spot) }
  claim every spot, panel in result {
    plan.signs.has(spot) and panel == panel_at(plan, atlas, spot)
  }

  claim if atlas.is_of(plan) {
    every spot, panel in result { panel.spot == spot and panel.is_true_to(plan, atlas) }
  }

  var panels = Panels()
  for spot, _ in plan.signs { panels[spot] = panel_at(plan, atlas, spot) }
  panels
}

// A line's arrow goes by the building and its own choice, whatever is chosen for any other.
pub proof fn ignores_other_choices(plan: Plan, other: Plan, placement: Placement) {
  require identical(plan.junctions, other.junctions) and identical(plan.corridors, other.corridors)
  require identical(plan.destinations, other.destinations)
  require plan.chosen_corridor(placement) == other.chosen_corridor(placement)
  claim if line_for(plan, Atlas(plan), placement) returns one {
    if line_for(other, Atlas(other), placement) returns another { one?.pointer == another?.pointer }
  }

  Placement { spot, block } = placement
  proof has_the_same_ways(plan, other)
  prove goals_of(plan, block.subject) == goals_of(other, block.subject)
  prove if Atlas(plan).route(block, spot.junction) is some(route) {
    is_at(other, block.subject, route.goal) and Atlas(other).routes.has(block)
  }

  prove if Atlas(other).route(block, spot.junction) is some(route) {
    is_at(plan, block.subject, route.goal) and Atlas(plan).routes.has(block)
  }

  prove if Atlas(plan).routes.has(block) and Atlas(other).routes.has(block) {
    identical(Atlas(plan).routes[block], Atlas(other).routes[block])
  }

  prove Atlas(plan).route(block, spot.junction) == Atlas(other).route(block, spot.junction)
  prove Atlas(plan).line_route(placement) == Atlas(other).line_route(placement)
}

// The panels that are over the limit, longest first and then in sign order.
pub fn long_panels(plan: Plan, panels: Panels) -> List<Panel> {
  claim every panel: Panel {
    result.has(panel) == (panels.values().has(panel) and panel.line_count() > plan.most_lines)
  }

  panels.values()
    .filter(panel => panel.is_too_long(plan))
    .sorted_by(panel => (-panel.line_count(), panel.spot.order()))
}
