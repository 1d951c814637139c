// Dragging junctions and drawing corridors on the map. The plan changes only when a gesture ends,
// so one that's interrupted leaves nothing behind.
import ../rules/building
import ../rules/compass { Point }
import ../rules/geometry { Place }
import ../rules/parts { Corridor, JunctionId }
import ../rules/pen
import ../rules/plan { Plan }
import ./project
import ./workspace

// `to` is none until the pointer has left the grid point that it pressed. Until then it's a click,
// which mustn't nudge a junction that's off the grid.
data Drag { junction: JunctionId, pressed: Point? = none, to: Point? = none }

var drag: Drag? = none
var pointer: Place? = none
var has_pen = false

pub live is_drawing = @has_pen and workspace.tab == :corridors
pub live can_drag = not @has_pen and workspace.tab == :corridors

// Where a click would put a junction.
pub live pen_point: Point? = if @is_drawing and @pointer is some(place) {
  pen.point_for(project.plan, workspace.level, place)
} else {
  none
}

// The plan as the map shows it, with the junction that's held under the pointer.
pub live plan = with_drag()

fn with_drag() -> Plan {
  var moved = copy project.plan
  if @drag is some(held) and held.to is some(point) {
    // Over a point that it can't have, a junction is shown where it was.
    building.move_junction(edit moved, held.junction, point) catch _ { return copy project.plan }
  }

  moved
}

pub fn toggle_pen() { (@has_pen, @pointer) = (not @has_pen, none) }

pub fn cancel_drag() { @drag = none }

pub fn cancel() { (@drag, @has_pen) = (none, false) }

pub fn grab(junction: JunctionId) { @drag = Drag { junction } }

pub fn point_at(place: Place?) {
  @pointer = place
  point = pen.snapped(place else return) else return
  if edit @drag is some(held) {
    if held.pressed is none { held.pressed = point }
    if held.to is not none or point != held.pressed { held.to = point }
  }
}

pub fn release() {
  held = replace(edit @drag, none) else return
  point = held.to else return
  project.change(it => building.move_junction(edit it, held.junction, point))
  workspace.choose_junction(held.junction)
}

// With the pen, a click on empty floor adds a junction, and joins it to the chosen one.
pub fn click_floor(place: Place) {
  if not @is_drawing or pen.snapped(place) is none { return }
  (level, from) = (workspace.level, workspace.junction)
  workspace.build(it => pen.draw(edit it, from, level, place))
}

pub fn click_junction(to: JunctionId) {
  if @is_drawing and workspace.junction is some(from) and from != to {
    if not project.plan.are_joined(from, to) {
      project.change(it => it.join(Corridor { from, to }))
    }
  }

  workspace.choose_junction(to)
}
