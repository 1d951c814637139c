// Where things go on the map. Its units run right and down, as an SVG's do.
import ../rules/compass { Heading, Point }
import ../rules/geometry { Place, Width }
import ../rules/plan { Plan }

const units_per_metre = 5
const padding = 90
const least_width = 900

pub const corridor_units = Width.drawn.metres * F64(units_per_metre)

pub data Position { x: F64, y: F64 }

pub fn position_of(point: Point) -> Position {
  Position { x: F64(point.east * units_per_metre), y: F64(-point.north * units_per_metre) }
}

pub fn degrees(heading: Heading) -> Int { Int(heading) * 45 }

// The position that's some way out from the origin along a heading.
pub fn offset(heading: Heading, units: F64) -> Position {
  radians = F64(degrees(heading)).to_radians()
  Position { x: (radians.sin() * units).round(), y: (-radians.cos() * units).round() }
}

pub data Frame { left: Int, top: Int, width: Int, height: Int }

// Every level has the same frame, which holds all the junctions with room to spare.
pub fn frame_of(plan: Plan) -> Frame {
  xs = plan.junctions.map((_, it) => it.point.east * units_per_metre)
  ys = plan.junctions.map((_, it) => -it.point.north * units_per_metre)
  (left, right) = (xs.min() else 0, xs.max() else 0)
  (top, bottom) = (ys.min() else 0, ys.max() else 0)
  width = max(least_width, max(right - left + 2 * padding, (bottom - top + 2 * padding) * 5 / 3))
  height = width * 3 / 5
  Frame { left: (left + right - width) / 2, top: (top + bottom - height) / 2, width, height }
}

// Whether every junction is inside the frame, and clear of its edges.
pub fn Frame.holds(self, plan: Plan) -> Bool {
  clearance = padding / 2
  plan.junctions.all((_, it) => {
    (x, y) = (it.point.east * units_per_metre - @left, -it.point.north * units_per_metre - @top)
    clearance <= x <= @width - clearance and clearance <= y <= @height - clearance
  })
}

// The place that's given in shares of the frame's width and height, or none if that's outside the
// frame.
pub fn Frame.place_at(self, across: F64, down: F64) -> Place? {
  if not (0.0 <= across <= 1.0 and 0.0 <= down <= 1.0) { return none }
  Place {
    east: (F64(@left) + across * F64(@width)) / F64(units_per_metre),
    north: (-F64(@top) - down * F64(@height)) / F64(units_per_metre),
  }
}

// The side of a junction on which its label is clear of whatever is on the `busy` sides.
pub fn label_side(busy: [Heading]) -> Heading {
  if not busy.any(side => side.northward < 0) { return :south }
  if not busy.any(side => side.northward > 0) { return :north }
  corners: [Heading] = [:north_east, :south_east, :south_west, :north_west]
  corners.min_by(corner => busy.sum(side => crowding(corner, side))) else :south_east
}

// How much something on one side of a junction gets in the way of a label in a corner.
fn crowding(corner: Heading, side: Heading) -> Int {
  match (Int(corner) - Int(side)).abs() {
    0 => 3
    1 | 7 => 1
    else => 0
  }
}

expect label_side([:north]) == :south
expect label_side([:south, :east]) == :north
expect label_side([:north, :south, :north_east]) == :south_east
expect label_side([:north, :south, :east]) == :south_west
expect offset(:west, 10.0) == Position { x: -10.0, y: 0.0 }
