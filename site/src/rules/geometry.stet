// Where each corridor lies on the map, and what counts as being on it.
import ./compass { Point }
import ./parts { Corridor, Junction, JunctionId, Level }
import ./plan { Plan }

// How wide a corridor counts as. A click, and the warning of an unjoined junction, go by the walls
// that the map draws. A junction that's typed in has to be nearer the centre line to split it.
pub table Width | metres: F64 {
  drawn         | 6.2
  typed         | 4.0
}

// Anywhere on the map, in metres that needn't be whole.
pub data Place { east: F64, north: F64 }

pub fn place_of(point: Point) -> Place { Place { east: F64(point.east), north: F64(point.north) } }

// The junction at one end of a corridor.
pub data End { id: JunctionId, level: Level, point: Point }

// A corridor, and where its ends are.
pub data Span { corridor: Corridor, from: End, to: End }

fn end_at(plan: Plan, id: JunctionId) -> End {
  junction = plan.junctions[id]
  End { id, level: junction.level, point: junction.point }
}

pub fn spans_of(plan: Plan) -> List<Span> {
  plan.corridors.map(corridor => {
    Span { corridor, from: end_at(plan, corridor.from), to: end_at(plan, corridor.to) }
  })
}

// The corridors that stay on one level. No others are ever split.
pub fn spans_on(plan: Plan, level: Level) -> List<Span> {
  spans_of(plan).filter(span => span.stays_on(level))
}

fn Span.stays_on(self, level: Level) -> Bool { @from.level == level and @to.level == level }

// A corridor between levels is drawn on both.
pub fn Span.is_drawn_on(self, level: Level) -> Bool { @from.level == level or @to.level == level }

// Whether a place is within this width of corridor, and not beyond either end.
pub fn Span.covers(self, place: Place, width: Width) -> Bool {
  (from, to) = (@from.point, @to.point)
  (line_east, line_north) = (F64(to.east - from.east), F64(to.north - from.north))
  (east, north) = (place.east - F64(from.east), place.north - F64(from.north))
  length_squared = line_east * line_east + line_north * line_north
  0.0 < east * line_east + north * line_north < length_squared
    and (east * line_north - north * line_east).abs() <= length_squared.sqrt() * width.metres / 2.0
}

// Whether the map draws a junction on this rounded end of a corridor.
pub fn End.covers(self, junction: Junction) -> Bool {
  if junction.level != @level { return false }
  (east, north) = (F64(junction.point.east - @point.east), F64(junction.point.north - @point.north))
  (east * east + north * north).sqrt() <= Width.drawn.metres / 2.0
}

// Whether two corridors cross, with all four ends on one level. Those that only touch don't.
pub fn Span.crosses(self, other: Span) -> Bool {
  other.stays_on(@from.level)
    and @stays_on(@from.level)
    and @leftness(other.from.point) * @leftness(other.to.point) < 0
    and other.leftness(@from.point) * other.leftness(@to.point) < 0
}

// This is positive to the left of the centre line, negative to its right, and 0 on it.
pub fn Span.leftness(self, point: Point) -> Int {
  (from, to) = (@from.point, @to.point)
  (line_east, line_north) = (Int(to.east) - from.east, Int(to.north) - from.north)
  line_east * (Int(point.north) - from.north) - line_north * (Int(point.east) - from.east)
}
