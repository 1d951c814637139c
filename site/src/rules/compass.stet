// Compass headings, the arrows that stand for them on a sign, and the heading and the distance from
// one point to another.
import json { Json }

// Clockwise from north. `eastward` and `northward` are one step in that direction.
pub table Heading | label: Str   | short: Str | eastward: Int | northward: Int {
  north           | "north"      | "N"        | 0             | 1
  north_east      | "north-east" | "NE"       | 1             | 1
  east            | "east"       | "E"        | 1             | 0
  south_east      | "south-east" | "SE"       | 1             | -1
  south           | "south"      | "S"        | 0             | -1
  south_west      | "south-west" | "SW"       | -1            | -1
  west            | "west"       | "W"        | -1            | 0
  north_west      | "north-west" | "NW"       | -1            | 1
}

pub Heading is Json

// Clockwise from straight ahead. `rank` is the order in which arrows go down a panel.
pub table Arrow | label: Str       | rank: Int {
  ahead         | "straight ahead" | 0
  ahead_right   | "bear right"     | 4
  right         | "right"          | 5
  back_right    | "sharp right"    | 6
  back          | "turn back"      | 7
  back_left     | "sharp left"     | 3
  left          | "left"           | 2
  ahead_left    | "bear left"      | 1
}

pub fn Heading.opposite(self) -> Heading {
  claim result.eastward == -@eastward and result.northward == -@northward

  Heading.all[(Int(self) + 4) % 8]
}

pub fn Arrow.is_leftward(self) -> Bool { self is :ahead_left | :left | :back_left }
pub fn Arrow.is_rightward(self) -> Bool { self is :ahead_right | :right | :back_right }

// The arrow that sends the reader of a sign off along `heading`. Whoever reads a sign that faces
// south is looking north.
pub fn arrow_for(sign_faces: Heading, heading: Heading) -> Arrow {
  claim heading_for(sign_faces, result) == heading

  // Nobody is sent to their wrong hand, or forward when they should turn round. These go by the
  // reader's line of sight, and share no arithmetic with the code.
  spec look_east = -sign_faces.eastward
  spec look_north = -sign_faces.northward
  spec forward = heading.eastward * look_east + heading.northward * look_north
  spec rightward = heading.eastward * look_north - heading.northward * look_east
  claim result.is_rightward() == (rightward > 0) and result.is_leftward() == (rightward < 0)
  claim (result is :ahead_left | :ahead | :ahead_right) == (forward > 0)
  claim (result is :back_left | :back | :back_right) == (forward < 0)

  Arrow.all[(Int(heading) - Int(sign_faces.opposite()) + 8) % 8]
}

// The heading that the reader of a sign takes from its arrow.
pub fn heading_for(sign_faces: Heading, arrow: Arrow) -> Heading {
  Heading.all[(Int(sign_faces.opposite()) + Int(arrow)) % 8]
}

pub const max_metres = 2000

pub type Metres = Int where -max_metres <= it <= max_metres, "must be from -2000 to 2000"

// Saved plans know this type by its file, and the compiler can't prove that they'd open if it
// moved.
pub data Point is Json { east: Metres, north: Metres }

// The nearest of the eight headings to the line between two different points.
pub fn bearing(from: Point, to: Point) -> Heading {
  // The line strays from the heading by at most 5 in 12, which is just over 22.5°.
  spec along = (to.east - from.east) * result.eastward + (to.north - from.north) * result.northward
  spec across = (to.east - from.east) * result.northward - (to.north - from.north) * result.eastward
  claim if from != to { along > 0 and -5 * along <= 12 * across <= 5 * along }

  east: Int = to.east - from.east
  north: Int = to.north - from.north

  // The tangent of 22.5° is very nearly 70 / 169.
  if 169 * east.abs() <= 70 * north.abs() {
    return if north > 0 { :north } else { :south }
  }

  if 169 * north.abs() <= 70 * east.abs() {
    return if east > 0 { :east } else { :west }
  }

  if north > 0 {
    return if east > 0 { :north_east } else { :north_west }
  }

  if east > 0 { :south_east } else { :south_west }
}

// The distance in a straight line, to the nearest metre.
pub fn distance(from: Point, to: Point) -> u16 {
  east = F64(to.east - from.east)
  north = F64(to.north - from.north)
  u16((east * east + north * north).sqrt().round().to_int_clamped(0, 4 * max_metres))
}

// The point that's about `metres` away along a heading, or none if that's off the plan.
pub fn Point.toward(self, heading: Heading, metres: Metres) -> Point? {
  is_diagonal = heading.eastward != 0 and heading.northward != 0
  reach: Int = if is_diagonal { (metres * 707 + 500) / 1000 } else { metres }
  Point {
    east: try Metres.of(@east + heading.eastward * reach),
    north: try Metres.of(@north + heading.northward * reach),
  }
}
