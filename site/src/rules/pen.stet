// Where a click of the pen puts a junction, and which corridors that splits.
import ./building { extend, place_junction, split }
import ./compass { Metres, Place, Point, bearing }
import ./parts { Corridor, JunctionId, Level }
import ./plan { Plan, Refusal }

const grid_metres = 5

// How many metres east or north of a click its junction may go, to keep to a corridor.
const reach = 4

// The nearest point of a grid, or none if that's off the plan.
pub fn snapped(place: Place, step: Int = grid_metres) -> Point? {
  Point { east: try rounded(place.east, step), north: try rounded(place.north, step) }
}

fn rounded(metres: F64, step: Int) -> Metres? {
  Metres.of((try (metres / F64(step)).round().to_int()) * step)
}

fn points_around(middle: Point) -> List<Point> {
  var points = List<Point>()
  for east in middle.east - reach..=middle.east + reach {
    for north in middle.north - reach..=middle.north + reach {
      points.push(Point {
        east: Metres.of(east) else continue,
        north: Metres.of(north) else continue,
      })
    }
  }

  points
}

fn ends_of(plan: Plan, corridor: Corridor) -> (Point, Point) {
  (plan.junctions[corridor.from].point, plan.junctions[corridor.to].point)
}

// The corridors at a place that stay on its level.
fn corridors_at(plan: Plan, level: Level, place: Place) -> List<Corridor> {
  plan.corridors.filter(corridor => {
    (from, to) = (plan.junctions[corridor.from], plan.junctions[corridor.to])
    from.level == level and to.level == level and place.is_on(from.point, to.point)
  })
}

// Whether a junction at this point would give half of a corridor another heading, and so change an
// arrow.
fn would_turn(point: Point, from: Point, to: Point) -> Bool {
  bearing(from, point) != bearing(from, to) or bearing(point, to) != bearing(from, to)
}

// It's the nearest grid point, unless that would miss a corridor, catch another or turn one. Then
// it's the whole metre that keeps best to the corridor's centre line.
pub fn point_for(plan: Plan, level: Level, click: Place) -> Point? {
  grid = try snapped(click)
  clicked = corridors_at(plan, level, click)
  wanted = if clicked.is_empty() { corridors_at(plan, level, grid.place()) } else { clicked }
  if wanted.is_empty() { return grid }

  lines = wanted.map(corridor => ends_of(plan, corridor))
  middle = snapped(click, step: 1) else grid
  points_around(middle).min_by(point => {
    under = corridors_at(plan, level, point.place())
    (
      wanted.count(it => not under.has(it)) + under.count(it => not wanted.has(it)),
      lines.count(((from, to)) => would_turn(point, from, to)),
      point != grid,
      lines.sum(((from, to)) => point.leftness(from, to).abs()),
      (point.east - middle.east).pow(2) + (point.north - middle.north).pow(2),
    )
  })
}

// Adds a junction for a click, and joins it to `from`. It splits each level corridor that the click
// or the junction is on.
pub fn draw(edit plan: Plan, from: JunctionId?, level: Level, click: Place) -> JunctionId {
  point = point_for(plan, level, click) else fail Refusal.off_the_plan
  met = corridors_at(plan, level, click) + corridors_at(plan, level, point.place())
  id = match from {
    some(start) => extend(edit plan, start, level, point, false)
    none => place_junction(edit plan, level, point)
  }

  for corridor in met {
    if plan.are_joined(corridor.from, corridor.to) { split(edit plan, corridor, id) }
  }

  id
}
