// Where a click of the pen puts a junction, and which corridors that splits.
import ./building { extend, place_junction, split }
import ./compass { Metres, Point, bearing }
import ./geometry { Place, Span, place_of, spans_on }
import ./parts { JunctionId, Level }
import ./plan { Plan, Refusal }

const grid_metres = 5

// How many metres east or north of a click its junction may go, to keep to a corridor.
const reach = 4

// The nearest point of a grid, or none if that's off the plan.
pub fn snapped(place: Place, step: Int = grid_metres) -> Point? {
  Point { east: try rounded(place.east, step), north: try rounded(place.north, step) }
}

fn rounded(metres: F64, step: Int) -> Metres? {
  Metres.of((try (metres / F64(step)).round().to_int()) * step)
}

fn points_around(middle: Point) -> List<Point> {
  var points = List<Point>()
  for east in middle.east - reach..=middle.east + reach {
    for north in middle.north - reach..=middle.north + reach {
      points.push(Point {
        east: Metres.of(east) else continue,
        north: Metres.of(north) else continue,
      })
    }
  }

  points
}

fn spans_under(spans: [Span], place: Place) -> List<Span> {
  spans.filter(span => span.covers(place, :drawn))
}

// Whether a junction at this point would give half of a corridor another heading, and so change an
// arrow.
fn would_turn(span: Span, point: Point) -> Bool {
  (from, to) = (span.from.point, span.to.point)
  bearing(from, point) != bearing(from, to) or bearing(point, to) != bearing(from, to)
}

// It's the nearest grid point, unless that would miss a corridor, catch another or turn one. Then
// it's the whole metre that keeps best to the corridor's centre line.
pub fn point_for(plan: Plan, level: Level, click: Place) -> Point? {
  grid = try snapped(click)
  spans = spans_on(plan, level)
  clicked = spans_under(spans, click)
  wanted = if clicked.is_empty() { spans_under(spans, place_of(grid)) } else { clicked }
  if wanted.is_empty() { return grid }

  middle = snapped(click, step: 1) else grid
  points_around(middle).min_by(point => {
    under = spans_under(spans, place_of(point))
    (
      wanted.count(it => not under.has(it)) + under.count(it => not wanted.has(it)),
      wanted.count(span => would_turn(span, point)),
      point != grid,
      wanted.sum(span => span.leftness(point).abs()),
      (point.east - middle.east).pow(2) + (point.north - middle.north).pow(2),
    )
  })
}

// Adds a junction for a click, and joins it to `from`. It splits each level corridor that the click
// or the junction is on.
pub fn draw(edit plan: Plan, from: JunctionId?, level: Level, click: Place) -> JunctionId {
  point = point_for(plan, level, click) else fail Refusal.off_the_plan
  id = match from {
    some(start) => extend(edit plan, start, level, point, false)
    none => place_junction(edit plan, level, point)
  }

  // That split all that a typed junction would, and this splits the rest of the drawn width. Doing
  // both at once would list the corridors in another order, which settles ties between routes.
  whole = spans_on(plan, level).filter(span => not span.corridor.touches(id))
  for span in Set.of(spans_under(whole, click) + spans_under(whole, place_of(point))) {
    split(edit plan, span.corridor, id)
  }

  id
}
