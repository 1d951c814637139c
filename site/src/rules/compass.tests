const origin = Point { east: 0, north: 0 }

test "one corridor gets a different arrow on each side of a junction" {
  expect arrow_for(:south, :east) == :right
  expect arrow_for(:north, :east) == :left
  expect arrow_for(:west, :east) == :ahead
  expect arrow_for(:east, :east) == :back
  expect arrow_for(:south, :north_west) == :ahead_left
  expect arrow_for(:south_west, :south) == :back_right
}

test "a corridor takes the nearest heading" {
  expect bearing(origin, Point { east: 4, north: 10 }) == :north
  expect bearing(origin, Point { east: 5, north: 10 }) == :north_east
  expect bearing(origin, Point { east: -30, north: -1 }) == :west
}

test "a corridor runs the opposite way from its other end" (from: Point, to: Point) {
  if from != to { expect bearing(to, from) == bearing(from, to).opposite() }
}

test "a point along a heading is that way, and about that far" {
  heading = each(Heading.all)
  point = origin.toward(heading, 20) else panic("20 m is on the plan")
  expect bearing(origin, point) == heading and distance(origin, point) == 20
}

expect distance(origin, Point { east: -30, north: 40 }) == 50
expect Point { east: 1990, north: 0 }.toward(:east, 20) is none
