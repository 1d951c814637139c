import ./builders { built, hall }

// A corridor that runs 30 m east from (0, 0).
fn corridor() -> Span { spans_of(built([hall(0, 0), hall(30, 0)], [(1, 2)], []))[0] }

test "a typed junction is on a corridor only within 2 m of its centre line, and between its ends" {
  expect corridor().covers(Place { east: 10.0, north: 2.0 }, :typed)
  for (east, north) in [(10, 3), (30, 0), (31, 0), (-1, 0)] {
    expect not corridor().covers(place_of(Point { east, north }), :typed)
  }
}

test "a click is on a corridor as far out as the walls that the map draws" {
  side = each(-1.0, 1.0)
  expect corridor().covers(Place { east: 10.0, north: 3.09 * side }, :drawn)
  expect not corridor().covers(Place { east: 10.0, north: 3.11 * side }, :drawn)
}
