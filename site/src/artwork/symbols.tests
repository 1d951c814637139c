// These go by what each path draws, since a symbol's name says nothing of its shape.
import ./strokes { pointing, strokes_of }

fn drawn(label: Str) -> Str {
  arrow_symbol(Arrow.all.first_where(arrow => arrow.label == label)).path
}

test "each arrow's head points the way that its words say" {
  for (label, degrees) in [
    ("straight ahead", 0),
    ("bear right", 45),
    ("right", 90),
    ("sharp right", 135),
    ("turn back", 180),
    ("sharp left", 225),
    ("left", 270),
    ("bear left", 315),
  ] {
    expect pointing(drawn(label)) == degrees
  }
}

test "an arrow's shaft runs straight into the tip of its head" {
  path = arrow_symbol(each(Arrow.all)).path
  [shaft, head] = strokes_of(path) else panic("an arrow is a shaft and a head")
  (end, tip) = (shaft.dots[shaft.dots.size - 1], head.dots[1])
  expect shaft.angles().last() == pointing(path)
  expect (end.x - tip.x).abs() <= 0.5 and (end.y - tip.y).abs() <= 0.5
}

test "an arrow that turns back sets off ahead and bends over, and the others are straight" {
  arrow = each(Arrow.all)
  shaft = strokes_of(arrow_symbol(arrow).path)[0]
  if arrow is :back_right | :back | :back_left {
    expect shaft.angles()[0] == 0 and shaft.bends == [arrow == :back_right]
  } else {
    expect shaft.dots.size == 2 and shaft.bends == []
  }
}

test "the stairs climb by treads and risers" {
  expect strokes_of(Symbol.stairs.path).map(it => it.angles()) == [[90, 0, 90, 0, 90, 0, 90]]
}

test "the wheelchair is a head, a seated body, an arm and a wheel" {
  [head, body, arm, wheel] = strokes_of(Symbol.wheelchair.path) else panic("it has four strokes")
  expect head.bends.size == 1 and wheel.bends.size == 1
  expect body.angles()[..2] == [180, 90] and arm.angles() == [90]
  expect head.dots[0].y < body.dots[0].y < wheel.dots[0].y
}

test "the elevator is a box, with one point up and one down" {
  expect strokes_of(Symbol.elevator.path).map(it => it.angles())
    == [[90, 180, 270], [45, 135], [135, 45]]
}

test "“you are here” is two rings, with nothing to take for an arrow" {
  expect strokes_of(arrow_symbol(none).path).map(it => (it.dots.size, it.bends.size))
    == [(2, 1), (2, 1)]
}

test "no two zones have the same shape or the same colour" {
  expect Set.of(Zone.all.map(zone => zone_symbol(zone).path)).size == Zone.all.size
  expect Set.of(Zone.all.map(zone => "{zone_ink(zone).colour}")).size == Zone.all.size
}
