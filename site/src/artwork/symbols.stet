// The colours and pictograms of the signs. Each pictogram is a path in a square of 24 units.
import ../rules/compass { Arrow }
import ../rules/parts { Zone }

pub const symbol_units = 24.0

pub table Ink     | colour: Literal {
  panel           | "#12324a"
  header          | "#0a2133"
  divider         | "#4a677d"
  white           | "#ffffff"
  second_language | "#bfe0f2"
  caption         | "#ffd966"
  emergency       | "#c8102e"
  access          | "#1565d8"
  blue            | "#62b5f6"
  green           | "#6fcf8b"
  orange          | "#ffa552"
  purple          | "#c3a4f5"
  yellow          | "#f7de55"
  pink            | "#f9a3c7"
}

// A symbol with no weight is filled, and the others are stroked.
pub table Symbol | weight: F64 | path: Str {
  ahead          | 3.4         | "M12 23V3.5M3.5 12L12 3.5l8.5 8.5"
  ahead_right    | 3.4         | "M3.5 20.5L19 5M7 5h12v12"
  right          | 3.4         | "M1 12h19.5M12 3.5l8.5 8.5-8.5 8.5"
  back_right     | 3.0         | "M2.5 23V8a4.5 4.5 0 0 1 7.7-3.2L21.5 16M22 7.5v9h-9"
  back           | 3.0         | "M20.5 23V8.5a6 6 0 0 0-12 0V19M2 13l6.5 6.5L15 13"
  back_left      | 3.0         | "M21.5 23V8a4.5 4.5 0 0 0-7.7-3.2L2.5 16M2 7.5v9h9"
  left           | 3.4         | "M23 12H3.5M12 3.5L3.5 12l8.5 8.5"
  ahead_left     | 3.4         | "M20.5 20.5L5 5M17 5H5v12"
  here           | 3.0         | "M12 3a9 9 0 1 0 .01 0zM12 10.6a1.4 1.4 0 1 0 .01 0z"
  wheelchair     | 2.0         | "M10 2.3a1 1 0 1 0 .01 0zM10 6.5V14h6.5l2.8 5.5 2.7-1M10 10.3h5.5M7.2 10.6a5.6 5.6 0 1 0 7.7 6.4"
  stairs         | 2.4         | "M2 20h5v-5h5v-5h5V5h5"
  elevator       | 2.0         | "M4 2.5h16v19H4zM8.5 10.3L12 6.8l3.5 3.5M8.5 13.7l3.5 3.5 3.5-3.5"
  circle         | 0.0         | "M12 4a8 8 0 1 0 .01 0z"
  triangle       | 0.0         | "M12 3.5L21 19.5H3z"
  square         | 0.0         | "M5 5h14v14H5z"
  diamond        | 0.0         | "M12 2.5l9.5 9.5-9.5 9.5L2.5 12z"
  star           | 0.0         | "M12 2l2.9 6.5 7.1.8-5.3 4.8 1.5 7L12 17.5l-6.2 3.6 1.5-7L2 9.3l7.1-.8z"
  dome           | 0.0         | "M2.5 17a9.5 9.5 0 0 1 19 0z"
}

pub fn Symbol.is_filled(self) -> Bool { @weight == 0.0 }

// There's no arrow that points down, since people read that as "ahead" or as "downstairs".
pub table arrow_symbol(arrow: Arrow?) -> Symbol {
  none               => :here
  some(:ahead)       => :ahead
  some(:ahead_right) => :ahead_right
  some(:right)       => :right
  some(:back_right)  => :back_right
  some(:back)        => :back
  some(:back_left)   => :back_left
  some(:left)        => :left
  some(:ahead_left)  => :ahead_left
}

pub table zone_ink(zone: Zone) -> Ink {
  :blue   => :blue
  :green  => :green
  :orange => :orange
  :purple => :purple
  :yellow => :yellow
  :pink   => :pink
}

// Each zone has a shape too, for those who can't tell the colours apart.
pub table zone_symbol(zone: Zone) -> Symbol {
  :blue   => :circle
  :green  => :triangle
  :orange => :square
  :purple => :diamond
  :yellow => :star
  :pink   => :dome
}

expect Arrow.all.all(arrow => arrow_symbol(arrow).name == arrow.name)
expect Zone.all.all(zone => zone_ink(zone).name == zone.name)

// Each arrow's path starts at its tail, and the middle of its square is at 12.
test "an arrow's tail is on the side that it points away from" {
  arrow = each(Arrow.all.filter(it => it != :back))
  tail = arrow_symbol(arrow).path.cut(' ').0.strip_prefix("M")?.to_float() else panic("no tail")
  expect (tail > 12.0) == arrow.is_leftward() and (tail < 12.0) == arrow.is_rightward()
}
