// Reads an SVG path back as the strokes of a pen, so that a test can say what a symbol looks like.

// As in SVG, y runs down the page.
pub data Dot { x: F64, y: F64 }

// `bends` has a Bool for each arc, which is true if it turns clockwise.
pub data Stroke { dots: List<Dot>, bends: List<Bool> = [] }

// Each command's letter, with its numbers.
fn commands_in(path: Str) -> List<(Char, List<F64>)> {
  var spaced = ""
  for letter in path.chars {
    spaced += match letter {
      'a'..='z' | 'A'..='Z' => " {letter} "
      '-' => " -"
      else => "{letter}"
    }
  }

  var commands = List<(Char, List<F64>)>()
  for word in spaced.words() {
    if word[0] is 'a'..='z' | 'A'..='Z' {
      commands.push((Char(word[0]), []))
    } else {
      commands[commands.size - 1].1.push(word.to_float() else panic("{word} isn't a number"))
    }
  }

  commands
}

pub fn strokes_of(path: Str) -> List<Stroke> {
  var strokes = List<Stroke>(), pen = Dot { x: 0.0, y: 0.0 }
  for (command, numbers) in commands_in(path) {
    if command == 'z' { continue }
    if command == 'M' { strokes.push(Stroke { dots: [] }) }
    edit stroke = strokes[strokes.size - 1]
    count = match command {
      'H' | 'h' | 'V' | 'v' => 1
      'a' => 7
      else => 2
    }

    for given in numbers.chunks(count) {
      pen = match command {
        'M' | 'L' => Dot { x: given[0], y: given[1] }
        'l' | 'a' => Dot { x: pen.x + given[count - 2], y: pen.y + given[count - 1] }
        'H' => Dot { ..pen, x: given[0] }
        'h' => Dot { ..pen, x: pen.x + given[0] }
        'V' => Dot { ..pen, y: given[0] }
        'v' => Dot { ..pen, y: pen.y + given[0] }
        else => panic("this can't read the command {command}")
      }

      stroke.dots.push(pen)
      if command == 'a' { stroke.bends.push(given[4] == 1.0) }
    }
  }

  strokes
}

// The way from one dot to another, in whole degrees clockwise from straight up.
pub fn angle(from: Dot, to: Dot) -> Int {
  degrees = (to.x - from.x).atan2(from.y - to.y).to_degrees()
  degrees.round().to_int_clamped(-180, 180).floor_mod(360)
}

// The angle of each straight line or arc of a stroke, from its start to its end.
pub fn Stroke.angles(self) -> List<Int> {
  List.filled_by(@dots.size - 1, i => angle(@dots[i], @dots[i + 1]))
}

// The way that an arrow's head points, which is from between its barbs to its tip.
pub fn pointing(path: Str) -> Int {
  [_, head] = strokes_of(path) else panic("an arrow is a shaft and a head")
  [barb, tip, other] = head.dots else panic("a head is a tip between two barbs")
  angle(Dot { x: (barb.x + other.x) / 2.0, y: (barb.y + other.y) / 2.0 }, tip)
}

expect strokes_of("M1 9V5h2l1-1 1 1M0 0L-1 1").map(it => it.angles()) == [[0, 90, 45, 135], [225]]
expect pointing("M0 5H9M5 1l4 4-4 4") == 90
