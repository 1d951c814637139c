import ../rules/example { example_plan }
import ../rules/gaps { mend_all }
import ../rules/generated { hospital }
import ../rules/panels { Line }
import ../rules/parts { Destination, DestinationId, JunctionId, Spot, Wording }
import ../rules/signage { Signage }
import ./strokes { pointing }
import ./symbols { zone_symbol }

const atrium_sign = Spot { junction: JunctionId(3), side: :south }

fn draw(plan: Plan, spot: Spot) -> Drawing { drawing_of(plan, Signage(plan).panels[spot]) }

// A band's words and the names of its symbols, in the order they're drawn.
fn contents(band: Band) -> Text {
  band.marks
    .filter_map(mark => match mark {
      :words(text, _, _, _, _, _) => copy text
      :symbol(symbol, _, _) => "[{symbol.name}]"
      :box(_, _) => none
    })
    .join(" ")
}

fn arrow_x(band: Band) -> Int? {
  for mark in band.marks {
    if mark is :symbol(_, area, _) { return area.x }
  }

  none
}

test "each group has one arrow, and then both languages of each line" {
  drawing = draw(example_plan(), atrium_sign)
  expect drawing.bands.map(contents) == [
    "Level 1 · Niveau 1",
    "[ahead] Blue Zone Zone bleue [circle] [stairs]",
    "[left] Emergency Urgence Cardiology Cardiologie [circle] [wheelchair] Green Zone Zone verte [triangle] Purple Zone Zone violette [diamond]",
    "[right] Cafeteria Cafétéria",
  ]

  expect drawing.bands.map(arrow_x) == [none, 30, 30, 770]
  expect (drawing.width, drawing.height) == (900, 70 + 3 * 28 + 6 * 124)
}

test "French can come first, under the same arrows" {
  var plan = example_plan()
  plan.is_french_first = true
  expect draw(plan, Spot { junction: JunctionId(14), side: :south }).bands.map(contents) == [
    "Niveau 1 · Level 1",
    "Ascenseur vers le niveau 2 · Elevator to level 2 [ahead] Cardiologie Cardiology [circle] [wheelchair] Chirurgie d’un jour Day Surgery [circle] [wheelchair]",
  ]
}

test "a panel grows by a stock width to fit the longer language" {
  var plan = example_plan()
  wording = Wording { english: "Cafeteria", french: "Cafétéria et salon des bénévoles" }
  plan.put_destination(DestinationId(6), Destination {
    ..plan.destinations[DestinationId(6)],
    wording,
  })

  expect draw(plan, atrium_sign).width == 1050
}

test "on every panel, each line's two languages are in the band of its arrow" {
  var plan = example_plan()
  mend_all(edit plan)
  for _, panel in Signage(plan).panels {
    bands = drawing_of(plan, panel).bands
    for index, group in panel.groups {
      drawn = contents(bands[index + 1])
      expect drawn.contains("[{group.pointer.arrow()?.name else "here"}]")
      for line in group.lines {
        expect drawn.contains(line.wording.english) and drawn.contains(line.wording.french)
      }
    }
  }
}

test "lines sit beside their own arrow, between their group's dividers" {
  bands = draw(example_plan(), atrium_sign).bands
  expect bands[2].rows.map(((_, row)) => (row.y, row.height))
    == [(239, 118), (363, 118), (487, 118), (611, 118)]
  expect bands[2].marks.has(:symbol(:left, Area { x: 30, y: 248, width: 100, height: 100 }, :white))
  expect bands[3].marks[0] == :box(Area { x: 0, y: 746, width: 900, height: 2 }, :divider)
  expect bands[3].marks.has(:words("Cafétéria", 730, 864, 46, :second_language, true))
}

// The room that a mark takes. Words stand on their baseline.
fn extent(mark: Mark) -> Area {
  match mark {
    :box(area, _) | :symbol(_, area, _) => area
    :words(text, x, baseline, size, _, ends_at_x) => {
      width = width_of(text, size)
      Area { x: if ends_at_x { x - width } else { x }, y: baseline - size, width, height: size }
    }
  }
}

fn is_inside(inner: Area, outer: Area) -> Bool {
  outer.x <= inner.x
    and inner.x + inner.width <= outer.x + outer.width
    and outer.y <= inner.y
    and inner.y + inner.height <= outer.y + outer.height
}

fn overlaps(a: Area, b: Area) -> Bool {
  a.x < b.x + b.width and b.x < a.x + a.width and a.y < b.y + b.height and b.y < a.y + a.height
}

// What a line's row should hold, as `contents` would give it.
fn expected_row(plan: Plan, line: Line) -> Text {
  var english: Text = line.wording.english, french: Text = line.wording.french, symbols = ""
  match line.block.subject {
    :destination(id) => if plan.junctions[plan.destinations[id].junction].zone is some(zone) {
      symbols = " [{zone_symbol(zone).name}]"
    }
    :zone(zone) => symbols = " [{zone_symbol(zone).name}]"
    :elevator(_) => {
      levels = line.levels.map(level => "{level}").join(", ")
      english += if line.levels.size == 1 { " · Level {levels}" } else { " · Levels {levels}" }
      french += if line.levels.size == 1 { " · Niveau {levels}" } else { " · Niveaux {levels}" }
      symbols = " [elevator]"
    }
  }

  if line.has_stairs { symbols += " [stairs]" }
  if line.block.is_step_free { symbols += " [wheelchair]" }
  if plan.is_french_first { "{french} {english}{symbols}" } else { "{english} {french}{symbols}" }
}

test "on any panel, a band has one arrow, and each row has its own line's names and symbols" (
  seed: u64,
  is_french_first: Bool,
) {
  var plan = hospital(seed)
  plan.is_french_first = is_french_first
  for _, panel in Signage(plan).panels {
    bands = drawing_of(plan, panel).bands[1..]
    expect bands.size == panel.groups.size
    for index, group in panel.groups {
      band = bands[index]
      within = band.rows.map(((_, row)) => contents(Band {
        marks: band.marks.filter(it => is_inside(extent(it), row)),
      }))

      expect within == group.lines.map(line => expected_row(plan, line))

      beside =
        band.marks.filter(mark => not band.rows.any(((_, row)) => is_inside(extent(mark), row)))
      symbols = beside.filter_map(mark => if mark is :symbol(symbol, _, _) { symbol } else { none })
      match group.pointer.arrow() {
        some(arrow) => expect symbols.map(symbol => pointing(symbol.path)) == [45 * Int(arrow)]
        none => expect symbols == [:here] and contents(band).contains("Vous êtes ici")
      }

      if group.pointer is :ride(_, level) {
        expect contents(band).contains("to level {level}")
          and contents(band).contains("le niveau {level}")
      }
    }
  }
}

test "on any panel, the bands are stacked apart, and no words or symbols overlap or run off" (
  seed: u64,
) {
  plan = hospital(seed)
  for _, panel in Signage(plan).panels {
    drawing = drawing_of(plan, panel)
    whole = Area { x: 0, y: 0, width: drawing.width, height: drawing.height }
    var top = 0
    for band in drawing.bands {
      areas = band.marks.map(extent)
      expect areas.all(area => area.y >= top and is_inside(area, whole))
      top = areas.map(area => area.y + area.height).max() else top

      inked = band.marks.filter(mark => mark is not :box(_, _)).map(extent)
      for index, area in inked {
        expect not inked[..index].any(other => overlaps(area, other))
      }
    }
  }
}

// The contrast between two inks as WCAG measures it, from 1 for none up to 21.
fn contrast(a: Ink, b: Ink) -> F64 {
  (first, second) = (luminance(a) + 0.05, luminance(b) + 0.05)
  max(first, second) / min(first, second)
}

fn luminance(ink: Ink) -> F64 {
  var total = 0.0
  for (at, weight) in [(1, 0.2126), (3, 0.7152), (5, 0.0722)] {
    part = F64("{ink.colour}"[at..at + 2].parse_digits(16) else panic("a colour is in hex")) / 255.0
    total += weight * if part <= 0.04045 { part / 12.92 } else { ((part + 0.055) / 1.055).pow(2.4) }
  }

  total
}

fn is_legible(band: Band) -> Bool {
  for index, mark in band.marks {
    (:words(_, _, _, _, ink, _) | :symbol(_, _, ink)) = mark else continue
    var ground = Ink.panel
    for under in band.marks[..index] {
      if under is :box(area, colour) and overlaps(area, extent(mark)) { ground = colour }
    }

    if contrast(ink, ground) < 4.5 { return false }
  }

  true
}

test "on any panel, both languages and every symbol stand out from what's behind them" (seed: u64) {
  for plan in [hospital(seed), example_plan()] {
    for _, panel in Signage(plan).panels { expect drawing_of(plan, panel).bands.all(is_legible) }
  }
}

test "only an emergency's line is on red" {
  band = draw(example_plan(), atrium_sign).bands[2]
  expect band.rows.map(((_, row)) => band.marks.has(:box(row, :emergency)))
    == [true, false, false, false]
}
