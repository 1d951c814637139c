import ../rules/example { example_plan }
import ../rules/gaps { mend_all }
import ../rules/parts { Destination, DestinationId, JunctionId, Spot, Wording }
import ../rules/survey { Survey }

const atrium_sign = Spot { junction: JunctionId(3), side: :south }

fn draw(plan: Plan, spot: Spot) -> Drawing { drawing_of(plan, Survey(plan).panels[spot]) }

// A band's words and the names of its symbols, in the order they're drawn.
fn contents(band: Band) -> Text {
  band.marks
    .filter_map(mark => match mark {
      :words(text, _, _, _, _, _) => copy text
      :symbol(symbol, _, _) => "[{symbol.name}]"
      :box(_, _) => none
    })
    .join(" ")
}

fn arrow_x(band: Band) -> Int? {
  for mark in band.marks {
    if mark is :symbol(_, area, _) { return area.x }
  }

  none
}

test "each group has one arrow, and then both languages of each line" {
  drawing = draw(example_plan(), atrium_sign)
  expect drawing.bands.map(contents) == [
    "Level 1 · Niveau 1",
    "[ahead] Blue Zone Zone bleue [circle] [stairs]",
    "[left] Emergency Urgence Cardiology Cardiologie [circle] [wheelchair] Green Zone Zone verte [triangle] Purple Zone Zone violette [diamond]",
    "[right] Cafeteria Cafétéria",
  ]

  expect drawing.bands.map(arrow_x) == [none, 30, 30, 770]
  expect (drawing.width, drawing.height) == (900, 70 + 3 * 28 + 6 * 124)
}

test "French can come first, under the same arrows" {
  var plan = example_plan()
  plan.is_french_first = true
  expect draw(plan, Spot { junction: JunctionId(14), side: :south }).bands.map(contents) == [
    "Niveau 1 · Level 1",
    "Ascenseur vers le niveau 2 · Elevator to level 2 [ahead] Cardiologie Cardiology [circle] [wheelchair] Chirurgie d’un jour Day Surgery [circle] [wheelchair]",
  ]
}

test "a panel grows by a stock width to fit the longer language" {
  var plan = example_plan()
  wording = Wording { english: "Cafeteria", french: "Cafétéria et salon des bénévoles" }
  plan.put_destination(DestinationId(6), Destination {
    ..plan.destinations[DestinationId(6)],
    wording,
  })

  expect draw(plan, atrium_sign).width == 1050
}

test "on every panel, each line's two languages are in the band of its arrow" {
  var plan = example_plan()
  mend_all(edit plan)
  for _, panel in Survey(plan).panels {
    bands = drawing_of(plan, panel).bands
    for index, group in panel.groups {
      drawn = contents(bands[index + 1])
      expect drawn.contains("[{group.pointer.arrow()?.name else "here"}]")
      for line in group.lines {
        expect drawn.contains(line.wording.english) and drawn.contains(line.wording.french)
      }
    }
  }
}

test "lines sit beside their own arrow, between their group's dividers" {
  bands = draw(example_plan(), atrium_sign).bands
  expect bands[2].rows.map(((_, row)) => (row.y, row.height))
    == [(239, 118), (363, 118), (487, 118), (611, 118)]
  expect bands[2].marks.has(:symbol(:left, Area { x: 30, y: 248, width: 100, height: 100 }, :white))
  expect bands[3].marks[0] == :box(Area { x: 0, y: 746, width: 900, height: 2 }, :divider)
  expect bands[3].marks.has(:words("Cafétéria", 730, 864, 46, :second_language, true))
}
