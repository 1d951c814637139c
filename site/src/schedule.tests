import ./artwork/drawing { Area, Band, drawing_of }
import ./rules/fixtures {
  crossroads, lifts, lobby, shop, step_free_to_maternity, to_blue_zone, to_elevator, to_maternity,
  to_pharmacy, towers, two_storeys,
}
import ./rules/generated { hospital }
import ./rules/parts { Junction, JunctionId, Wording }
import ./rules/signage { Signage }

fn rows_of(plan: Plan) -> List<Text> {
  text = schedule_csv(plan, Signage(plan).panels.values())
  csv.rows(text, ',').map(row => row.join("|"))
}

test "the schedule names all eight arrows as the reader sees them" {
  rows = rows_of(crossroads())
  expect rows.size == 1 + 8 * 8
  expect rows.filter(row => row.starts_with("J1-W|")) == [
    "J1-W|Hall|1|west|straight ahead|Ward 90|Unité 90|step-free|",
    "J1-W|Hall|1|west|bear left|Ward 45|Unité 45|step-free|",
    "J1-W|Hall|1|west|left|Ward 0|Unité 0|step-free|",
    "J1-W|Hall|1|west|sharp left|Ward 315|Unité 315|step-free|",
    "J1-W|Hall|1|west|bear right|Ward 135|Unité 135|step-free|",
    "J1-W|Hall|1|west|right|Ward 180|Unité 180|step-free|",
    "J1-W|Hall|1|west|sharp right|Ward 225|Unité 225|step-free|",
    "J1-W|Hall|1|west|turn back|Ward 270|Unité 270|step-free|",
  ]
}

test "the schedule has rides, stairs and what's left off, in its own columns whichever is first" {
  var plan = two_storeys()
  plan.is_french_first = each(false, true)
  plan.unjoin(lobby, shop)
  plan.put_sign(Spot { junction: lobby, side: :south }, [to_pharmacy, to_blue_zone])
  plan.put_sign(Spot { junction: lifts, side: :south }, [step_free_to_maternity, to_elevator])
  plan.put_sign(Spot { junction: shop, side: :west }, [to_pharmacy, to_maternity])
  expect rows_of(plan) == [
    "Sign|Junction|Level|Faces|Arrow|English|French|Route|Symbols",
    "J2-S|Hall|1|south|straight ahead|Blue Zone|Zone bleue|stairs|Blue Zone; stairs",
    "J2-S|Hall|1|south|left off|Pharmacy|Pharmacie|none|",
    "J3-S|Hall|1|south|left|Elevator A · Levels 1, 2|Ascenseur A · Niveaux 1, 2|step-free|elevator",
    "J3-S|Hall|1|south|left, by elevator to level 2|Maternity|Maternité|step-free|Blue Zone; wheelchair",
    "J4-W|Hall|1|west|here|Pharmacy|Pharmacie|step-free|",
    "J4-W|Hall|1|west|left off|Maternity|Maternité|none|",
  ]
}

test "an elevator's levels are in one cell with its name, under its own language" {
  var plan = towers()
  plan.is_french_first = true
  expect rows_of(plan).has(
    "J2-S|Lobby|1|south|right|Elevator B · Levels 1, 2|Ascenseur B · Niveaux 1, 2|step-free|elevator"
  )
}

test "levels below ground aren't marked as if they were formulas" {
  var plan = towers()
  for (id, level) in [(JunctionId(4), -3), (JunctionId(6), -1)] {
    plan.replace_junction(id, Junction {
      ..plan.junctions[id],
      level,
      stop: plan.junctions[lifts].stop,
    })
  }

  expect rows_of(plan)[1..3] == [
    "J2-S|Lobby|1|south|left|Elevator A · Levels -3, -1, 1, 2|Ascenseur A · Niveaux -3, -1, 1, 2|step-free|elevator",
    "J2-S|Lobby|1|south|left off|Elevator B|Ascenseur B|none|",
  ]
}

// The words that are drawn in one row of a band, from the top, and the names of its symbols.
fn drawn_in(band: Band, row: Area) -> (List<Text>, List<Text>) {
  var words = List<Text>(), symbols = List<Text>()
  for mark in band.marks {
    match mark {
      :words(text, x, y, _, _, _) if holds(row, x, y) => words.push(text)
      :symbol(symbol, area, _) if holds(row, area.x, area.y) => symbols.push(match symbol {
        :circle => "Blue Zone"
        :triangle => "Laurier Pavilion"
        else => symbol.name
      })
      else => {}
    }
  }

  (words, symbols)
}

fn holds(row: Area, x: Int, y: Int) -> Bool {
  row.x <= x < row.x + row.width and row.y <= y < row.y + row.height
}

test "the schedule and the drawings agree on every line's words and symbols" (
  seed: u64,
  is_french_first: Bool,
) {
  var plan = hospital(seed)
  plan.is_french_first = is_french_first
  plan.zone_wordings[:green] = Wording { english: "Laurier Pavilion", french: "Pavillon Laurier" }
  for _, panel in Signage(plan).panels {
    var drawn = List<(Text, Text, Text)>()
    for band in drawing_of(plan, panel).bands {
      for (_, area) in band.rows {
        (words, symbols) = drawn_in(band, area)
        [english, french] = (if is_french_first { words.reversed() } else { words })
          else panic("a row has two languages")
        drawn.push((english, french, symbols.join("; ")))
      }
    }

    rows = csv.rows(schedule_csv(plan, [panel]), ',')[1..].filter(cells => cells[4] != "left off")
    expect rows.map(cells => (cells[5], cells[6], cells[8..].join("|"))) == drawn
  }
}
