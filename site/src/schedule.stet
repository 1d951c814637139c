// The message schedule, which is a spreadsheet with a row for each line of each sign.
import csv
import ./rules/panels { Panel, wording_of }
import ./rules/parts { Spot, Wording }
import ./rules/plan { Plan }
import ./sentences { pointer_label }

pub fn schedule_csv(plan: Plan, panels: [Panel]) -> Text {
  var sheet = csv.Writer.for_people(',')
  sheet.write_row(["Sign", "Junction", "Level", "Faces", "Arrow", "English", "French", "Route"])
  for panel in panels {
    for line in panel.lines() {
      route = if line.has_stairs { "stairs" } else { "step-free" }
      sheet.write_row(row(plan, panel.spot, pointer_label(line.pointer), line.wording, route))
    }

    for block in panel.left_off {
      sheet.write_row(row(plan, panel.spot, "left off", wording_of(plan, block.subject), "none"))
    }
  }

  // Without this mark, Excel would garble the accents.
  "\u{feff}{sheet.take_text()}"
}

fn row(plan: Plan, spot: Spot, arrow: Str, wording: Wording, route: Str) -> List<Text> {
  junction = plan.junctions[spot.junction]
  [
    spot.code(),
    junction.name,
    "{junction.level}",
    spot.side.label,
    arrow,
    wording.english,
    wording.french,
    route,
  ]
}
