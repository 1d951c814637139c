// The message schedule, which is a spreadsheet with a row for each line of each sign.
import csv
import ./rules/panels { Panel, wording_of }
import ./rules/plan { Plan }
import ./sentences { pointer_label }

pub fn schedule_csv(plan: Plan, panels: [Panel]) -> Text {
  var sheet = csv.Writer.for_people(',')
  sheet.write_row(["Sign", "Junction", "Level", "Faces", "Arrow", "English", "French", "Route"])
  for panel in panels {
    junction = plan.junctions[panel.spot.junction]
    sign: List<Text> = [panel.spot.code(), junction.name, "{junction.level}", panel.spot.side.label]
    for line in panel.lines() {
      route = if line.has_stairs { "stairs" } else { "step-free" }
      sheet.write_row(
        sign + [pointer_label(line.pointer), line.wording.english, line.wording.french, route]
      )
    }

    for block in panel.left_off {
      wording = wording_of(plan, block.subject)
      sheet.write_row(sign + ["left off", wording.english, wording.french, "none"])
    }
  }

  // Without this mark, Excel would garble the accents.
  "\u{feff}{sheet.take_text()}"
}
