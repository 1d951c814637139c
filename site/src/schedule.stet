// The message schedule, which is a spreadsheet with a row for each line of each sign.
import csv
import ./artwork/legends { legend_for }
import ./artwork/symbols { Symbol, zone_symbol }
import ./rules/panels { Line, Panel, wording_of }
import ./rules/parts { Spot, Zone }
import ./rules/plan { Plan }
import ./sentences { pointer_label }

pub fn schedule_csv(plan: Plan, panels: [Panel]) -> Text {
  var sheet = csv.Writer.for_people(',')
  sheet.write_row([
    "Sign", "Junction", "Level", "Faces", "Arrow", "English", "French", "Route", "Symbols",
  ])
  for panel in panels {
    for line in panel.lines() {
      sheet.write_row(sign_cells(plan, panel.spot) + line_cells(plan, line))
    }

    for block in panel.left_off {
      wording = wording_of(plan, block.subject)
      sheet.write_row(
        sign_cells(plan, panel.spot) + ["left off", wording.english, wording.french, "none", ""]
      )
    }
  }

  // Without this mark, Excel would garble the accents.
  "\u{feff}{sheet.take_text()}"
}

fn sign_cells(plan: Plan, spot: Spot) -> List<Text> {
  junction = plan.junctions[spot.junction]
  [spot.code(), junction.name, "{junction.level}", spot.side.label]
}

// The words and symbols come from the legend that the line is drawn from.
fn line_cells(plan: Plan, line: Line) -> List<Text> {
  legend = legend_for(plan, line)
  (first, second) = (legend.words.first, legend.words.second)
  (english, french) = if plan.is_french_first { (second, first) } else { (first, second) }
  route = if line.has_stairs { "stairs" } else { "step-free" }
  symbols = legend.tiles.map(tile => symbol_name(plan, tile.symbol))
  [pointer_label(line.pointer), english, french, route, symbols.join("; ")]
}

fn symbol_name(plan: Plan, symbol: Symbol) -> Text {
  zone = Zone.all.first_where(it => zone_symbol(it) == symbol) else return symbol.name
  plan.zone_wording(zone).english
}
