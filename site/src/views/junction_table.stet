// The list of every junction, on every level.
import fields
import extra/data_table
import ../rules/compass { Heading }
import ../rules/parts { Junction, JunctionId, Spot }
import ../state/project
import ../state/workspace

data Row { number: Int, name: Text, level: Int, corridors: Text, signs: Text }
pub Row is fields.Fields

fn row_for(id: JunctionId, junction: Junction) -> Row {
  walks = project.survey.signage.atlas.exits(id).filter(way => way.ride() is none)
  Row {
    number: Int(id),
    name: junction.name,
    level: junction.level,
    corridors: listed(Heading.all.filter(side => walks.any(way => way.from.side == side))),
    signs: listed(Heading.all.filter(side => project.plan.signs.has(Spot { junction: id, side }))),
  }
}

fn listed(sides: [Heading]) -> Text { sides.map(side => side.short).join(", ") }

pub view JunctionTable() {
  live rows = project.plan.junctions.map(row_for)
  live columns = [
    data_table.column("name", "Junction"),
    data_table.column("number", "No."),
    data_table.column("level", "On level"),
    data_table.column("corridors", "Corridors run", sortable: false),
    data_table.column("signs", "Signs face", sortable: false),
  ]

  live table = data_table.table(@rows, row => "{row.number}", @columns, is_paged: false)

  <data_table.Table table={@table} label="Junctions" empty="There are no junctions yet.">
    view cell(row, field) {
      if field == "name" {
        id = JunctionId(row.number)
        <button
          class="link row-link"
          aria-label="Edit {row.name}"
          aria-current={workspace.junction == id}
          on.click={
            workspace.choose_junction(id)
            Window.scroll_into_view("side")
          }
        >
          {row.name}
        </button>
      } else {
        "{@table.cell_text(row, field)}"
      }
    }
  </data_table.Table>
}
