// Every trail at a glance, with a row for each destination and a column for each entrance.
import fields
import icons { Icon }
import extra/data_table
import ../rules/parts { DestinationId, Spot }
import ../rules/trails { Trail, Visit, entrances_of }
import ../sentences
import ../state/project
import ../state/walk
import ./panel_drawing { Pictogram }

data Row { number: Int, name: Text }
pub Row is fields.Fields

pub view TrailTable() {
  live entrances = entrances_of(project.plan)
  live rows =
    project.plan.destinations.map((id, it) => Row { number: Int(id), name: it.wording.english })
  live columns = [data_table.column("name", "Destination")] + @entrances.map(entrance => {
    data_table.column(
      entrance.code(),
      project.plan.junctions[entrance.junction].name,
      has_data: false,
    )
  })

  live table = data_table.table(@rows, row => "{row.number}", @columns, is_paged: false)

  <data_table.Table table={@table} label="Trails">
    view cell(row, field) {
      if @entrances.first_where(entrance => entrance.code() == field) is some(entrance) {
        <Cell entrance={entrance} destination={DestinationId(row.number)}/>
      } else {
        "{row.name}"
      }
    }
  </data_table.Table>
}

view Cell(entrance: Spot, destination: DestinationId) {
  <span class="pair">
    for is_step_free in [false, true] {
      if project.survey.trail(Visit { entrance, destination, is_step_free }) is some(trail) {
        <Chip trail={trail}/>
      }
    }
  </span>
}

view Chip(trail: Trail) {
  live label = sentences.trail_label(project.plan, trail)

  <button
    class="plain verdict"
    class.lost={trail.trouble is not none}
    aria-label={@label}
    data-tip={@label}
    aria-pressed={walk.trail?.visit == trail.visit}
    on.click={
      walk.open(trail)
      Window.scroll_into_view("side")
    }
  >
    if trail.visit.is_step_free {
      <Pictogram symbol={:wheelchair}/>
    } else {
      <Icon name={icons.footprints}/>
    }
    <Icon name={if trail.trouble is none { icons.check } else { icons.x }}/>
  </button>
}
