// The tab in which destinations are named and placed.
import fields
import extra/data_table
import ../rules/parts { Destination, DestinationId }
import ../state/project
import ./destination_form { DestinationForm }
import ./floor_map { FloorMap }

data Row { number: Int, english: Text, french: Text, junction: Text, level: Int, zone: Text }
pub Row is fields.Fields

fn row_for(id: DestinationId, destination: Destination) -> Row {
  junction = project.plan.junctions[destination.junction]
  Row {
    number: Int(id),
    english: destination.wording.english,
    french: destination.wording.french,
    junction: junction.name,
    level: junction.level,
    zone: if junction.zone is some(zone) { project.plan.zone_wording(zone).english } else { "" },
  }
}

pub view DestinationsTab() {
  <div class="workbench with-form">
    <FloorMap
      hint="Choose the junction that the destination is at."
      chosen={destination_form.junction}
      on.junction={destination_form.choose_junction(value)}
      on.level={destination_form.show_level(value)}
    ></FloorMap>
    <section class="side" aria-label="Destination" tabindex="-1"><DestinationForm/></section>
    <section class="listing">
      <hgroup>
        <h2>"Advertised destinations"</h2>
        <p>"Each of these has to be found from every entrance."</p>
      </hgroup>
      <DestinationTable/>
    </section>
  </div>
}

view DestinationTable() {
  live rows = project.plan.destinations.map(row_for)
  live columns = [
    data_table.column("english", "English"),
    data_table.column("french", "French"),
    data_table.column("junction", "Junction"),
    data_table.column("level", "On level"),
    data_table.column("zone", "Zone"),
  ]

  live table = data_table.table(@rows, row => "{row.number}", @columns, is_paged: false)

  <data_table.Table
    table={@table}
    label="Advertised destinations"
    empty="There are no destinations yet."
  >
    view cell(row, field) {
      id = DestinationId(row.number)
      match field {
        "english" => <button
          class="link row-link"
          aria-label="Edit {row.english}"
          aria-current={destination_form.editing == id}
          on.click={destination_form.begin_editing(id)}
        >
          {row.english}
        </button>
        "french" => <span lang="fr-CA">{row.french}</span>
        else => "{@table.cell_text(row, field)}"
      }
    }
  </data_table.Table>
}
