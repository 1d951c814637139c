// The tab in which the building is laid out.
import icons { Icon }
import ../rules/building
import ../state/project
import ../state/sketch
import ../state/workspace
import ./corridor_list { CorridorList }
import ./floor_map { FloorMap }
import ./junction_fields { JunctionFields }
import ./junction_table { JunctionTable }

fn add_junction() {
  level = workspace.level
  workspace.build(plan => building.add_lone_junction(edit plan, level))
}

fn hint() -> Str {
  if not sketch.is_drawing {
    return "Choose a junction to change it, or drag it to move it."
  }

  if workspace.junction is none {
    return "Click the floor to start a corridor, or a junction to start from."
  }

  "Click the floor or another junction to run a corridor there. Escape stops."
}

pub view CorridorsTab() {
  <div class="workbench with-form">
    <FloorMap
      hint={hint()}
      chosen={workspace.junction}
      on.junction={sketch.click_junction(value)}
      on.level={workspace.show_level(value)}
    >
      view tools() {
        <button class="pen" aria-pressed={sketch.is_drawing} on.click={sketch.toggle_pen()}>
          <Icon name={icons.pen_line}/>"Draw corridors"
        </button>
      }
    </FloorMap>
    <section id="side" class="side" aria-label="Junction" tabindex="-1">
      if workspace.junction is some(id) {
        junction = project.plan.junctions[id]
        <header>
          <h2>"Junction {Int(id)}"</h2>
          <button class="ghost" on.click={project.change(plan => plan.remove_junction(id))}>
            <Icon name={icons.trash_2}/>"Remove junction"
          </button>
        </header>
        <JunctionFields id={id} junction={junction} key={id}/>
        <CorridorList id={id} junction={junction} key={id}/>
      } else {
        <p class="empty">"Choose a junction on the map or in the list, or add a new one."</p>
      }
    </section>
    <section class="listing">
      <header class="title-row">
        <h2>"Junctions"</h2>
        <button on.click={add_junction()}><Icon name={icons.plus}/>"New junction"</button>
      </header>
      <JunctionTable/>
    </section>
  </div>
}
