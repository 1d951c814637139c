// The fields of one junction. Each is saved as soon as it's changed.
import icons { Icon }
import widgets/toasts
import ../rules/building
import ../rules/compass { Heading, Point, max_metres }
import ../rules/parts {
  Elevator, Junction, JunctionId, Level, Stop, Zone, max_name_length, name_from,
}
import ../state/project
import ../state/workspace

fn save(id: JunctionId, junction: Junction) {
  project.change(plan => plan.replace_junction(id, junction))
}

pub view JunctionFields(id: JunctionId, junction: Junction) {
  fn rename(typed: Str) {
    name = name_from(typed) else return toasts.show("A junction needs a name.", kind: :warning)
    save(id, Junction { ..junction, name })
  }

  fn move_to_level(level: Level) {
    before = copy project.plan.corridors
    save(id, Junction { ..junction, level })
    if project.plan.corridors != before {
      toasts.show(
        "Its corridors to other levels are now marked as stairs. Untick any that's a ramp.",
        kind: :warning,
      )
    }
  }

  <div class="fields">
    <label class="whole">
      "Name" <input maxlength={max_name_length} value="{junction.name}" on.change={rename(value)}/>
    </label>
    <label>
      "Level"
      <input
        type="number"
        min="-9"
        max="99"
        value={junction.level}
        on.change={move_to_level(value)}
      />
    </label>
    <label>
      "East (m)"
      <input
        type="number"
        min={-max_metres}
        max={max_metres}
        value={junction.point.east}
        on.change={save(id, Junction {
          ..junction,
          point: Point { ..junction.point, east: value },
        })}
      />
    </label>
    <label>
      "North (m)"
      <input
        type="number"
        min={-max_metres}
        max={max_metres}
        value={junction.point.north}
        on.change={save(id, Junction {
          ..junction,
          point: Point { ..junction.point, north: value },
        })}
      />
    </label>
    <label>
      "Zone"
      <select value={junction.zone} on.change={save(id, Junction { ..junction, zone: value })}>
        <option value="">"None"</option>
        for zone in Zone.all {
          <option value={zone.name}>{project.plan.zone_wording(zone).english}</option>
        }
      </select>
    </label>
    <label>
      "Street doors"
      <select
        value={junction.entrance}
        on.change={save(id, Junction { ..junction, entrance: value })}
      >
        <option value="">"None"</option>
        <Sides/>
      </select>
    </label>
    <ElevatorFields id={id} junction={junction}/>
  </div>
}

pub view Sides() {
  for side in Heading.all { <option value={side.name}>{side.label}</option> }
}

view ElevatorFields(id: JunctionId, junction: Junction) {
  fn choose(elevator: Elevator?) {
    save(id, Junction {
      ..junction,
      stop: elevator.map(it => building.stop_for(project.plan, id, it)),
    })
  }

  <label>
    "Elevator"
    <select value={junction.stop?.elevator} on.change={choose(value)}>
      <option value="">"None"</option>
      for elevator in Elevator.all { <option value={elevator.name}>{elevator.letter}</option> }
    </select>
  </label>
  if junction.stop is some(stop) {
    <label>
      "Elevator doors"
      <select
        value={stop.doors}
        on.change={save(id, Junction { ..junction, stop: Stop { ..stop, doors: value } })}
      >
        <Sides/>
      </select>
    </label>
    <button
      class="two-thirds"
      on.click={workspace.build(plan => building.add_landing(edit plan, id))}
    >
      <Icon name={icons.plus}/>"Add a landing on top"
    </button>
  }
}
