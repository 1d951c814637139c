// The corridors that leave one junction, and a form to add another.
import icons { Icon }
import widgets/toasts
import ../rules/building
import ../rules/compass { Heading, distance }
import ../rules/parts { Corridor, Junction, JunctionId, Level }
import ../rules/ways { Way }
import ../state/project
import ../state/workspace
import ./junction_fields { Sides }

type Length = Int where 1 <= it <= 2000, "A corridor is from 1 to 2000 m long."

pub view CorridorList(id: JunctionId, junction: Junction) {
  live walks = project.survey.signage.atlas.exits(id)
    .filter(way => way.ride() is none)
    .sorted_by(way => Int(way.from.side))

  <div class="stack">
    <h3>"Corridors from here"</h3>
    if @walks.is_empty() { <p class="muted">"There are none yet."</p> }
    <ul class="corridors" tabindex="-1">
      for way in @walks key way.to.junction { <CorridorRow way={way} start={junction}/> }
    </ul>
    <NewCorridor id={id} junction={junction}/>
  </div>
}

view CorridorRow(way: Way, start: Junction) {
  live end = project.plan.junctions[way.to.junction]
  live climb = if @end.level == start.level {
    ""
  } else if way.means == :stairs {
    ", to level {@end.level}"
  } else {
    ", ramp to level {@end.level}"
  }

  <li>
    <span class="heading">{way.from.side.short}</span>
    <span class="far-end">
      <button class="link" on.click={workspace.choose_junction(way.to.junction)}>
        {@end.name}
      </button>
      " "
      <small>"{distance(start.point, @end.point)} m{@climb}"</small>
    </span>
    <label>
      <input
        type="checkbox"
        aria-label="Stairs to {@end.name}"
        checked={way.means == :stairs}
        on.change={project.change(
          plan => plan.set_stairs(way.from.junction, way.to.junction, checked)
        )}
      />
      "Stairs"
    </label>
    <button
      class="ghost icon small"
      aria-label="Remove the corridor to {@end.name}"
      on.click={project.change(plan => plan.unjoin(way.from.junction, way.to.junction))}
    >
      <Icon name={icons.x}/>
    </button>
  </li>
}

fn warn_of_length() {
  toasts.show("Give a length and a level that stay on the plan.", kind: :warning)
}

view NewCorridor(id: JunctionId, junction: Junction) {
  var chosen_number: Int? = none
  var heading = Heading.north
  var length: Length? = 20
  var climb = 0
  var chosen_stairs: Bool? = none

  live others = project.plan.junctions.filter((other, _) => {
    other != id and not project.plan.are_joined(id, other)
  })

  live target: JunctionId? = if @chosen_number is some(n) and @others.has(JunctionId(n)) {
    JunctionId(n)
  } else {
    none
  }

  live end_level: Int = if @target is some(other) {
    @others[other].level
  } else {
    junction.level + @climb
  }

  // A change of level is taken to be stairs, since a ramp that isn't there would strand someone.
  live has_stairs = @chosen_stairs else (@end_level != junction.level)

  fn join(other: JunctionId) {
    corridor = Corridor { from: id, to: other, has_stairs: @has_stairs }
    if project.change(plan => plan.join(corridor)) {
      (@chosen_number, @chosen_stairs) = (none, none)
    }
  }

  fn extend() {
    metres = @length else return warn_of_length()
    point = junction.point.toward(@heading, metres) else return warn_of_length()
    level = Level.of(@end_level) else return warn_of_length()
    workspace.build(plan => building.extend(edit plan, id, level, point, @has_stairs))
  }

  <form class="fields" on.submit={if @target is some(other) { join(other) } else { extend() }}>
    <label class="whole">
      "Add a corridor to"
      <select value={@target.map(it => Int(it))} on.change={@chosen_number = value}>
        <option value="">"A new junction"</option>
        for other, it in @others key other {
          <option value="{Int(other)}">"{Int(other)}. {it.name}, level {it.level}"</option>
        }
      </select>
    </label>
    if @target is none {
      <label>"Heading" <select value={edit @heading}><Sides/></select></label>
      <label>"Length (m)" <input inputmode="numeric" value={edit @length}/></label>
      <label>
        "Ends on"
        <select value={edit @climb}>
          <option value="0">"This level"</option>
          <option value="1">"One up"</option>
          <option value="-1">"One down"</option>
        </select>
      </label>
    }
    <div class="whole title-row">
      <label>
        <input type="checkbox" checked={@has_stairs} on.change={@chosen_stairs = checked}/>
        "It has stairs"
      </label>
      <button class="primary"><Icon name={icons.plus}/>"Add corridor"</button>
    </div>
  </form>
}
