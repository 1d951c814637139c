// The map of one level, with its corridors, junctions and signs.
import extra/zoomable { Zoomable }
import ../artwork/symbols { zone_ink }
import ../rules/compass { Point }
import ../rules/geometry { Place }
import ../rules/parts { Corridor, JunctionId, Level }
import ../rules/plan { Plan }
import ../state/project
import ../state/sketch
import ../state/workspace
import ./map_junction { JunctionMarker }
import ./map_layout { corridor_units, frame_of, position_of }

// It shows the level of the junction that's `chosen`, and tells its tab when another junction or a
// level is clicked. `children` are drawn over the corridors and under the junctions.
pub view FloorMap(
  hint: Str,
  chosen: JunctionId?,
  on.junction: JunctionId,
  on.level: Level,
  children: view(),
  tools: view(),
) {
  var frame = frame_of(project.plan)

  // A click's own position is cut to whole pixels, which can take it off a corridor's edge.
  var pressed: Place? = none

  live shown = workspace.level_showing(chosen)
  live fitted_frame = frame_of(project.plan)

  // While corridors are being drawn, the map stays still under the pen for as long as they fit.
  task refit {
    restart on @fitted_frame, sketch.is_drawing

    if not (sketch.is_drawing and @frame.holds(project.plan)) { @frame = @fitted_frame }
  }

  fn place_under(pointer: PointerEvent) -> Place? {
    @frame.place_at(pointer.x / pointer.width, pointer.y / pointer.height)
  }

  <section class="floor-map" aria-label="Map">
    <header>
      <div class="segmented" role="group" aria-label="Level">
        for level in workspace.levels {
          <button aria-pressed={level == @shown} on.click={on.level(level)}>"Level {level}"</button>
        }
      </div>
      tools()
      <p>{hint}</p>
    </header>
    <Zoomable label="Map of level {@shown}">
      <svg
        id="map"
        viewBox="{@frame.left} {@frame.top} {@frame.width} {@frame.height}"
        class.drawing={sketch.is_drawing}
        on.pointermove={sketch.point_at(place_under(event))}
        on.pointerleave={sketch.point_at(none)}
      >
        <defs>
          <pattern
            id="grid"
            x="-12.5"
            y="-12.5"
            width="25"
            height="25"
            patternUnits="userSpaceOnUse"
          >
            <circle cx="12.5" cy="12.5" r="1.1"/>
          </pattern>
        </defs>
        <rect
          class="ground"
          role="presentation"
          on.pointerdown={@pressed = place_under(event)}
          on.click={if @pressed is some(place) { sketch.click_floor(place) }}
          x={@frame.left}
          y={@frame.top}
          width={@frame.width}
          height={@frame.height}
        />
        <g
          class="north"
          transform="translate({@frame.left + 34} {@frame.top + 36})"
          aria-hidden="true"
        >
          <path d="M0-18L9 10 0 4-9 10z"/>
          <text y="30">"N"</text>
        </g>
        <Floor plan={sketch.plan} level={@shown}/>
        if sketch.pen_point is some(point) { <Pen point={point}/> }
        children()
        for id, junction in sketch.plan.junctions if junction.level == @shown key id {
          <JunctionMarker
            id={id}
            junction={junction}
            is_chosen={chosen == id}
            on.choose={on.junction(id)}
          />
        }
      </svg>
    </Zoomable>
  </section>
}

// Shows the junction and the corridor that a click would add.
view Pen(point: Point) {
  live to = position_of(point)

  <g class="pen inert">
    if workspace.junction is some(id) {
      from = position_of(project.plan.junctions[id].point)
      <line x1={from.x} y1={from.y} x2={@to.x} y2={@to.y}/>
    }
    <circle cx={@to.x} cy={@to.y} r="12"/>
  </g>
}

fn outline(plan: Plan, corridors: [Corridor]) -> Text {
  corridors
    .map(corridor => {
      from = position_of(plan.junctions[corridor.from].point)
      to = position_of(plan.junctions[corridor.to].point)
      "M{from.x} {from.y}L{to.x} {to.y}"
    })
    .join("")
}

view Floor(plan: Plan, level: Level) {
  fn is_on_level(id: JunctionId) -> Bool { plan.junctions[id].level == level }

  live corridors = plan.corridors.filter(it => is_on_level(it.from) or is_on_level(it.to))

  <g class="inert" aria-hidden="true">
    <path class="other-levels" d={outline(plan, plan.corridors)}/>
    for id, junction in plan.junctions if is_on_level(id) key id {
      if junction.zone is some(zone) {
        at = position_of(junction.point)
        <circle class="zone" cx={at.x} cy={at.y} r="62" fill={zone_ink(zone).colour}/>
      }
    }
    <path class="walls" stroke-width={corridor_units} d={outline(plan, @corridors)}/>
    <path class="floor" d={outline(plan, @corridors)}/>
    <path class="treads" d={outline(plan, @corridors.filter(it => it.has_stairs))}/>
    for i, corridor in @corridors key i {
      for end in [corridor.from, corridor.to] if not is_on_level(end) {
        at = position_of(plan.junctions[end].point)
        <g class="landing" transform="translate({at.x} {at.y})">
          <rect x="-60" y="-15" width="120" height="30" rx="6"/>
          <text y="5">
            "{if corridor.has_stairs { "Stairs" } else { "Ramp" }} to level {plan.junctions[end].level}"
          </text>
        </g>
      }
    }
  </g>
}
