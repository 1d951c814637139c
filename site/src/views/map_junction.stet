// One junction on the map, with its doors, its signs and its label.
import ../rules/compass { Heading }
import ../rules/parts { Junction, JunctionId, Spot }
import ../state/project
import ../state/sketch
import ../state/workspace
import ./map_layout { degrees, label_side, offset, position_of }

pub view JunctionMarker(id: JunctionId, junction: Junction, is_chosen: Bool, on.choose) {
  live at = position_of(junction.point)
  live sides = workspace.sides_of(id)
  live has_gap = project.survey.gaps.any((gap, _) => gap.at.junction == id)

  <g transform="translate({@at.x} {@at.y})">
    if junction.entrance is some(side) {
      <path class="entrance" transform="rotate({degrees(side)})" d="M0-33L15-54H-15z"/>
    }
    if junction.stop is some(stop) {
      car = offset(stop.doors, 48.0)
      <g class="elevator" transform="translate({car.x} {car.y})">
        <rect x="-21" y="-15" width="42" height="30" rx="5"/>
        <path d="M-15-2l5-7 5 7zM-15 2l5 7 5-7z"/>
        <text x="8" y="6">{stop.elevator.letter}</text>
      </g>
    }
    <Label id={id} junction={junction} side={label_side(@sides)}/>
    for side in @sides if project.plan.signs.has(Spot { junction: id, side }) {
      <SignMarker spot={Spot { junction: id, side }}/>
    }
    <g
      class="junction"
      class.has-gap={@has_gap}
      class.movable={sketch.can_drag}
      role="button"
      tabindex="0"
      aria-label="Junction {Int(id)}, {junction.name}{if @has_gap { ", where a trail breaks" } else { "" }}"
      aria-pressed={is_chosen}
      on.click={on.choose()}
      on.pointerdown={
        // The map would pan if it heard this press.
        event.stop_propagation()
        if sketch.can_drag and event.button == 0 { sketch.grab(id) }
      }
      // Having this handler makes the marker capture the pointer, so it hears the release wherever
      // that happens. The moves themselves bubble up to the map, which follows them.
      on.pointermove={}
      on.pointerup={sketch.release()}
      on.pointercancel={sketch.cancel_drag()}
      on.keydown.enter={on.choose()}
      on.keydown.space.prevent={on.choose()}
    >
      <circle r="15"/>
      <text y="5">"{Int(id)}"</text>
    </g>
  </g>
}

// It's a bar across the corridor, with a point on the side that's read. The keys reach a sign by
// way of its junction.
view SignMarker(spot: Spot) {
  <g
    class="sign"
    role="presentation"
    class.inert={sketch.is_drawing}
    class.chosen={workspace.tab == :signs and workspace.spot == spot}
    data-code={spot.code()}
    transform="rotate({degrees(spot.side)})"
    on.click={workspace.open_sign(spot)}
  >
    <rect x="-16" y="-38" width="32" height="20"/>
    <path d="M-14-21H14V-28H5L0-34-5-28H-14z"/>
  </g>
}

// A junction that has destinations is labelled with those, in place of its own name.
view Label(id: JunctionId, junction: Junction, side: Heading) {
  live names = project.plan.destinations.filter_map((_, it) => {
    if it.junction == id { copy it.wording.english } else { none }
  })

  live at = offset(side, if side.eastward == 0 { 34.0 } else { 46.0 })

  <text
    class="label"
    class.destination={not @names.is_empty()}
    x={@at.x * 0.7}
    y={@at.y + 6.0}
    text-anchor={match side.eastward {
      0 => "middle"
      1 => "start"
      else => "end"
    }}
  >
    match @names[..] {
      [] => "{junction.name}"
      [name] => "{name}"
      [name, ..] => "{name} +{@names.size - 1}"
    }
  </text>
}
