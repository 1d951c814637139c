// Draws the trail that's being walked on the map.
import ../rules/parts { JunctionId }
import ../rules/trails { Trail }
import ../state/project
import ../state/walk
import ../state/workspace
import ./map_layout { Position, degrees, position_of }

fn place(id: JunctionId) -> Position { position_of(project.plan.junctions[id].point) }

fn is_in_view(id: JunctionId) -> Bool { project.plan.junctions[id].level == workspace.level }

pub view TrailOverlay(trail: Trail) {
  <g class="trail" aria-hidden="true">
    for index, step in trail.steps if step.way.ride() is none key index {
      (from, to) = (step.way.from.junction, step.way.to.junction)
      if is_in_view(from) or is_in_view(to) {
        <line
          class.walked={index < walk.position}
          x1={place(from).x}
          y1={place(from).y}
          x2={place(to).x}
          y2={place(to).y}
        />
      }
    }
    if walk.spot is some(spot) and is_in_view(spot.junction) {
      at = place(spot.junction)
      <g class="visitor" style.translate="{at.x}px {at.y}px">
        <circle r="27"/>
        <path
          d="M0 0L-38-60A71 71 0 0 1 38-60z"
          transform="rotate({degrees(spot.side.opposite())})"
        />
      </g>
    }
  </g>
}
