// What someone sees on coming into a junction: the sign overhead, and the ways out below it, turned
// so that straight ahead is up.
import unicode
import ../artwork/drawing { drawing_of }
import ../rules/compass { Arrow, Heading, arrow_for }
import ../rules/parts { Spot }
import ../rules/visitor { Step }
import ../rules/ways { Way }
import ../sentences
import ../state/project
import ./panel_drawing { PanelDrawing }

const longest_label = 17

// `step` is what a visitor does next from here, if one is being followed.
pub view Hallway(spot: Spot, step: Step? = none) {
  <figure class="hallway">
    if project.survey.signage.panels.get(spot) is some(panel) {
      <div class="hanging">
        <PanelDrawing
          drawing={drawing_of(project.plan, panel)}
          label={sentences.panel_label(panel)}
          followed={step?.line?.block}
        />
      </div>
    } else {
      <div class="bare">"No sign faces this way"</div>
    }
    <Exits spot={spot} taken={step?.way.from.side}/>
    <figcaption>"As seen walking {spot.side.opposite().label}"</figcaption>
  </figure>
}

fn exit_label(way: Way) -> Text {
  if way.ride() is not none { return "Elevator" }
  if way.means == :stairs { return "Stairs" }
  unicode.truncate(project.plan.junctions[way.to.junction].name, longest_label, "…")
}

view Exits(spot: Spot, taken: Heading?) {
  live exits = project.survey.signage.atlas.exits(spot.junction)
  live sides =
    Heading.all.filter(side => side == spot.side or @exits.any(way => way.from.side == side))

  fn turn(side: Heading) -> Int { Int(arrow_for(spot.side, side)) * 45 }

  <svg class="exits" viewBox="-150 -72 300 136" aria-hidden="true">
    // The floor is squashed, so that it seems to lie flat.
    <g transform="scale(1 0.42)">
      for side in @sides {
        <path class="walls" d="M0 0V-125" transform="rotate({turn(side)})"/>
      }
      for side in @sides {
        <path class="floor" d="M0 18V-127" transform="rotate({turn(side)})"/>
      }
      for i, way in @exits if way.means == :stairs key i {
        <path class="treads" d="M0-40V-125" transform="rotate({turn(way.from.side)})"/>
      }
      if taken is some(side) {
        <path class="taken" d="M0 0V-105M-13-85L0-108 13-85" transform="rotate({turn(side)})"/>
      }
    </g>
    for side in @sides if side != spot.side {
      if @exits.first_where(way => way.from.side == side) is some(way) {
        (x, y) = label_position(arrow_for(spot.side, side))
        <text
          x={x}
          y={y}
          data-arrow={arrow_for(spot.side, side).name}
          text-anchor={if x < 0 { "start" } else if x > 0 { "end" } else { "middle" }}
        >
          {exit_label(way)}
        </text>
      }
    }
    <g class="reader"><circle cy="22" r="7"/><path d="M-12 56V43a12 12 0 0 1 24 0v13z"/></g>
  </svg>
}

table label_position(arrow: Arrow) -> (Int, Int) {
  :ahead       => (0, -60)
  :ahead_right => (144, -47)
  :right       => (144, -14)
  :back_right  => (144, 58)
  :back        => (0, 58)
  :back_left   => (-144, 58)
  :left        => (-144, -14)
  :ahead_left  => (-144, -47)
}

test "an exit is labelled on the side that its arrow points to" {
  arrow = each(Arrow.all)
  (x, y) = label_position(arrow)
  expect (x < 0) == arrow.is_leftward() and (x > 0) == arrow.is_rightward()
  expect (y > 0) == (arrow is :back_left | :back | :back_right)
}
