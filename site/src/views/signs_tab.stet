// The tab in which signs are hung and their panels put together.
import icons { Icon }
import ../rules/compass { Heading }
import ../rules/parts { Spot }
import ../sentences
import ../state/project
import ../state/workspace
import ./block_list { BlockList }
import ./floor_map { FloorMap }
import ./gap_list { GapList }
import ./hallway { Hallway }
import ./long_panels { LongPanels }

pub view SignsTab() {
  <div class="workbench">
    <FloorMap
      hint="Choose a junction or one of its signs. Red marks where a trail breaks."
      chosen={workspace.junction}
      on.junction={workspace.choose_junction(value)}
      on.level={workspace.show_level(value)}
    ></FloorMap>
    <section id="side" class="side" aria-label="Sign" tabindex="-1">
      if workspace.spot is some(spot) {
        <SideChooser spot={spot}/>
        <SignEditor spot={spot} key={spot}/>
      } else if workspace.junction is not none {
        <p class="empty">"No corridor leads to this junction, so nobody would read a sign here."</p>
      } else {
        <p class="empty">"Choose a junction on the map to see its signs, or to hang a new one."</p>
      }
    </section>
    <div class="reports"><GapList/><LongPanels/></div>
  </div>
}

view SideChooser(spot: Spot) {
  live junction = project.plan.junctions[spot.junction]

  <header>
    <hgroup>
      <h2>{@junction.name}</h2>
      <p>"Junction {Int(spot.junction)}, level {@junction.level}"</p>
    </hgroup>
    <div class="row">
      <small class="muted">"Sign facing"</small>
      <div class="segmented" role="group" aria-label="Sign facing">
        for side in workspace.sides_of(spot.junction) {
          other = Spot { ..spot, side }
          <button
            aria-label="Facing {side.label}"
            data-tip="Read by people coming from the {side.label}"
            aria-pressed={side == spot.side}
            on.click={workspace.choose_spot(other)}
          >
            <Icon name={if project.plan.signs.has(other) { icons.signpost } else { icons.plus }}/>
            {side.short}
          </button>
        }
      </div>
    </div>
  </header>
}

view SignEditor(spot: Spot) {
  <div class="halves">
    <Hallway spot={spot}/>
    if project.plan.signs.has(spot) {
      <BlockList spot={spot}/>
    } else {
      <div class="stack">
        <p>"People who come in from the {spot.side.label} have no sign to read."</p>
        <button class="primary" on.click={project.change(plan => plan.put_sign(spot, []))}>
          "Hang a sign here"
        </button>
      </div>
    }
  </div>
  if project.plan.signs.has(spot) { <Mounting spot={spot}/> }
}

view Mounting(spot: Spot) {
  fn turn(side: Heading) {
    if project.change(plan => plan.turn_sign(spot, side)) {
      workspace.choose_spot(Spot { ..spot, side })
    }
  }

  fn take_down() {
    workspace.choose_spot(spot)
    project.change(plan => plan.remove_sign(spot))
  }

  if not project.survey.approaches.has(spot) {
    <p class="alert warning">
      "Nobody comes in from the {spot.side.label}, so nobody reads this sign. Turn it to face a corridor."
    </p>
  }
  if project.survey.signage.panels.get(spot) is some(panel)
      and sentences.length_warning(project.plan, panel) is some(warning) {
    <p class="alert warning">{warning}</p>
  }
  <footer>
    <label class="inline">
      "Sign {spot.code()} faces"
      <select value={spot.side} on.change={turn(value)}>
        for side in Heading.all {
          <option
            value={side.name}
            disabled={side != spot.side and project.plan.signs.has(Spot { ..spot, side })}
          >
            {side.label}
          </option>
        }
      </select>
    </label>
    <button class="ghost" on.click={take_down()}><Icon name={icons.trash_2}/>"Take down"</button>
  </footer>
}
