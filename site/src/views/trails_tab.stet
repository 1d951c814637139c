// The tab in which the signs are followed from each entrance.
import ../sentences
import ../state/project
import ../state/walk
import ../state/workspace
import ./floor_map { FloorMap }
import ./trail_overlay { TrailOverlay }
import ./trail_table { TrailTable }
import ./walk_through { WalkThrough }

pub view TrailsTab() {
  <div class="workbench">
    <FloorMap
      hint="The visitor knows their destination's name, zone and level, and reads only the signs that face them."
      chosen={workspace.junction}
      on.junction={workspace.choose_junction(value)}
      on.level={workspace.show_level(value)}
    >
      if walk.trail is some(trail) { <TrailOverlay trail={trail}/> }
    </FloorMap>
    <section id="side" class="side" aria-label="Trail" tabindex="-1">
      if walk.trail is some(trail) {
        <WalkThrough trail={trail}/>
      } else {
        <p class="empty">{sentences.why_no_gaps(project.plan)}</p>
      }
    </section>
    if walk.trail is not none {
      <section class="listing">
        <hgroup>
          <h2>"Every trail"</h2>
          <p>"Each is followed twice: by any route, and step-free. Choose one to walk it."</p>
        </hgroup>
        <TrailTable/>
      </section>
    }
  </div>
}
