// The dialog that shows what shortening would change, before the planner applies it.
import widgets/dialog
import ../rules/parts { Block }
import ../rules/shortening { Shortening }
import ../sentences
import ../state/project
import ./panel_lengths { PanelLengths }

pub view ShorteningLook(on.close) {
  // It follows the plan, so Apply can't erase what another tab has changed meanwhile.
  live shortening = Shortening(project.plan)

  fn apply() {
    short = copy @shortening.plan
    project.change(plan => plan = copy short)
    on.close()
  }

  <dialog.Dialog class="look" aria-label="What shortening would change" on.close={on.close()}>
    <hgroup>
      <h2>"What shortening would change"</h2>
      <p>{sentences.shortening_summary(@shortening)}</p>
    </hgroup>
    <section class="stack" aria-label="Changes" tabindex="0">
      if @shortening.changes.is_empty() {
        <p class="alert">"Nothing can be shortened."</p>
      } else {
        <Changes shortening={@shortening}/>
      }
      if not @shortening.still_long.is_empty() {
        <h3>"Panels that stay too long"</h3>
        <PanelLengths panels={@shortening.still_long}/>
        for (spot, blocks) in @shortening.unfollowed key spot {
          <p class="unfollowed">{sentences.unfollowed_reason(project.plan, spot, blocks)}</p>
        }
      } else if not @shortening.changes.is_empty() {
        <p class="alert success">"No panel stays too long."</p>
      }
    </section>
    <footer class="row">
      <button on.click={on.close()}>"Cancel"</button>
      if not @shortening.changes.is_empty() {
        <button class="primary" on.click={apply()}>"Apply"</button>
      }
    </footer>
  </dialog.Dialog>
}

fn labels(blocks: [Block]) -> Text {
  blocks.map(block => sentences.block_label(project.plan, block)).join(", ")
}

view Changes(shortening: Shortening) {
  <h3>"Signs that change"</h3>
  <ul class="list changes">
    for change in shortening.changes key change.spot {
      <li>
        <strong>{change.spot.code()}</strong>
        <div>
          <p>"Loses {labels(change.lost)}"</p>
          if not change.gained.is_empty() { <p class="success">"Gains {labels(change.gained)}"</p> }
        </div>
      </li>
    }
  </ul>
  if shortening.detours.is_empty() {
    <p class="alert success">"No trail gets longer."</p>
  } else {
    <h3>"Trails that get longer"</h3>
    <ul class="list detours">
      for detour in shortening.detours key detour.visit {
        <li>{sentences.detour_label(project.plan, detour)}</li>
      }
    </ul>
  }
}
