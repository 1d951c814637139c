// The list of panels that have more lines than the hospital allows.
import icons { Icon }
import ../rules/panels { long_panels }
import ../state/project
import ./panel_lengths { PanelLengths }
import ./shortening_look { ShorteningLook }

pub view LongPanels() {
  var shows_look = false

  live panels = long_panels(project.plan, project.survey.signage.panels)

  <section class="long-panels" aria-label="Panels that are too long" tabindex="-1">
    <header class="title-row">
      <h2>"Panels that are too long"</h2>
      if not @panels.is_empty() {
        <button class="screen-only" on.click={@shows_look = true}>
          <Icon name={icons.scissors}/>"Shorten the panels"
        </button>
      }
    </header>
    if @panels.is_empty() {
      <p class="muted">"No panel has more than {project.plan.most_lines} lines."</p>
    } else {
      <p class="muted">"A panel may have {project.plan.most_lines} lines."</p>
      <PanelLengths panels={@panels}/>
    }
  </section>
  if @shows_look { <ShorteningLook on.close={@shows_look = false}/> }
}
