// The list of panels that have more lines than the hospital allows.
import ../rules/panels { long_panels }
import ../sentences
import ../state/project

pub view LongPanels() {
  live panels = long_panels(project.plan, project.survey.panels)

  <section class="long-panels" aria-label="Panels that are too long" tabindex="-1">
    <header class="title-row">
      <h2>"Panels that are too long"</h2>
    </header>
    if @panels.is_empty() {
      <p class="muted">"No panel has more than {project.plan.most_lines} lines."</p>
    } else {
      <p class="muted">"A panel may have {project.plan.most_lines} lines."</p>
      <ul class="list">
        for panel in @panels key panel.spot {
          <li>
            <strong>{panel.spot.code()}</strong>
            <div class="muted">{sentences.whereabouts(project.plan, panel.spot)}</div>
            <span class="count">"{panel.line_count()} lines"</span>
          </li>
        }
      </ul>
    }
  </section>
}
