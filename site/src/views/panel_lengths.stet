// A list of panels, with where each hangs and how many lines it has.
import ../rules/panels { Panel }
import ../sentences
import ../state/project

pub view PanelLengths(panels: List<Panel>) {
  <ul class="list lengths">
    for panel in panels key panel.spot {
      <li>
        <strong>{panel.spot.code()}</strong>
        <div class="muted">{sentences.whereabouts(project.plan, panel.spot)}</div>
        <span class="count">"{panel.line_count()} lines"</span>
      </li>
    }
  </ul>
}
