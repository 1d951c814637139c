// A dimensioned drawing of each panel, for the sign maker.
import ../artwork/drawing { drawing_of }
import ../rules/panels { Panel }
import ../sentences
import ../state/project
import ./panel_drawing { PanelDrawing }

pub view Sheets() {
  live panels = project.survey.panels.values().sorted_by(panel => panel.spot.order())

  <div class="sheets">
    for panel in @panels key panel.spot { <Sheet panel={panel}/> }
  </div>
}

view Sheet(panel: Panel) {
  live drawing = drawing_of(project.plan, panel)

  <article class="sheet" id="sheet-{Int(panel.spot.junction)}-{panel.spot.side.name}">
    <header>
      <h3>{panel.spot.code()}</h3>
      <p>{sentences.whereabouts(project.plan, panel.spot)}</p>
    </header>
    <div class="dimensioned">
      <span class="dimension across">"{@drawing.width} mm"</span>
      <PanelDrawing drawing={@drawing} label={sentences.panel_label(panel)}/>
      <span class="dimension down">"{@drawing.height} mm"</span>
    </div>
  </article>
}
