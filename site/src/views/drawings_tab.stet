// The tab that's printed: a dimensioned drawing of each panel, and then the report on the trails.
import browser
import icons { Icon }
import ../artwork/drawing { drawing_of }
import ../artwork/svg_file { svg_file }
import ../rules/panels { Panel }
import ../schedule { schedule_csv }
import ../sentences
import ../state/project
import ../state/workspace
import ./gap_list { GapList }
import ./long_panels { LongPanels }
import ./panel_drawing { PanelDrawing }

pub view DrawingsTab() {
  live panels = project.survey.signage.panels.values().sorted_by(panel => panel.spot.order())

  fn download_schedule() {
    Files.download(File([schedule_csv(project.plan, @panels)], "{project.plan.name} signs.csv"))
  }

  <div class="drawings">
    <header class="title-row">
      <hgroup>
        <h2>"Panel drawings for {project.plan.name}"</h2>
        <p>
          "{@panels.size.with_noun("sign", "signs")}. {sentences.tally(project.survey)}. The report on the trails follows the drawings."
        </p>
      </hgroup>
      <div class="row screen-only">
        <button disabled={@panels.is_empty()} on.click={download_schedule()}>
          <Icon name={icons.sheet}/>"Download the schedule"
        </button>
        <button class="primary" on.click={Window.print()}>
          <Icon name={icons.printer}/>"Print"
        </button>
      </div>
    </header>
    if @panels.is_empty() {
      <p class="empty">"There's nothing to draw yet. Hang a sign, under Signs."</p>
    }
    <div class="sheets">
      for panel in @panels key panel.spot { <Sheet panel={panel}/> }
    </div>
    <GapList/>
    <LongPanels/>
  </div>
}

view Sheet(panel: Panel) {
  live drawing = drawing_of(project.plan, panel)
  live code = panel.spot.code()

  <article class="sheet" id="sheet-{Int(panel.spot.junction)}-{panel.spot.side.name}">
    <header>
      <h3>{@code}</h3>
      <p>{sentences.whereabouts(project.plan, panel.spot)}</p>
    </header>
    // A tall panel is drawn narrower, so that it fits on one page.
    <div class="dimensioned" style.max-width="{190 * @drawing.width / @drawing.height}mm">
      <span class="dimension across">"{@drawing.width} mm"</span>
      <PanelDrawing drawing={@drawing} label={sentences.panel_label(panel)}/>
      <span class="dimension down">"{@drawing.height} mm"</span>
    </div>
    for i, warning in sentences.warnings_for(project.plan, project.survey, panel) key i {
      <p class="warning-note">{warning}</p>
    }
    <footer class="row screen-only">
      <button
        class="small ghost"
        aria-label="Edit {@code}"
        on.click={
          workspace.open_sign(panel.spot)
          Window.focus("side")
        }
      >
        <Icon name={icons.pencil}/>"Edit"
      </button>
      <button
        class="small ghost"
        aria-label="Download {@code}"
        on.click={Files.download(File([svg_file(@drawing)], "{@code}.svg"))}
      >
        <Icon name={icons.download}/>"SVG"
      </button>
    </footer>
  </article>
}
