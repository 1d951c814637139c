// A builder for a hospital's direction signs, in English and French.
import widgets/tabs
import widgets/toasts
import widgets/tooltips
import ./sentences
import ./state/project
import ./state/sketch
import ./state/walk
import ./state/workspace { Tab }
import ./views/corridors_tab { CorridorsTab }
import ./views/destination_form
import ./views/destinations_tab { DestinationsTab }
import ./views/panel_drawing { Pictogram }
import ./views/sheets { Sheets }
import ./views/signs_tab { SignsTab }
import ./views/trails_tab { TrailsTab }

fn open(tab: Tab) {
  sketch.cancel()
  workspace.open(tab)

  // The map goes back to where this tab's work was.
  if tab == :trails { walk.go_to(walk.position) }
  if tab == :destinations { destination_form.return_to_form() }
}

view Page() {
  <div class="app" on.keydown.escape={sketch.cancel()}>
    <header class="masthead dark">
      <span class="logo"><Pictogram symbol={:ahead_right}/></span>
      <hgroup>
        <h1>{project.plan.name}</h1>
        <p>"Direction Sign Builder"</p>
      </hgroup>
      <p class="tally" class.has-gaps={not project.survey.gaps.is_empty()} role="status">
        {sentences.tally(project.survey)}
      </p>
    </header>
    <tabs.Tabs
      id="work"
      class="steps"
      aria-label="Steps"
      items={Tab.all}
      selected={workspace.tab}
      on.select={open(value)}
    >
      view label(tab) { {tab.label} }
    </tabs.Tabs>
    <main>
      <tabs.Panel id="work">
        match workspace.tab {
          :corridors => <CorridorsTab/>
          :destinations => <DestinationsTab/>
          :signs => <SignsTab/>
          :trails => <TrailsTab/>
          :drawings => <Sheets/>
        }
      </tabs.Panel>
    </main>
    <toasts.ToastList/>
    <tooltips.Tooltips/>
  </div>
}
