// A builder for a hospital's direction signs, in English and French.
import widgets/dialog
import widgets/shortcuts
import widgets/tabs
import widgets/toasts
import widgets/tooltips
import ./state/project
import ./state/sketch
import ./state/walk
import ./state/workspace { Tab }
import ./views/clash_list { ClashList }
import ./views/corridors_tab { CorridorsTab }
import ./views/destinations_tab { DestinationsTab }
import ./views/drawings_tab { DrawingsTab }
import ./views/masthead { Masthead }
import ./views/signs_tab { SignsTab }
import ./views/trails_tab { TrailsTab }

type Shortcut = undo | redo

const commands: List<shortcuts.Command<Shortcut>> = [
  shortcuts.Command { id: :undo, label: "Undo", keys: "mod+z" },
  shortcuts.Command { id: :redo, label: "Redo", keys: "mod+shift+z" },
  shortcuts.Command { id: :redo, label: "Redo", keys: "mod+y" },
]

fn open(tab: Tab) {
  sketch.cancel()
  workspace.open(tab)

  // The map goes back to where this tab's work was.
  if tab == :trails { walk.go_to(walk.position) }
}

view Page() {
  var listener = shortcuts.Listener()

  <div
    class="app"
    on.keydown={
      if event.key == "Escape" { sketch.cancel() }
      shortcut = @listener.press(event, commands) else return
      match shortcut {
        :undo => project.undo_change()
        :redo => project.redo_change()
      }
    }
  >
    <Masthead/>
    <tabs.Tabs
      id="work"
      class="steps"
      aria-label="Steps"
      items={Tab.all}
      selected={workspace.tab}
      on.select={open(value)}
    >
      view label(tab) {
        <span class="step-number" aria-hidden="true">"{Int(tab) + 1}"</span>{tab.label}
      }
    </tabs.Tabs>
    <main>
      if project.is_unreadable {
        <p class="alert warning" role="alert">
          "The plan that this browser had saved couldn't be read, so this is an older one or the example."
        </p>
      }
      <ClashList/>
      <tabs.Panel id="work">
        match workspace.tab {
          :corridors => <CorridorsTab/>
          :destinations => <DestinationsTab/>
          :signs => <SignsTab/>
          :trails => <TrailsTab/>
          :drawings => <DrawingsTab/>
        }
      </tabs.Panel>
    </main>
    <dialog.ConfirmDialog/>
    <toasts.ToastList/>
    <tooltips.Tooltips/>
  </div>
}
