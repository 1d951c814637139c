// The form that adds a destination or changes one. All that it knows is in `draft`, including its
// junction, which the map beside it shows.
import icons { Icon }
import ../rules/parts {
  Destination, DestinationId, Junction, JunctionId, Level, Wording, max_name_length, name_from,
}
import ../state/project
import ../state/workspace

// An empty form goes by the workspace's junction. From the first thing that's entered, it holds one
// of its own, or none, whatever other tabs choose. `seen` is that junction as it was after the last
// change to the plan.
type Hold = free | nothing | at(id: JunctionId, seen: Junction)

// `original` is the destination that's being changed, as it was when the form was filled in.
data Draft {
  original: (DestinationId, Destination)? = none,
  english: Text = "",
  french: Text = "",
  is_emergency: Bool = false,
  hold: Hold = :free,
}

// It's kept here, so that a half-filled form outlasts a visit to another tab.
var draft = Draft {}
var problem: Text? = none

// After an Undo or another tab's change, the id may be another destination's. The form then adds a
// new one, so nothing is overwritten unseen.
pub live editing: DestinationId? = if @draft.original is some((id, destination))
    and project.plan.destinations.get(id) == destination {
  id
} else {
  none
}

pub live junction: JunctionId? = match @draft.hold {
  :free => workspace.junction
  :nothing => none
  :at(id, _) => workspace.if_in_plan(id)
}

live level: Level = workspace.level_showing(@junction)

fn hold_on(wanted: JunctionId?) -> Hold {
  id = wanted else return :nothing
  :at(id, project.plan.junctions.get(id) else return :nothing)
}

// What's chosen here is chosen for the other tabs too.
pub fn choose_junction(id: JunctionId) {
  if not project.plan.junctions.has(id) { return }
  @draft.hold = hold_on(id)
  workspace.choose_junction(id)
}

pub fn show_level(chosen: Level) {
  shown = @level
  if chosen != shown and @draft.hold != :free { @draft.hold = :nothing }
  workspace.turn_map(shown, chosen)
}

// A junction's number can pass to another, after a removal or when Undo brings back another plan.
// No one edit both renames and moves a junction, so one that differs in both ways is another.
task follow_held_junction {
  restart on project.plan.junctions

  :at(id, seen) = copy @draft.hold else return
  @draft.hold = if project.plan.junctions.get(id) is some(now)
      and (now.name == seen.name or (now.level, now.point) == (seen.level, seen.point)) {
    :at(id, now)
  } else {
    :nothing
  }
}

pub fn begin_editing(id: DestinationId) {
  destination = project.plan.destinations.get(id) else return
  (wording, is_emergency) = (destination.wording, destination.is_emergency)
  @draft = Draft {
    original: (id, destination),
    english: wording.english,
    french: wording.french,
    is_emergency,
  }

  @problem = none
  choose_junction(destination.junction)
  Window.focus("english-name")
}

fn forget() { (@draft, @problem) = (Draft {}, none) }

// The junction that was held stays chosen, until any tab chooses another.
fn clear() {
  if @draft.hold != :free { workspace.carry_on_from(@junction, @level) }
  forget()
}

// What was typed for one plan doesn't belong in the next.
task forget_draft {
  restart on workspace.plans_opened

  forget()
}

fn refuse(reason: Str) { @problem = copy reason }

fn save() {
  english = name_from(@draft.english) else return refuse("Give its name in English.")
  french =
    name_from(@draft.french) else return refuse("Give its name in French too. Every line has both.")
  place = @junction else return refuse("Choose the junction that it's at.")
  id = @editing else project.plan.next_destination_id()
  destination = Destination {
    wording: Wording { english, french },
    junction: place,
    is_emergency: @draft.is_emergency,
  }

  if project.change(plan => plan.put_destination(id, destination)) {
    clear()
    Window.focus("english-name")
  }
}

fn remove(id: DestinationId) {
  project.change(plan => plan.remove_destination(id))
  clear()
}

pub view DestinationForm() {
  <header>
    <h2>
      if @editing is none { "New destination" } else { "Change a destination" }
    </h2>
    if @editing is some(id) {
      <button class="ghost" on.click={remove(id)}><Icon name={icons.trash_2}/>"Remove"</button>
    }
  </header>
  <form class="fields" on.input={@draft.hold = hold_on(@junction)} on.submit={save()}>
    <label class="whole">
      "English name"
      <input id="english-name" maxlength={max_name_length} value={edit @draft.english}/>
    </label>
    <label class="whole">
      "French name" <input lang="fr-CA" maxlength={max_name_length} value={edit @draft.french}/>
    </label>
    <label class="whole">
      "At junction"
      <select
        value={@junction.map(id => Int(id))}
        on.change={if value is some(number) { choose_junction(JunctionId(number)) }}
      >
        <option value="" disabled>"Choose one"</option>
        for id, it in project.plan.junctions key id {
          <option value="{Int(id)}">"{Int(id)}. {it.name}, level {it.level}"</option>
        }
      </select>
    </label>
    <label class="whole">
      <input type="checkbox" checked={edit @draft.is_emergency}/>"Show it in emergency red"
    </label>
    if @problem is some(reason) { <p class="whole alert danger" role="alert">{reason}</p> }
    <div class="whole row">
      <button class="primary">
        if @editing is none { "Add destination" } else { "Save changes" }
      </button>
      if @editing is not none {
        <button type="button" class="ghost" on.click={clear()}>"Cancel"</button>
      }
    </div>
  </form>
}
