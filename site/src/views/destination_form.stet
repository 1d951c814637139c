// The form that adds a destination or changes one. Its place is the junction that's chosen, which
// the workspace holds for it from the first thing that's entered.
import icons { Icon }
import ../rules/parts {
  Destination, DestinationId, JunctionId, Wording, max_name_length, name_from,
}
import ../state/project
import ../state/workspace

// `original` is the destination that's being changed, as it was when the form was filled in.
data Draft {
  original: (DestinationId, Destination)? = none,
  english: Text = "",
  french: Text = "",
  is_emergency: Bool = false,
}

// It's kept here, so that a half-filled form outlasts a visit to another tab.
var draft = Draft {}
var problem: Text? = none

// After an Undo or another tab's change, the id may be another destination's. The form then adds a
// new one, so nothing is overwritten unseen.
pub live editing: DestinationId? = if @draft.original is some((id, destination))
    and project.plan.destinations.get(id) == destination {
  id
} else {
  none
}

pub fn begin_editing(id: DestinationId) {
  destination = project.plan.destinations.get(id) else return
  (wording, is_emergency) = (destination.wording, destination.is_emergency)
  @draft = Draft {
    original: (id, destination),
    english: wording.english,
    french: wording.french,
    is_emergency,
  }

  @problem = none
  workspace.choose_junction(destination.junction)
  Window.focus("english-name")
}

pub fn clear() {
  (@draft, @problem) = (Draft {}, none)
  workspace.release_junction()
}

// What was typed for one plan doesn't belong in the next.
task forget_draft {
  restart on workspace.plans_opened

  clear()
}

fn refuse(reason: Str) { @problem = copy reason }

fn save() {
  english = name_from(@draft.english) else return refuse("Give its name in English.")
  french =
    name_from(@draft.french) else return refuse("Give its name in French too. Every line has both.")
  junction = workspace.junction else return refuse("Choose the junction that it's at.")
  id = @editing else project.plan.next_destination_id()
  destination = Destination {
    wording: Wording { english, french },
    junction,
    is_emergency: @draft.is_emergency,
  }

  if project.change(plan => plan.put_destination(id, destination)) {
    clear()
    Window.focus("english-name")
  }
}

fn remove(id: DestinationId) {
  project.change(plan => plan.remove_destination(id))
  clear()
}

pub view DestinationForm() {
  <header>
    <h2>
      if @editing is none { "New destination" } else { "Change a destination" }
    </h2>
    if @editing is some(id) {
      <button class="ghost" on.click={remove(id)}><Icon name={icons.trash_2}/>"Remove"</button>
    }
  </header>
  <form class="fields" on.input={workspace.hold_junction()} on.submit={save()}>
    <label class="whole">
      "English name"
      <input id="english-name" maxlength={max_name_length} value={edit @draft.english}/>
    </label>
    <label class="whole">
      "French name" <input lang="fr-CA" maxlength={max_name_length} value={edit @draft.french}/>
    </label>
    <label class="whole">
      "At junction"
      <select
        value={workspace.junction.map(id => Int(id))}
        on.change={if value is some(number) { workspace.choose_junction(JunctionId(number)) }}
      >
        <option value="" disabled>"Choose one"</option>
        for id, junction in project.plan.junctions key id {
          <option value="{Int(id)}">"{Int(id)}. {junction.name}, level {junction.level}"</option>
        }
      </select>
    </label>
    <label class="whole">
      <input type="checkbox" checked={edit @draft.is_emergency}/>"Show it in emergency red"
    </label>
    if @problem is some(reason) { <p class="whole alert danger" role="alert">{reason}</p> }
    <div class="whole row">
      <button class="primary">
        if @editing is none { "Add destination" } else { "Save changes" }
      </button>
      if @editing is not none {
        <button type="button" class="ghost" on.click={clear()}>"Cancel"</button>
      }
    </div>
  </form>
}
