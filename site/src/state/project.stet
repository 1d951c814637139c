// The plan that's open, which is saved in the browser, and its survey.
import storage
import extra/undo
import widgets/toasts
import ../rules/example { example_plan }
import ../rules/plan { Plan, Refusal }
import ../rules/survey { Survey }

var history = undo.History<Plan>.new(max_steps: 200)

// Earlier versions saved the plan here. It's only read, and stands in until the first change.
live old_store = storage.slot("plan", example_plan())

// Only this area outlasts a crash. Undoing past another tab's change would erase that tab's work.
live store =
  storage.slot("plan", @old_store.value, area: :unsent, on.outside_change: @history.clear())

pub live plan = @store.value
pub live survey = Survey(@plan)
pub live can_undo = @history.can_undo()
pub live can_redo = @history.can_redo()
pub live is_unreadable = @store.is_unreadable or (@store.found is none and @old_store.is_unreadable)

// Makes a change as one step to undo. If it's refused, nothing changes and the planner is told why.
pub fn change(make_change: fn(edit Plan) fails Refusal) -> ignorable Bool {
  var changed = copy @plan
  make_change(edit changed) catch refusal {
    toasts.show(refusal.message, kind: :warning)
    return false
  }

  if changed != @plan {
    @history.record(copy @plan)
    @store.set(changed)
  }

  true
}

pub fn undo_change() {
  var earlier = copy @plan
  if @history.undo(edit earlier) { @store.set(earlier) }
}

pub fn redo_change() {
  var later = copy @plan
  if @history.redo(edit later) { @store.set(later) }
}
