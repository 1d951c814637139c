// Starting a plan, opening one from a file and saving one to a file.
import browser
import widgets/dialog
import widgets/toasts
import ../rules/building { starter_plan }
import ../rules/example { example_plan }
import ../rules/plan { Plan }
import ../rules/plan_file
import ./project
import ./workspace { Tab }

// Nobody's work is replaced without their say-so.
fn replace_plan(question: Str, next: Plan, tab: Tab) {
  detail =
    "It takes the place of {project.plan.name}. Save that to a file first if you want to keep it."
  if not await dialog.confirm(question, detail, accept: "Replace", is_destructive: true) { return }
  project.change(plan => plan = copy next)
  workspace.start_over(tab)
}

pub action start_new() {
  skip if running

  await replace_plan("Start a new plan?", starter_plan(), :corridors)
}

pub action open_example() {
  skip if running

  await replace_plan("Open the example?", example_plan(), :signs)
}

pub action open_file(file: File) {
  queue if running

  text = await Files.read_text(file) else ""
  opened = plan_file.read(text) catch problem {
    return toasts.show(
      "That file isn't a sign plan, or it's damaged: {problem.reason}",
      kind: :error,
      duration: 12s,
    )
  }

  await replace_plan("Open {opened.name}?", opened, :signs)
}

pub fn save_file() {
  text = plan_file.write(project.plan)
  Files.download(File([text], "{project.plan.name}.json"))

  // The browser may have a plan from an earlier version, with a clash that a file can't have.
  _ = plan_file.read(text) catch problem {
    return toasts.show(
      "That file won't open again, so mend the plan and save another: {problem.reason}",
      kind: :error,
      duration: 12s,
    )
  }
}
