// Replaces the whole plan, and carries it to and from a file.
import browser
import json
import widgets/dialog
import widgets/toasts
import ../rules/example
import ../rules/plan { Plan, from_json }
import ./planner
import ./selection

// No plan comes near this, so a video that's chosen by mistake isn't read into memory.
const max_file_bytes = 2_000_000

pub fn save_copy() {
  Files.download(File([json.encode(planner.saved)], "outreach-plan.json"))
}

pub action open(file: File) {
  restart if running

  text = if Files.size(file) > max_file_bytes { none } else { await Files.read_text(file) }
  match from_json(text else "") {
    some(opened) => await replace_plan(opened, "The plan was opened.")
    none =>
      toasts.show("That file isn't a plan from this page, so nothing was changed.", kind: :error)
  }
}

pub action start_blank() {
  skip if running

  await replace_plan(example.blank(planner.today), "This is a new plan.")
}

pub action load_example() {
  skip if running

  await replace_plan(example.clinic(planner.today), "This is the example.")
}

fn replace_plan(replacement: Plan, news: Str) {
  if replacement == planner.saved { return toasts.show(news) }
  if not await may_replace() { return }

  selection.clear()
  selection.show_vaccine(none)
  planner.change(plan => plan = copy replacement)
  planner.stop_comparing()
  toasts.show("{news} Undo brings back the one before.")
}

// Undo doesn't outlast the page, so only a plan that the page could make again goes without asking.
fn may_replace() -> Bool {
  if [example.blank(planner.today), example.clinic(planner.today)].has(planner.saved) {
    return true
  }

  await dialog.confirm(
    "Replace your plan?",
    detail: "Undo can bring it back only until this page is closed. To keep it, save a copy first.",
    accept: "Replace",
    is_destructive: true,
  )
}
