// Starting again, and moving a plan to or from a file. Each of these can be undone, and keeps the
// plan that it replaces, so none asks first.
import browser
import json
import widgets/toasts
import ../rules/building { take_up }
import ../rules/layout { End }
import ../rules/plan { Plan, read_plan }
import ../rules/starter_boxes { StarterBox }
import ./workbench

fn switch_to(other: Plan, news: Str, chosen: [End] = []) {
  if not workbench.replace_plan(other) {
    return toasts.show(
      "The browser has no room to keep your plan, so it wasn't replaced.",
      kind: :error,
    )
  }

  workbench.choose(chosen)
  toasts.show("{news} Undo brings back what you had.")
}

pub fn clear_table() {
  var cleared = copy workbench.plan
  take_up(edit cleared.layout, cleared.layout.pieces.keys())
  switch_to(cleared, "Everything is back in the box.")
}

pub fn start_from(starter: StarterBox) { switch_to(starter.plan(), "Here's a new table and box.") }

pub fn show_example() {
  switch_to(workbench.first_visit.plan, "Here's the example.", chosen: workbench.first_visit.gap)
}

pub fn bring_back_previous() {
  previous = copy (workbench.previous_plan else return)
  switch_to(previous, "Here's the previous plan.")
}

pub fn download() {
  Files.download(File([json.encode(workbench.plan)], "track-plan.json"))
}

pub action open(file: File) {
  queue if running

  if await Files.read_text(file) is some(text) and read_plan(text) is some(opened) {
    switch_to(opened, "The plan is open.")
  } else {
    toasts.show("That file isn't a track plan that this page can read.", kind: :error)
  }
}
