// The plan that's being worked on and the previous one, which are saved in the browser, and the
// ends that are chosen.
import storage
import extra/undo { History }
import widgets/toasts
import ../rules/building { Step }
import ../rules/dots { after_click }
import ../rules/example { example }
import ../rules/layout { End, PieceId }
import ../rules/plan { Plan }
import ../rules/previous { previous_after }

// Undo brings back the chosen ends too, so that work goes on from the same place. It also brings
// back the previous plan, or undoing "Bring back the previous plan" would lose one of the two.
data Snapshot { plan: Plan, previous: Plan?, chosen: List<End> }

pub const first_visit = example()

const plan_key = "plan"

var history = History<Snapshot>.new(max_steps: 200)

// Undo would erase another tab's work, and the same numbers may be other pieces there.
live saved = storage.slot(plan_key, first_visit.plan, on.outside_change: forget_session())

live saved_previous =
  storage.slot<Plan?>("previous-plan", none, on.outside_change: forget_session())

// It's none until something has been chosen, and the example then shows its own gap.
var clicked_ends: List<End>? = none

var clicked_piece: PieceId? = none

pub live plan = @saved.value
pub live previous_plan = @saved_previous.value
pub live layout = @plan.layout

// There are up to two. New pieces are joined to the last.
pub live chosen: List<End> = {
  at_first: List<End> = if @saved.found is none { first_visit.gap } else { [] }
  (@clicked_ends else at_first).filter(end => @layout.is_loose(end))
}

pub live selected: PieceId? = if @clicked_piece is some(id) and @layout.pieces.has(id) {
  id
} else {
  none
}

pub live can_undo = @history.can_undo()
pub live can_redo = @history.can_redo()

task report_unreadable_plan {
  run while @saved.is_unreadable

  toasts.show(
    "Your saved plan couldn't be read, so this is the example.",
    kind: :error,
    duration: 0s,
  )
}

fn forget_session() {
  @history.clear()
  choose_nothing()
}

fn snapshot() -> Snapshot {
  Snapshot { plan: @plan, previous: @previous_plan, chosen: @chosen }
}

fn restore(state: Snapshot) {
  if state.previous != @previous_plan { @saved_previous.set(state.previous) }
  @saved.set(state.plan)
  choose(state.chosen)

  // A piece that has gone is forgotten, since a later one may get its number.
  select(@selected)
}

// Puts another plan in this one's place, as one step to undo. Returns false, and changes nothing,
// if this one is saved and the browser has no room to keep it.
pub fn replace_plan(other: Plan) -> Bool {
  var state = snapshot()
  previous = previous_after(state.plan, other, state.previous)
  if previous != state.previous {
    @saved_previous.set(previous)
    if @saved_previous.has_failed and Storage.get(:local, plan_key) is not none {
      @saved_previous.set(state.previous)
      return false
    }
  }

  @history.change(edit state, it => (it.plan, it.previous) = (other, previous))
  restore(state)
  choose_nothing()
  true
}

// Every other change to the plan goes through here, as one step to undo.
pub fn change(make_change: fn(edit Plan)) { change_with_ends((plan, _) => make_change(edit plan)) }

// For a change that gives the chosen ends new names.
pub fn change_with_ends(make_change: fn(edit Plan, edit List<End>)) {
  var state = snapshot()
  @history.change(edit state, it => make_change(edit it.plan, edit it.chosen))
  state.chosen.retain(end => state.plan.layout.is_loose(end))
  restore(state)
}

pub fn undo() {
  var state = snapshot()
  if @history.undo(edit state) { restore(state) }
}

pub fn redo() {
  var state = snapshot()
  if @history.redo(edit state) { restore(state) }
}

pub fn select(piece: PieceId?) { @clicked_piece = piece }

pub fn choose(take ends: List<End>) { @clicked_ends = ends }

pub fn choose_nothing() {
  choose([])
  select(none)
}

// The oldest choices make room.
pub fn choose_too(ends: [End]) {
  var all = copy @chosen
  all.extend(ends)
  choose(all[max(0, all.size - 2)..])
}

pub fn click_ends(ends: [End]) { choose(after_click(@chosen, ends)) }

// The choice moves on to the new piece's far end.
pub fn add_piece(step: Step) {
  var ends = copy @chosen
  from = ends.pop()
  change(it => {
    tip = if from is some(end) { it.extend(end, step) } else { it.start_line(step) }
    if tip is some(end) { ends.push(end) }
  })

  choose(ends.filter(end => @layout.is_loose(end)))
}
