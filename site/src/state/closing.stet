// The suggestions for the two chosen ends. They're worked out from the plan as it is now, so they
// can't be out of date. Swaps take longer, so those are worked out only when they're asked for.
import worker
import widgets/toasts
import ../rules/building { Step }
import ../rules/closures { Closure }
import ../rules/layout { End, Layout }
import ../rules/outcome { outcome_of }
import ../rules/plan { Plan }
import ../rules/sections { Joint }
import ../rules/suggestions { Suggestions, suggest }
import ../rules/swaps { Swap, SwapSearch }
import ./checks { blame_joint, figures }
import ./workbench

pub type Progress = looking | stopped | finished

data Answer {
  plan: Plan,
  chosen: List<End>,
  progress: Progress = :looking,
  swaps: List<Swap> = [],
  previewed: Swap? = none,
}

var previewed_steps: List<Step>? = none
var answer: Answer? = none

pub live suggestions: Suggestions? = if workbench.chosen is [from, to] {
  suggest(workbench.plan, from, to)
} else {
  none
}

// It's none unless swaps were asked for with just this plan and these ends.
pub live progress: Progress? = if @answer is some(it)
    and it.plan == workbench.plan
    and it.chosen == workbench.chosen {
  it.progress
} else {
  none
}

// They wait for the search to end, so that no card moves as it's about to be pressed.
pub live listed_swaps: List<Swap>? = if @progress is some(:stopped | :finished) {
  @answer?.swaps
} else {
  none
}

// Otherwise Undo would bring an answer back unasked.
task forget_answer {
  run while @answer is not none and @progress is none

  @answer = none
}

pub live previewed_swap: Swap? = if @listed_swaps is none { none } else { @answer?.previewed }

// The suggestion that's drawn on the table, unless a swap is.
pub live previewed: Closure? = if @previewed_swap is none and @suggestions is some(found) {
  found.closures.first_where(closure => closure.steps == @previewed_steps)
    else found.closures.first()
} else {
  none
}

pub fn preview(closure: Closure) {
  @previewed_steps = closure.steps
  preview_swap(none)
}

pub fn preview_swap(take swap: Swap?) {
  if edit @answer is some(it) { it.previewed = swap }
}

pub fn lay(closure: Closure) {
  before = copy workbench.layout
  var tip: End? = none
  workbench.change(plan => tip = closure.lay(edit plan.layout, plan.tolerance))
  if tip is some(last) { report(before, closure, last) }
}

pub fn ask_for_swaps() {
  if @progress != :looking {
    @answer = Answer { plan: workbench.plan, chosen: workbench.chosen }
  }
}

pub fn stop_looking() {
  if edit @answer is some(it) { it.progress = :stopped }
}

// Stopping this ends its worker, even in the middle of a step.
task look_for_swaps {
  run while @progress == :looking
  restart on workbench.plan, workbench.chosen

  (plan, chosen) = (copy workbench.plan, copy workbench.chosen)
  [a, b] = chosen else return
  var search = await worker.keep(() => SwapSearch(plan, a, b)) else {
    toasts.show("The search couldn't be loaded. Check your connection.", kind: :error)
    return stop_looking()
  }

  while @progress == :looking {
    (swaps, is_done) = await advance_in_worker(edit search)
    if edit @answer is some(it) {
      it.swaps = swaps
      if is_done { it.progress = :finished }
    }
  }
}

// Returns the best swaps so far, and whether the search is over.
pub fn advance_in_worker(edit search: worker.Kept<SwapSearch>) -> (List<Swap>, Bool) {
  await search.run((edit it) => {
    it.advance()
    (it.best(), it.is_done())
  })
}

pub fn make_swap(swap: Swap) {
  before = copy workbench.layout
  var tip: End? = none
  workbench.change(plan => tip = swap.make(edit plan.layout, plan.tolerance))
  if tip is some(last) { report(before, swap.closure, last) }
}

// Says what came of a run that has just been laid, and that ends at `last`.
fn report(before: Layout, closure: Closure, last: End) {
  @previewed_steps = none

  joint = Joint { near: last, far: closure.to }
  match outcome_of(before, workbench.layout, joint, workbench.plan.tolerance) {
    :completed(ring) if ring.is_closed =>
      toasts.show("The loop is closed, with {figures(ring.misfit)} left over.", kind: :success)
    :completed(ring) => {
      reason = ring.bad_joint.map(misfit => " {blame_joint(misfit)}") else ""
      toasts.show(
        "The two ends are joined, but the circuit isn't closed, with {figures(ring.misfit)} left over.{reason}",
        kind: :warning,
      )
    }
    :joined => toasts.show("The two ends are joined.")
    :joined_elsewhere => toasts.show("Laid, but it joined up at a different end.", kind: :warning)
    :missed(misfit) => {
      workbench.choose([last, closure.to])
      toasts.show("Laid, but not joined. The ends still miss by {figures(misfit)}.", kind: :warning)
    }
  }
}
