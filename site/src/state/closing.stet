// The suggestions for the two chosen ends. They're worked out from the plan as it is now, so they
// can't be out of date. Swaps take longer, so those are worked out only when they're asked for.
import worker
import widgets/toasts
import ../rules/building { Step }
import ../rules/closures { Closure }
import ../rules/layout { End }
import ../rules/offers { Laid, Offer }
import ../rules/plan { Plan }
import ../rules/suggestions { Suggestions, suggest }
import ../rules/swaps { Swap, SwapSearch }
import ./messages
import ./workbench

pub type Progress = looking | stopped | finished

data Answer {
  plan: Plan,
  chosen: List<End>,
  progress: Progress = :looking,
  swaps: List<Swap> = [],
  previewed: Swap? = none,
}

var previewed_steps: List<Step>? = none
var answer: Answer? = none

pub live suggestions: Suggestions? = if workbench.chosen is [from, to] {
  suggest(workbench.plan, from, to)
} else {
  none
}

// It's none unless swaps were asked for with just this plan and these ends.
pub live progress: Progress? = if @answer is some(it)
    and it.plan == workbench.plan
    and it.chosen == workbench.chosen {
  it.progress
} else {
  none
}

// They wait for the search to end, so that no card moves as it's about to be pressed.
pub live listed_swaps: List<Swap>? = if @progress is some(:stopped | :finished) {
  @answer?.swaps
} else {
  none
}

// Otherwise Undo would bring an answer back unasked.
task forget_answer {
  run while @answer is not none and @progress is none

  @answer = none
}

pub live previewed_swap: Swap? = if @listed_swaps is none { none } else { @answer?.previewed }

// The suggestion that's drawn on the table, unless a swap is.
pub live previewed: Closure? = if @previewed_swap is none and @suggestions is some(found) {
  found.closures.first_where(closure => closure.steps == @previewed_steps)
    else found.closures.first()
} else {
  none
}

pub fn preview(closure: Closure) {
  @previewed_steps = closure.steps
  preview_swap(none)
}

pub fn preview_swap(take swap: Swap?) {
  if edit @answer is some(it) { it.previewed = swap }
}

pub fn lay(offer: Offer) {
  Laid { layout, outcome } = offer.laid_on(workbench.plan) else return
  workbench.change(plan => plan.layout = layout)
  if outcome is :missed(ends, _) { workbench.choose([ends.near, ends.far]) }
  @previewed_steps = none
  messages.announce(outcome)
}

pub fn ask_for_swaps() {
  if @progress != :looking {
    @answer = Answer { plan: workbench.plan, chosen: workbench.chosen }
  }
}

pub fn stop_looking() {
  if edit @answer is some(it) { it.progress = :stopped }
}

// Stopping this ends its worker, even in the middle of a step.
task look_for_swaps {
  run while @progress == :looking
  restart on workbench.plan, workbench.chosen

  (plan, chosen) = (copy workbench.plan, copy workbench.chosen)
  [a, b] = chosen else return
  var search = await worker.keep(() => SwapSearch(plan, a, b)) else {
    toasts.show("The search couldn't be loaded. Check your connection.", kind: :error)
    return stop_looking()
  }

  while @progress == :looking {
    (swaps, is_done) = await advance_in_worker(edit search)
    if edit @answer is some(it) {
      it.swaps = swaps
      if is_done { it.progress = :finished }
    }
  }
}

// Returns the best swaps so far, and whether the search is over.
pub fn advance_in_worker(edit search: worker.Kept<SwapSearch>) -> (List<Swap>, Bool) {
  await search.run((edit it) => {
    it.advance()
    (it.best(), it.is_done())
  })
}
