// The search for swaps. It can take minutes, so it starts only when it's asked for, and runs in a
// worker.
import worker
import widgets/toasts
import ../rules/layout { End }
import ../rules/plan { Plan }
import ../rules/swaps { Swap, SwapSearch }
import ./workbench

pub type Progress = looking | stopped | finished

data Answer { plan: Plan, chosen: List<End>, progress: Progress = :looking, swaps: List<Swap> = [] }

var answer: Answer? = none

// It's none unless swaps were asked for with just this plan and these ends.
pub live progress: Progress? = if @answer is some(it)
    and it.plan == workbench.plan
    and it.chosen == workbench.chosen {
  it.progress
} else {
  none
}

// They wait for the search to end, so that no card moves as it's about to be pressed.
pub live listed: List<Swap>? = if @progress is some(:stopped | :finished) {
  @answer?.swaps
} else {
  none
}

// Otherwise Undo would bring an answer back unasked.
task forget_answer {
  run while @answer is not none and @progress is none

  @answer = none
}

pub fn ask() {
  if @progress != :looking {
    @answer = Answer { plan: workbench.plan, chosen: workbench.chosen }
  }
}

pub fn stop_looking() {
  if edit @answer is some(it) { it.progress = :stopped }
}

// Stopping this ends its worker, even in the middle of a step.
task look_for_swaps {
  run while @progress == :looking
  restart on workbench.plan, workbench.chosen

  (plan, chosen) = (copy workbench.plan, copy workbench.chosen)
  [a, b] = chosen else return
  var search = await worker.keep(() => SwapSearch(plan, a, b)) else {
    toasts.show("The search couldn't be loaded. Check your connection.", kind: :error)
    return stop_looking()
  }

  while @progress == :looking {
    (swaps, is_done) = await advance_in_worker(edit search)
    if edit @answer is some(it) {
      it.swaps = swaps
      if is_done { it.progress = :finished }
    }
  }
}

// Returns the best swaps so far, and whether the search is over.
pub fn advance_in_worker(edit search: worker.Kept<SwapSearch>) -> (List<Swap>, Bool) {
  await search.run((edit it) => {
    it.advance()
    (it.best(), it.is_done())
  })
}
