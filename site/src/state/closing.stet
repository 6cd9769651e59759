// The suggestions for the two chosen ends. They're worked out from the plan as it is now, so they
// can't be out of date.
import widgets/toasts
import ../rules/building { Step }
import ../rules/closures { Closure, Suggestions, suggest }
import ../rules/fit { Misfit }
import ../rules/layout { End }
import ../rules/outcome { outcome_of }
import ../rules/sections { Joint }
import ./workbench

var previewed_steps: List<Step>? = none

pub live suggestions: Suggestions? = if workbench.chosen is [from, to] {
  suggest(workbench.plan, from, to)
} else {
  none
}

// The one that's drawn on the table.
pub live previewed: Closure? = if @suggestions is some(found) {
  found.closures.first_where(closure => closure.steps == @previewed_steps)
    else found.closures.first()
} else {
  none
}

pub fn preview(closure: Closure) { @previewed_steps = closure.steps }

pub fn lay(closure: Closure) {
  var tip: End? = none
  workbench.change(plan => tip = closure.lay(edit plan.layout, plan.tolerance))
  last = tip else return
  @previewed_steps = none

  joint = Joint { near: last, far: closure.to }
  match outcome_of(workbench.layout, joint, workbench.plan.tolerance) {
    :closed(ring) =>
      toasts.show("The loop is closed, with {figures(ring.misfit)} left over.", kind: :success)
    :joined => toasts.show("The two ends are joined.")
    :joined_elsewhere => toasts.show("Laid, but it joined up at a different end.", kind: :warning)
    :missed(misfit) => {
      workbench.choose([last, closure.to])
      toasts.show("Laid, but not joined. The ends still miss by {figures(misfit)}.", kind: :warning)
    }
  }
}

fn figures(misfit: Misfit) -> Text { "{misfit.gap} mm and {misfit.angle}°" }
