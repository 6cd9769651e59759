// The suggestions for the two chosen ends. They're worked out from the plan as it is now, so they
// can't be out of date.
import widgets/toasts
import ../rules/building { Step }
import ../rules/closures { Closure, Suggestions, suggest }
import ../rules/layout { End }
import ./checks
import ./workbench

var previewed_steps: List<Step>? = none

pub live suggestions: Suggestions? = if workbench.chosen is [from, to] {
  suggest(workbench.plan, from, to)
} else {
  none
}

// The one that's drawn on the table.
pub live previewed: Closure? = if @suggestions is some(found) {
  found.closures.first_where(closure => closure.steps == @previewed_steps)
    else found.closures.first()
} else {
  none
}

pub fn preview(closure: Closure) { @previewed_steps = closure.steps }

pub fn lay(closure: Closure) {
  closed_before = checks.closed_count
  var tip: End? = none
  workbench.change(plan => tip = closure.lay(edit plan.layout, plan.tolerance))
  last = tip else return
  @previewed_steps = none

  leftover = "{closure.misfit.gap} mm and {closure.misfit.angle}°"
  if workbench.layout.is_loose(last) {
    workbench.choose([last, closure.to])
    toasts.show("Laid, but not joined. The ends still miss by {leftover}.", kind: :warning)
  } else if checks.closed_count > closed_before {
    toasts.show("The loop is closed, with {leftover} left over.", kind: :success)
  } else {
    toasts.show("The two ends are joined.")
  }
}
