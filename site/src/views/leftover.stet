// A misfit's gap and angle, each against the tolerance.
import ../rules/fit { Hundredths, Misfit }
import ../state/workbench

pub view Leftover(misfit: Misfit) {
  <div class="leftover">
    <Meter label="Gap" unit=" mm" error={misfit.gap} limit={workbench.plan.tolerance.gap}/>
    <Meter label="Angle" unit="°" error={misfit.angle} limit={workbench.plan.tolerance.angle}/>
  </div>
}

// The tolerance is the notch in the middle of the bar.
view Meter(label: Str, unit: Str, error: Hundredths, limit: Hundredths) {
  live percent = min(100, error.units * 50 / max(limit.units, 1))

  <div class="meter" class.over={error > limit}>
    <span class="muted">"{label} "</span><b>"{error}{unit}"</b>
    <div class="bar"><div style.width="{@percent}%"></div></div>
  </div>
}
