// The marker on each loose end, which is also the button that chooses it.
import ../rules/layout { End, Layout }
import ../rules/geometry { Point, pose }
import ../state/workbench
import ./wording

pub view LooseEnds(layout: Layout, unit: F64) {
  for i, end in layout.loose_ends() key "{end.piece} {end.port.name}" {
    // It sits back on its own piece, so that two ends which nearly touch can both be clicked.
    at = layout.end_pose(end).then(pose(-0.7 * unit, 0.0, 0.0)).at
    <Marker
      end={end}
      at={at}
      unit={unit}
      label="Loose end {i + 1}, on {layout.kind_of(end.piece).name}"
    />
  }
}

view Marker(end: End, at: Point, unit: F64, label: Str) {
  live position = workbench.chosen.find(end)

  <g
    class="loose-end"
    transform="translate({at.x} {at.y}) scale({unit / 10.0})"
    role="button"
    tabindex="0"
    aria-label={label}
    aria-pressed={@position is not none}
    on.pointerdown={event.stop_propagation()}
    on.click={workbench.toggle_end(end)}
    on.keydown.enter={workbench.toggle_end(end)}
    on.keydown.space.prevent={workbench.toggle_end(end)}
  >
    <circle class="reach" r="14"/>
    <circle class="disc" r={if @position is none { 7 } else { 12 }}/>
    if @position is some(position) { <text y="5">{wording.letter(position)}</text> }
  </g>
}
