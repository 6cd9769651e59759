// The marker on each loose end, which is also the button that chooses it.
import ../rules/dots { Aim, Dot, dots_of }
import ../rules/layout { End, Layout }
import ../state/workbench
import ./wording

// Markers overlap, so the one on top hears a click that may be for another. `aim` decides.
pub view LooseEnds(layout: Layout, unit: F64, aim: Aim?, on.press) {
  live dots = dots_of(layout, 0.7 * unit)
  live aimed_at: List<End> = aim?.ends(@dots) else []

  fn click(end: End, event: PointerEvent) {
    // A screen reader's click comes from no pointer.
    is_aimed = event.click_count > 0 and not @aimed_at.is_empty()
    workbench.click_ends(if is_aimed { @aimed_at } else { [end] })
  }

  <g class="loose-ends" on.pointerdown={on.press()}>
    for i, dot in @dots key "{dot.end.piece} {dot.end.port.name}" {
      <Marker
        class.aimed-at={@aimed_at.has(dot.end)}
        dot={dot}
        unit={unit}
        aria-label="Loose end {i + 1}, on {layout.kind_of(dot.end.piece).name}"
        on.click={click(dot.end, event)}
      />
    }
  </g>
}

view Marker(dot: Dot, unit: F64, ...g) {
  live position = workbench.chosen.find(dot.end)

  <g
    class="loose-end"
    transform="translate({dot.at.x} {dot.at.y}) scale({unit / 10.0})"
    role="button"
    tabindex="0"
    aria-pressed={@position is not none}
    on.keydown.enter={workbench.click_ends([dot.end])}
    on.keydown.space.prevent={workbench.click_ends([dot.end])}
    ...
  >
    <circle class="reach" r="14"/>
    <circle class="disc" r={if @position is none { 7 } else { 12 }}/>
    if @position is some(position) { <text y="5">{wording.letter(position)}</text> }
  </g>
}
