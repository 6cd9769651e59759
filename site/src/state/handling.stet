// The selected piece, and what can be done with it and its section.
import widgets/toasts
import ../rules/building { pull_apart, snap, take_up }
import ../rules/geometry { Point, bearing, direction, distance }
import ../rules/layout { Layout, PieceId }
import ../rules/mirror { Shortage, mirror, mirrored_ends }
import ../rules/sections { center_of, section_of, slide, turn }
import ./workbench

// The buttons and the keys turn a section by this many degrees.
pub const turn_step = 15.0

// The turning handle moves in steps that the usual curves' angles are all multiples of.
pub const handle_step = 1.25

pub type Grip = slide | turn

// How far a pointer can stray before a click becomes a drag.
const slack_pixels = 4.0

// `at` is on the table, which a zoom can move under a pointer that's still.
pub data Pointer { id: Int, at: Point, on_screen: Point }

// `pixel` is how many millimeters one covered at the start.
data Drag { grip: Grip, start: Pointer, now: Point, pixel: F64, has_moved: Bool = false }

var drag: Drag? = none

pub live section: List<PieceId> = if workbench.selected is some(piece) {
  section_of(workbench.layout, piece).pieces()
} else {
  []
}

live snap_reach = 1.5 * workbench.plan.scale.bed

pub live is_dragging = @drag?.has_moved else false

// The plan doesn't change until the drop, so a drag that's interrupted leaves no trace.
pub live shown_layout = if @drag is some(drag) and drag.has_moved {
  dragged(drag)
} else {
  workbench.layout
}

fn dragged(drag: Drag) -> Layout {
  var layout = workbench.layout
  if @section.is_empty() { return layout }

  match drag.grip {
    :slide => {
      // The point that's held stays on the table, so track can't be lost over the edge.
      slide(edit layout, @section, workbench.plan.table.nearest_to(drag.now) - drag.start.at)

      // Where the track is drawn small, it snaps from further away.
      reach = max(@snap_reach, 3.0 * slack_pixels * drag.pixel)
      snap(edit layout, @section, reach, workbench.plan.tolerance)
    }
    :turn => {
      center = center_of(layout, @section)
      angle = bearing(center, drag.now) - bearing(center, drag.start.at)
      turn(edit layout, @section, (angle / handle_step).round() * handle_step)
    }
  }

  layout
}

// Only one pointer drags at a time. A second finger never gets here, since pinch.stet hears it
// first and cancels the drag.
pub fn grab(piece: PieceId, grip: Grip, pointer: Pointer, pixel: F64) {
  if @drag is some(drag) and drag.start.id != pointer.id { return }
  workbench.select(piece)
  @drag = Drag { grip, start: pointer, now: pointer.at, pixel }
}

pub fn move_to(pointer: Pointer) {
  if edit @drag is some(drag) and drag.start.id == pointer.id {
    drag.now = pointer.at
    if distance(drag.start.on_screen, pointer.on_screen) > slack_pixels { drag.has_moved = true }
  }
}

pub fn drop(pointer: Int) {
  if @drag?.start.id != pointer { return }
  dropped = copy @shown_layout
  @drag = none
  workbench.change(plan => plan.layout = dropped)
}

pub fn cancel_drag() { @drag = none }

// Steps through the pieces in the order that they were laid.
pub fn select_another(step: Int) {
  pieces = workbench.layout.pieces.keys().sorted()
  if pieces.is_empty() or @drag is not none { return }

  current = pieces.find_where(piece => piece == workbench.selected) else min(0, -step)
  workbench.select(pieces[(current + step).floor_mod(pieces.size)])
}

pub fn turn_section(degrees: F64) {
  pieces = copy @section
  workbench.change(plan => turn(edit plan.layout, pieces, degrees))
}

pub fn mirror_section() {
  if @section.is_empty() { return }

  var layout = workbench.layout
  ends = mirrored_ends(layout, @section, workbench.chosen)
  mirror(edit layout, @section) catch shortage { return report(shortage) }
  workbench.change_with_ends((plan, chosen) => (plan.layout, chosen) = (layout, ends))
}

fn report(shortage: Shortage) {
  needs = shortage.counts.map((id, count) => {
    kind = workbench.layout.kinds[id]
    hand = if kind.shape is :switch(:left, _, _) { "right" } else { "left" }
    switches = count.with_noun("more {hand} switch", "more {hand} switches")
    "{switches} of the same size as “{kind.name}”"
  })

  toasts.show(
    "This section can't be mirrored. Your box needs {needs.join(", and ")}.",
    kind: :error,
    duration: 10s,
  )
}

// As in a drag, the selected piece stays on the table.
pub fn nudge_section(offset: Point) {
  start = center_of(workbench.layout, [workbench.selected else return])
  pieces = copy @section
  workbench.change(
    plan => slide(edit plan.layout, pieces, plan.table.nearest_to(start + offset) - start)
  )
}

// A nudge doesn't snap, or a piece that had just been uncoupled could never be moved away.
pub fn snap_section() {
  (pieces, reach) = (copy @section, @snap_reach)
  workbench.change(plan => snap(edit plan.layout, pieces, reach, plan.tolerance))
}

// The piece is drawn a little to one side, so that it's plain that it has come free.
pub fn uncouple_piece() {
  piece = workbench.selected else return
  aside = direction(workbench.layout.lanes_of(piece)[0].middle().heading + 90.0)
  workbench.change(plan => {
    pull_apart(edit plan.layout, piece)
    slide(edit plan.layout, [piece], aside * plan.scale.bed * 1.05)
  })
}

pub fn toggle_kept() {
  piece = workbench.selected else return
  workbench.change(plan => plan.layout.set_kept(piece, not plan.layout.pieces[piece].is_kept))
}

// The ends that this frees are chosen, ready for something else to go there.
pub fn put_back_piece() {
  piece = workbench.selected else return
  freed = workbench.layout.ends_of(piece).filter_map(end => workbench.layout.partners.get(end))
  workbench.change(plan => take_up(edit plan.layout, [piece]))
  if not freed.is_empty() { workbench.choose_too(freed) }
}

pub fn put_back_section() {
  pieces = copy @section
  workbench.change(plan => take_up(edit plan.layout, pieces))
}
