// The table as seen from above, with all that's on it. One unit of the drawing is a millimeter.
import browser
import extra/zoomable { Zoom, Zoomable }
import ../rules/dots { Aim }
import ../rules/geometry { Point, direction, point }
import ../rules/layout { PieceId }
import ../rules/sections { center_of }
import ../rules/tabletop { Tabletop }
import ../state/checks
import ../state/closing
import ../state/handling { Grip, Pointer }
import ../state/running
import ../state/workbench
import ./ghost { Ghost }
import ./loose_ends { LooseEnds }
import ./piece_marks { PieceMarks }
import ./pinch
import ./track { Track }
import ./train_view { Trains }
import ./warnings { Warnings }

type Target = table | dot | track(PieceId, Grip)

var zoom = Zoom.new()

// What a press landed on, while that press bubbles up to the drawing, which can say where it is.
var pressed = Target.table

var aim: Aim? = none

// Labels and markers are sized by this, so they look the same on any table.
live unit = F64(max(workbench.plan.table.width, 2 * workbench.plan.table.depth)) / 100.0
live marker_unit = @unit / @zoom.scale.sqrt()

live margin = 4.0 * @unit
live view_width = F64(workbench.plan.table.width) + 2.0 * @margin
live view_height = F64(workbench.plan.table.depth) + 2.0 * @margin

// The pieces that the swap on show would take up.
live going: List<PieceId> = if handling.is_dragging { [] } else { closing.previewed_taken }

fn pixel_size(event: PointerEvent) -> F64 {
  max(@view_width / event.width, @view_height / event.height)
}

fn table_point(event: PointerEvent) -> Point {
  from_center = point(event.x - event.width / 2.0, event.y - event.height / 2.0)
  point(@view_width, @view_height) / 2.0 - @margin + from_center * pixel_size(event)
}

fn pointer_of(event: PointerEvent) -> Pointer {
  Pointer { id: event.id, at: table_point(event), on_screen: point(event.client_x, event.client_y) }
}

fn take_aim(event: PointerEvent) {
  @aim = Aim { at: table_point(event), pixel: pixel_size(event) }
}

// A press on bare table is left for the frame, which pans.
fn press(event: PointerEvent) {
  take_aim(event)
  match replace(edit @pressed, :table) {
    :table => workbench.select(none)
    :dot => event.stop_propagation()
    :track(piece, grip) => if event.button == 0 {
      event.stop_propagation()
      handling.grab(piece, grip, pointer_of(event), pixel_size(event))
    }
  }
}

// A tap counts where the finger landed, even if it then rolls.
fn move(event: PointerEvent) {
  if not event.touch { take_aim(event) }
  handling.move_to(pointer_of(event))
}

pub view TableView() {
  <Zoomable
    label="Table"
    zoom={edit @zoom}
    fills={true}
    wheel_zooms={true}
    most={12.0}
    on.mount={pinch.watch_fingers(element)}
  >
    <svg
      id="table"
      viewBox="{-@margin} {-@margin} {@view_width} {@view_height}"
      role="group"
      aria-label="Track plan"
      on.pointerdown={press(event)}
      on.pointermove={move(event)}
      on.pointerup={handling.drop(event.id)}
      on.pointercancel={handling.cancel_drag()}
    >
      <Baseboard table={workbench.plan.table}/>
      <Pieces/>
      if not handling.is_dragging {
        if closing.previewed is some(offer) {
          <Ghost closure={offer.closure()} unit={@marker_unit}/>
        }
        if running.is_running { <Trains/> }
        <Warnings unit={@marker_unit}/>
      }
      <PieceMarks layout={handling.shown_layout} going={@going} unit={@marker_unit}/>
      if workbench.selected is some(piece) { <TurnHandle piece={piece}/> }
      <LooseEnds
        layout={handling.shown_layout}
        unit={@marker_unit}
        aim={@aim}
        on.press={@pressed = :dot}
      />
    </svg>
  </Zoomable>
}

view Baseboard(table: Tabletop) {
  <pattern id="grid" width="100" height="100" patternUnits="userSpaceOnUse">
    <path class="grid" d="M0 0H100V100H0Z" stroke-width={@unit * 0.08}/>
  </pattern>
  <rect class="frame" width={table.width} height={table.depth} stroke-width={@unit * 1.6}/>
  <rect class="baize" width={table.width} height={table.depth}/>
  <rect fill="url(#grid)" width={table.width} height={table.depth}/>
  <text class="caption" y={-1.6 * @unit} font-size={1.4 * @unit}>
    "{table.width.with_commas()} × {table.depth.with_commas()} mm, in 100 mm squares"
  </text>
}

view Pieces() {
  for id, piece in handling.shown_layout.pieces key id {
    kind = workbench.layout.kinds.get(piece.kind) else continue
    <Track
      class="piece"
      class.in-section={handling.section.has(id)}
      class.overhanging={checks.overhanging.has(id)}
      class.highlighted={checks.highlighted.has(id)}
      class.faded={@going.has(id)}
      class.selected={workbench.selected == id}
      shape={kind.shape}
      pose={piece.pose}
      scale={workbench.plan.scale}
      on.pointerdown={@pressed = :track(id, :slide)}
    />
  }
}

// A knob on an arm, which swings round with the section.
view TurnHandle(piece: PieceId) {
  center = center_of(handling.shown_layout, handling.section)
  heading = handling.shown_layout.lanes_of(piece)[0].middle().heading - 90.0
  knob = center + direction(heading) * 6.0 * @marker_unit

  <line
    class="arm"
    x1={center.x}
    y1={center.y}
    x2={knob.x}
    y2={knob.y}
    stroke-width={0.2 * @marker_unit}
  />
  <g
    class="knob"
    transform="translate({knob.x} {knob.y}) scale({@marker_unit / 10.0})"
    on.pointerdown={@pressed = :track(piece, :turn)}
  >
    <title>"Drag to turn the section"</title>
    <circle r="13"/>
    <path d="M6 2A6.3 6.3 0 1 1 5.5 -3M6.5 -7.5V-2.5H1.5"/>
  </g>
}
