// The table as seen from above, with everything that's on it. One unit of the drawing is a
// millimeter.
import extra/zoomable { Zoom, Zoomable }
import ../rules/tabletop { Tabletop }
import ../state/closing
import ../state/workbench
import ./ghost { Ghost }
import ./loose_ends { LooseEnds }
import ./track { Track }

var zoom = Zoom.new()

// Labels and markers are sized by this, so they look the same on any table.
live unit = F64(max(workbench.plan.table.width, 2 * workbench.plan.table.depth)) / 100.0

live marker_unit = @unit / @zoom.scale.sqrt()

live margin = 4.0 * @unit
live view_width = F64(workbench.plan.table.width) + 2.0 * @margin
live view_height = F64(workbench.plan.table.depth) + 2.0 * @margin

pub view TableView() {
  <Zoomable label="Table" zoom={edit @zoom} fills={true} wheel_zooms={true} most={12.0}>
    <svg
      id="table"
      viewBox="{-@margin} {-@margin} {@view_width} {@view_height}"
      role="group"
      aria-label="Track plan"
    >
      <Baseboard table={workbench.plan.table}/>
      for id, piece in workbench.layout.pieces key id {
        kind = workbench.layout.kinds.get(piece.kind) else continue
        <Track class="piece" shape={kind.shape} pose={piece.pose} scale={workbench.plan.scale}/>
      }
      if closing.previewed is some(closure) { <Ghost closure={closure} unit={@marker_unit}/> }
      <LooseEnds layout={workbench.layout} unit={@marker_unit}/>
    </svg>
  </Zoomable>
}

view Baseboard(table: Tabletop) {
  <pattern id="grid" width="100" height="100" patternUnits="userSpaceOnUse">
    <path class="grid" d="M0 0H100V100H0Z" stroke-width={@unit * 0.08}/>
  </pattern>
  <rect class="frame" width={table.width} height={table.depth} stroke-width={@unit * 1.6}/>
  <rect class="baize" width={table.width} height={table.depth}/>
  <rect fill="url(#grid)" width={table.width} height={table.depth}/>
  <text class="caption" y={-1.6 * @unit} font-size={1.4 * @unit}>
    "{table.width.with_commas()} × {table.depth.with_commas()} mm, in 100 mm squares"
  </text>
}
