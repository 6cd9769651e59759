// The marks on pieces that are kept, and on those that a swap would take up.
import ../rules/geometry { Point, direction, distance }
import ../rules/layout { Layout, PieceId }

pub view PieceMarks(layout: Layout, going: [PieceId], unit: F64) {
  live marked = layout.pieces.keys().filter(id => layout.pieces[id].is_kept or going.has(id))

  // A drag redraws this on every frame, so an unmarked table does no more work.
  live loose_spots: List<Point> = if @marked.is_empty() {
    []
  } else {
    layout.loose_ends().map(end => layout.end_pose(end).at)
  }

  for piece in @marked {
    (middle, is_going) = (layout.lanes_of(piece)[0].middle(), going.has(piece))

    // Where a loose end's marker could hide it, it stands to one side, on a stalk.
    is_crowded = @loose_spots.any(spot => distance(spot, middle.at) < 4.0 * unit)
    head = direction(middle.heading + 90.0) * if is_crowded { 26.0 } else { 0.0 }
    word = if is_going { "Would be taken up" } else { "Kept" }
    <g
      class={if is_going { "mark going" } else { "mark kept" }}
      transform="translate({middle.at.x} {middle.at.y}) scale({unit / 10.0})"
      role="img"
      aria-label="{word}: {layout.kind_of(piece).name}"
    >
      <g>
        <line x2={head.x} y2={head.y}/>
        <g transform="translate({head.x} {head.y})">
          <circle r="10"/>
          if is_going {
            <path d="M-4 -4L4 4M-4 4L4 -4"/>
          } else {
            <rect x="-5" y="-1.5" width="10" height="7.5" rx="1"/>
            <path d="M-3 -1V-3.5A3 3 0 0 1 3 -3.5V-1"/>
          }
        </g>
      </g>
    </g>
  }
}
