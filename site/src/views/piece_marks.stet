// The marks that sit on the middle of a piece.
import ../rules/layout { Layout, PieceId }
import ../rules/sections { center_of }

pub view KeptMarks(layout: Layout, unit: F64) {
  for id, piece in layout.pieces key id {
    if not piece.is_kept { continue }
    <Mark class="kept" layout={layout} piece={id} unit={unit} word="Kept">
      <rect x="-5" y="-1.5" width="10" height="7.5" rx="1"/>
      <path d="M-3 -1V-3.5A3 3 0 0 1 3 -3.5V-1"/>
    </Mark>
  }
}

view Mark(layout: Layout, piece: PieceId, unit: F64, word: Str, children: view(), ...g) {
  at = center_of(layout, [piece])

  <g
    class="mark"
    transform="translate({at.x} {at.y}) scale({unit / 10.0})"
    role="img"
    aria-label="{word}: {layout.kind_of(piece).name}"
    ...
  >
    <circle r="10"/>
    children()
  </g>
}
