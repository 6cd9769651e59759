// The run of a suggestion or a swap, drawn where it would lie.
import ../rules/closures { Closure }
import ../rules/geometry { pose }
import ../state/workbench
import ./track { Track }

pub view Ghost(closure: Closure, unit: F64) {
  for i, piece in closure.pieces key i {
    kind = workbench.layout.kinds.get(piece.kind) else continue
    <Track
      class="suggested"
      class.misses={not closure.fits}
      shape={kind.shape}
      pose={piece.pose}
      scale={workbench.plan.scale}
    />

    // A name goes on the outside of its curve, where there's more room.
    aside = pose(0.0, -workbench.plan.scale.bed - 2.4 * unit, 0.0)
    at = kind.shape.lanes()[0].placed(piece.pose).middle().then(aside).at
    <text x={at.x} y={at.y} font-size={1.5 * unit} stroke-width={0.4 * unit}>{kind.name}</text>
  }
}
