// A piece of track, drawn to scale.
import ../rules/geometry { Pose }
import ../rules/shapes { Shape }
import ../rules/tabletop { Scale }
import ./paths

pub view Track(shape: Shape, pose: Pose, scale: Scale, ...g) {
  live lanes = shape.lanes()
  live ballast = scale.bed * 1.4

  // These are live values so that a drag, which changes only the pose, doesn't work them out again.
  live center_lines = paths.center_lines(@lanes)
  live sleepers = paths.sleepers(@lanes, scale)
  live rails = paths.rails(@lanes, scale)
  live end_marks = paths.end_marks(@lanes, @ballast)

  <g class="track" transform={paths.transform(pose)} ...>
    <path class="ballast" d={@center_lines} stroke-width={@ballast}/>
    <path class="sleepers" d={@sleepers} stroke-width={scale.gauge * 0.3}/>
    <path class="rails" d={@rails} stroke-width={scale.gauge * 0.17}/>
    <path class="end-marks" d={@end_marks} stroke-width={scale.gauge * 0.14}/>
  </g>
}
