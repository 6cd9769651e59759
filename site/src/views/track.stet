// A piece of track, drawn to scale.
import ../rules/geometry { Pose }
import ../rules/shapes { Shape }
import ../rules/tabletop { Scale }
import ./paths

pub view Track(shape: Shape, pose: Pose, scale: Scale, ...g) {
  live lanes = shape.lanes()
  live ballast = scale.bed * 1.4

  <g class="track" transform={paths.transform(pose)} ...>
    <path class="ballast" d={paths.center_lines(@lanes)} stroke-width={@ballast}/>
    <path class="sleepers" d={paths.sleepers(@lanes, scale)} stroke-width={scale.gauge * 0.3}/>
    <path class="rails" d={paths.rails(@lanes, scale)} stroke-width={scale.gauge * 0.17}/>
    <path
      class="end-marks"
      d={paths.end_marks(@lanes, @ballast)}
      stroke-width={scale.gauge * 0.14}
    />
  </g>
}
