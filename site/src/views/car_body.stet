// A passenger car from above, drawn to scale.
import ../rules/cars { Car }
import ../rules/geometry { Pose }
import ./paths

pub view CarBody(car: Car, pose: Pose, ...g) {
  <g transform={paths.transform(pose)} ...>
    <rect
      class="body"
      x={-car.length / 2.0}
      y={-car.width / 2.0}
      width={car.length}
      height={car.width}
      rx={car.width * 0.1}
    />
    <rect
      class="roof"
      x={-car.length * 0.48}
      y={-car.width * 0.28}
      width={car.length * 0.96}
      height={car.width * 0.56}
      rx={car.width * 0.2}
    />
    for vent in -3..=3 {
      <circle cx={F64(vent) * car.length * 0.13} r={car.width * 0.1}/>
    }
  </g>
}
