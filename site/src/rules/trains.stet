// Where a train's cars are, as it runs round a circuit.
import ./cars { Car, car_pose }
import ./geometry { Lane, Point, Pose }
import ./layout { Layout }
import ./loops { Loop, separate_circuits }

const most_cars = 3

// The lanes of a circuit, in order.
pub type Course { lanes: List<Lane> }

// A train runs on each closed circuit, unless an earlier train uses some of the same track.
pub fn courses(layout: Layout, loops: [Loop]) -> List<Course> {
  separate_circuits(loops).map(ring => Course { lanes: ring.lanes(layout) })
}

fn Course.length(self) -> F64 { @lanes.sum(lane => lane.length) }

fn Course.point_at(self, traveled: F64) -> Point {
  var along = traveled.floor_mod(@length())
  for lane in @lanes {
    if along <= lane.length { return lane.pose_at(along).at }
    along -= lane.length
  }

  @lanes[0].start.at
}

// The leading car is first. A short circuit gets a shorter train.
pub fn Course.cars(self, car: Car, traveled: F64) -> List<Pose> {
  pitch = car.length * 1.04
  count = (@length() / pitch / 2.0).to_int_clamped(1, most_cars)
  List.filled_by(count, i => {
    middle = traveled - F64(i) * pitch
    car_pose(@point_at(middle - car.trucks / 2.0), @point_at(middle + car.trucks / 2.0))
  })
}
