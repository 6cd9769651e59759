import ./geometry { Pose, distance, point, turn_between }

pub fn is_at(found: Pose, x: F64, y: F64, heading: F64) -> Bool {
  distance(found.at, point(x, y)) < 0.001 and turn_between(found.heading, heading).abs() < 0.001
}
