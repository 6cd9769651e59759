import ./helpers { is_at }

const right_quarter = Lane { start: pose(10.0, 20.0, 0.0), length: 157.07963267948966, bend: 0.01 }

expect turn_between(350.0, 10.0) == 20.0
expect turn_between(10.0, 350.0) == -20.0

test "a step is measured from the way that a pose faces" {
  expect is_at(pose(100.0, 50.0, 90.0).then(pose(30.0, 10.0, 300.0)), 90.0, 80.0, 30.0)
}

test "the step to a pose leads to it" (x: i16, y: i16, from: i16, to: i16) {
  start = pose(12.0, -7.0, F64(from))
  step = start.step_to(pose(F64(x), F64(y), F64(to)))
  expect is_at(start.then(step), F64(x), F64(y), F64(to))
}

test "a quarter circle ends one radius ahead and one to the side" {
  expect is_at(right_quarter.finish(), 110.0, 120.0, 90.0)
  expect is_at(Lane { ..right_quarter, bend: -0.01 }.finish(), 110.0, -80.0, 270.0)
  expect is_at(right_quarter.reversed().finish(), 10.0, 20.0, 180.0)
}

test "a mirror swaps left for right, and leaves up and down alone" {
  expect is_at(pose(100.0, 50.0, 30.0).mirrored(130.0), 160.0, 50.0, 150.0)
  expect is_at(pose(100.0, 50.0, 270.0).mirrored(0.0), -100.0, 50.0, 270.0)
}

test "a lane reaches as far to each side as its extremes do" (heading: u16) {
  lane = Lane { ..right_quarter, start: pose(0.0, 0.0, F64(heading)), bend: each(0.01, -0.01, 0.0) }
  extremes = lane.side_extremes().sorted()
  sampled = lane.stations(0.5).map(along => lane.pose_at(along).at.x).sorted()
  expect -1e-9 <= sampled[0] - extremes[0] <= 0.25
  expect -1e-9 <= extremes[extremes.size - 1] - sampled[sampled.size - 1] <= 0.25
}

test "a spot is abreast of a lane only between its ends" {
  lane = Lane { ..right_quarter, bend: each(0.01, -0.01, 0.0) }
  aside = pose(0.0, each(-30.0, 30.0), 0.0)
  expect lane.abreast_of(lane.pose_at(40.0).then(aside).at) is some(along)
    and along.is_near(40.0, 1e-9)
  expect lane.abreast_of(lane.pose_at(-1.0).then(aside).at) is none
  expect lane.abreast_of(lane.pose_at(158.0).then(aside).at) is none
}

test "a spot's distance is from the lane's side, or else from its nearer end" {
  expect right_quarter.distance_to(point(100.0, 0.0)).is_near(50.0, 1e-9)
  expect right_quarter.distance_to(point(7.0, 16.0)).is_near(5.0, 1e-9)
  expect right_quarter.distance_to(point(115.0, 132.0)).is_near(13.0, 1e-9)
}

expect Lane { start: origin, length: 30.0, bend: 0.0 }.stations(12.0) == [5.0, 15.0, 25.0]
