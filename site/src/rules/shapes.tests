import ./helpers { is_at }

// Its far end is 400 sin 30° = 200 ahead, and 400 (1 - cos 30°) = 53.59 to the side.
const arc = Arc { radius: 400.0, sweep: 30.0 }

test "a curve bends left or right, by which end is joined" {
  curve = Shape.curve(arc)
  [left, right] = curve.routes() else panic("a curve has two routes")
  expect is_at(curve.advance(left), 200.0, -53.59, -30.0)
  expect is_at(curve.advance(right), 200.0, 53.59, 30.0)
  expect curve.ports() == [:entry, :exit]
}

test "a switch has three ends, which face outward" {
  switch = Shape.switch(:left, 230.0, arc)
  expect is_at(switch.port_pose(:entry), 0.0, 0.0, 180.0)
  expect is_at(switch.port_pose(:exit), 230.0, 0.0, 0.0)
  expect is_at(switch.port_pose(:branch), 200.0, -53.59, -30.0)
}

test "a left switch bends right for a train that comes from its branch" {
  switch = Shape.switch(:left, 230.0, arc)
  expect is_at(switch.advance(Route { from: :branch, to: :entry }), 200.0, 53.59, 30.0)
  expect switch.lane_along(Route { from: :branch, to: :exit }) is none
}
