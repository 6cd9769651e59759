// Places and paths on the table. Lengths are in millimeters, and y grows toward the table's front
// edge, as it does on a screen. Angles are in degrees, so a positive one turns to the right.
import json { Json }
import vectors { Vec2 }

pub type Point = Vec2<F64>

pub fn point(x: F64, y: F64) -> Point { Vec2 { x, y } }

pub fn distance(a: Point, b: Point) -> F64 { (a - b).length() }

pub fn average(points: [Point]) -> Point {
  point(points.sum(it => it.x), points.sum(it => it.y)) / F64(points.size)
}

// One millimeter along a heading.
pub fn direction(heading: F64) -> Point {
  point(heading.to_radians().cos(), heading.to_radians().sin())
}

pub fn bearing(from: Point, to: Point) -> F64 { (to.y - from.y).atan2(to.x - from.x).to_degrees() }

// The shorter turn from one heading to another, from -180 to 180.
pub fn turn_between(from: F64, to: F64) -> F64 { (to - from + 180.0).floor_mod(360.0) - 180.0 }

// A place, and the way that something faces there.
pub data Pose { at: Point, heading: F64 }
pub Pose is Json

pub fn pose(x: F64, y: F64, heading: F64) -> Pose { Pose { at: point(x, y), heading } }

pub const origin = pose(0.0, 0.0, 0.0)

// Where `step` leads, if it's measured from this pose.
pub fn Pose.then(self, step: Pose) -> Pose {
  Pose {
    at: @at + step.at.rotate(direction(@heading)),
    heading: (@heading + step.heading).floor_mod(360.0),
  }
}

// The step that leads from this pose to `other`.
pub fn Pose.step_to(self, other: Pose) -> Pose {
  Pose {
    at: (other.at - @at).rotate(direction(-@heading)),
    heading: (other.heading - @heading).floor_mod(360.0),
  }
}

pub fn Pose.reversed(self) -> Pose {
  Pose { at: @at, heading: (@heading + 180.0).floor_mod(360.0) }
}

// As it's seen in a mirror that stands up and down the table, where x is `axis`.
pub fn Pose.mirrored(self, axis: F64) -> Pose {
  pose(2.0 * axis - @at.x, @at.y, (180.0 - @heading).floor_mod(360.0))
}

// The center line of a stretch of track. `bend` is 1 / radius, which is negative for a curve to the
// left, and zero for a straight.
pub data Lane { start: Pose, length: F64, bend: F64 }

// The pose that's `along` millimeters from the start. It may be beyond either end.
pub fn Lane.pose_at(self, along: F64) -> Pose {
  if @bend == 0.0 { return @start.then(pose(along, 0.0, 0.0)) }

  turn = along * @bend
  @start.then(pose(turn.sin() / @bend, (1.0 - turn.cos()) / @bend, turn.to_degrees()))
}

pub fn Lane.middle(self) -> Pose { @pose_at(@length / 2.0) }

pub fn Lane.finish(self) -> Pose { @pose_at(@length) }

pub fn Lane.reversed(self) -> Lane {
  Lane { start: @finish().reversed(), length: @length, bend: -@bend }
}

// Where this lane lies if it's measured from `base`.
pub fn Lane.placed(self, base: Pose) -> Lane { Lane { ..self, start: base.then(@start) } }

// The x of each point that could be its leftmost or rightmost. Those are its ends, and wherever a
// curve heads straight up or down the table.
pub fn Lane.side_extremes(self) -> List<F64> {
  var places: List<F64> = [0.0, @length]
  if @bend != 0.0 {
    for heading in [90.0, 270.0] {
      along = turn_between(@start.heading, heading).to_radians() / @bend
      if 0.0 < along < @length { places.push(along) }
    }
  }

  places.map(along => @pose_at(along).at.x)
}

// How far along the lane `spot` is straight across from, or none if that's beyond an end.
pub fn Lane.abreast_of(self, spot: Point) -> F64? {
  local = (spot - @start.at).rotate(direction(-@start.heading))
  along = if @bend == 0.0 {
    local.x
  } else {
    (local.x * @bend).atan2(1.0 - local.y * @bend) / @bend
  }

  if 0.0 <= along <= @length { along } else { none }
}

pub fn Lane.distance_to(self, spot: Point) -> F64 {
  if @abreast_of(spot) is some(along) { return distance(spot, @pose_at(along).at) }
  min(distance(spot, @start.at), distance(spot, @finish().at))
}

// Track is checked at stations this many millimeters apart, which is well under its width.
pub const station_spacing = 8.0

// Cuts the lane into equal parts of at most `spacing`, and says how far along each one's middle is.
pub fn Lane.stations(self, spacing: F64) -> List<F64> {
  count = (@length / spacing).ceil().to_int_clamped(1, 10_000)
  List.filled_by(count, i => (F64(i) + 0.5) * @length / F64(count))
}
