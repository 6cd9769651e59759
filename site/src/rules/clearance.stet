// Finds where cars on neighboring tracks would scrape. On a curve, the middle of a long car cuts
// inside the rails and its ends swing outside them, so tracks need to be further apart there.
import json { Json }
import ./encounters { Encounter, Spot, find_encounters, stretches }
import ./geometry { Point, Pose, average, bearing, distance, turn_between }
import ./layout { Layout, PieceId }

pub type CarLength = F64 where 20.0 <= it <= 600.0, "Enter 20 to 600 mm."
pub type CarWidth = F64 where 10.0 <= it <= 80.0, "Enter 10 to 80 mm."

// `trucks` is the distance between the pivots of its two trucks, which follow the center line.
pub data Car { length: CarLength, width: CarWidth, trucks: CarLength } where trucks <= length
pub Car is Json

// If the trucks would no longer fit under the car, they move in to the same share of its length.
pub fn Car.with_length(self, length: CarLength) -> Car {
  if @trucks <= length { return Car { ..self, length } }
  Car { ..self, length, trucks: (length * @trucks / @length).round().clamp(20.0, length) }
}

// Tracks that meet at a wider angle than this are crossing, and not running side by side.
const widest_parallel = 30.0

// How far the car's middle is from the center of a curve.
fn Car.middle_radius(self, radius: F64) -> F64 {
  max(0.0, radius * radius - @trucks * @trucks / 4.0).sqrt()
}

// How far the car's side comes inside a curve's center line.
fn Car.inner_reach(self, radius: F64) -> F64 { radius - @middle_radius(radius) + @width / 2.0 }

// How far its corners swing outside that line.
fn Car.outer_reach(self, radius: F64) -> F64 {
  (@middle_radius(radius) + @width / 2.0).hypot(@length / 2.0) - radius
}

// Where a car's middle is, when its trucks are at these two points.
pub fn car_pose(back: Point, front: Point) -> Pose {
  Pose { at: (back + front) / 2.0, heading: bearing(back, front) }
}

// Which side of a track something is on.
type Flank = beside_straight | inside(radius: F64) | outside(radius: F64)

fn flank_of(spot: Spot, other: Spot) -> Flank {
  bend = spot.lane.bend
  if bend == 0.0 { return :beside_straight }

  radius = 1.0 / bend.abs()
  if spot.pose().step_to(other.pose()).at.y * bend > 0.0 {
    :inside(radius)
  } else {
    :outside(radius)
  }
}

fn Car.reach(self, flank: Flank) -> F64 {
  match flank {
    :beside_straight => @width / 2.0
    :inside(radius) => @inner_reach(radius)
    :outside(radius) => @outer_reach(radius)
  }
}

// Where a car stands when it reaches furthest toward `other`. That's with its middle at the spot,
// or on the outside of a curve, with a corner there.
fn Car.worst_pose(self, spot: Spot, other: Spot) -> Pose {
  var middle = spot.along, half_span = @trucks / 2.0
  flank = flank_of(spot, other)
  if flank is :inside(radius) | :outside(radius) {
    half_span = radius * half_span.atan2(@middle_radius(radius))
  }

  if flank is :outside(radius) {
    middle += radius * (@length / 2.0).atan2(@middle_radius(radius) + @width / 2.0)
  }

  car_pose(spot.lane.pose_at(middle - half_span).at, spot.lane.pose_at(middle + half_span).at)
}

fn Car.needed_spacing(self, encounter: Encounter) -> F64 {
  @reach(flank_of(encounter.a, encounter.b)) + @reach(flank_of(encounter.b, encounter.a))
}

fn Car.overlap(self, encounter: Encounter) -> F64 { @needed_spacing(encounter) - encounter.spacing }

// A stretch where two cars would touch. `extent` dots the line between its tracks, and the rest
// describes its worst place.
pub data Scrape {
  pieces: List<PieceId>,
  extent: List<Point>,
  at: Point,
  spacing: F64,
  needed: F64,
  cars: (Pose, Pose),
}

pub fn find_scrapes(layout: Layout, car: Car) -> List<Scrape> {
  near = find_encounters(layout, layout.pieces.keys(), 2.0 * longest_reach(layout, car))
  touching = near.filter(encounter => is_parallel(encounter) and car.overlap(encounter) > 0.0)
  stretches(layout, touching).map(stretch => describe(stretch, car))
}

fn longest_reach(layout: Layout, car: Car) -> F64 {
  var longest: F64 = car.width / 2.0
  for lane in layout.pieces.keys().flat_map(piece => layout.lanes_of(piece)) {
    if lane.bend == 0.0 { continue }
    radius = 1.0 / lane.bend.abs()
    longest = max(longest, max(car.inner_reach(radius), car.outer_reach(radius)))
  }

  longest
}

fn is_parallel(encounter: Encounter) -> Bool {
  angle = turn_between(encounter.a.pose().heading, encounter.b.pose().heading).abs()
  min(angle, 180.0 - angle) <= widest_parallel
}

fn describe(stretch: [Encounter], car: Car) -> Scrape {
  worst = stretch.max_by(it => car.overlap(it)) else panic("a stretch is never empty")

  // Concentric curves are equally bad all the way round, so the cars are shown in the middle.
  as_bad = stretch.filter(it => car.overlap(it) >= car.overlap(worst) * 0.99)
  center = average(as_bad.map(midpoint))
  shown = as_bad.min_by(it => distance(midpoint(it), center)) else panic("the worst is one of them")
  Scrape {
    pieces: Set.of(stretch.flat_map(it => [it.a.piece, it.b.piece])).keys(),
    extent: stretch.map(midpoint),
    at: midpoint(shown),
    spacing: worst.spacing,
    needed: car.needed_spacing(worst),
    cars: (car.worst_pose(shown.a, shown.b), car.worst_pose(shown.b, shown.a)),
  }
}

fn midpoint(encounter: Encounter) -> Point {
  average([encounter.a.pose().at, encounter.b.pose().at])
}
