// Where cars on two tracks touch, and which tracks are let off.
import ./berths { Berth, Stand }
import ./cars { Car }
import ./depths { climb, deepest, deepest_against, depth_of }
import ./geometry { Point, Pose, direction, distance, station_spacing }
import ./guides { Place }
import ./layout { Layout, PieceId }
import ./throats { Throat, spreading_from, throats_of }

// Tracks that meet at a wider angle than this are crossing, and not running side by side.
const widest_parallel = 30.0
const least_alignment = direction(widest_parallel).x

// Cars that only graze by a trace from the arithmetic don't touch.
const graze = 1e-6

// Two loose ends in line may run this far past each other, and still be one line.
const most_overshoot = 25.0

// A place that's this near to a loose end counts as being at it.
const tip_length = station_spacing / 2.0

// A loose end, and the pieces of its line that an overshoot could reach.
data Tip { at: Point, ahead: Point, pieces: Set<PieceId> }

// Two cars that overlap by `depth`. Their tracks are `spacing` apart there, on each side of `at`.
pub data Touch {
  cars: (Stand, Stand),
  depth: F64,
  pieces: (PieceId, PieceId),
  at: Point,
  spacing: F64,
}

pub type Traffic {
  car: Car,
  neighbors: Map<PieceId, List<PieceId>>,
  throats: List<Throat>,
  tips: List<Tip>,
}

pub fn Traffic.new(layout: Layout, car: Car) -> Traffic {
  Traffic {
    car,
    neighbors: Map.of(layout.pieces.keys(), piece => (piece, layout.neighbors(piece))),
    throats: throats_of(layout),
    tips: layout.loose_ends().map(end => {
      Pose { at, heading } = layout.end_pose(end)
      pieces = spreading_from(layout, layout.ends_of(end.piece), at, most_overshoot + tip_length)
      Tip { at, ahead: direction(heading), pieces }
    }),
  }
}

// The worst touch between two berths, if it's well over the `known` depth.
pub fn Traffic.worst_touch(self, a: Berth, b: Berth, known: F64?) -> Touch? {
  (ours, theirs) =
    try deepest(a, b, @car, known, (ours, theirs) => @touch(a, ours, b, theirs)?.depth else 0.0)
  @touch(a, ours, b, theirs)
}

// The worst touch that's close to a known one.
pub fn Traffic.worst_near(self, a: Berth, b: Berth, known: Touch) -> Touch {
  (ours, theirs) =
    climb(a, b, @car, known.cars, (ours, theirs) => @touch(a, ours, b, theirs)?.depth else 0.0)
  @touch(a, ours, b, theirs) else panic("a climb never goes down")
}

// For each stand of `a`, about its worst touch with a car in `b`.
pub fn Traffic.touches_along(self, a: Berth, b: Berth) -> List<Touch> {
  a.stands.filter_map(ours => @touch(a, ours, b, deepest_against(b, ours, @car)))
}

// Cars are judged by the tracks where they're closest. If those are let off, the cars may still
// touch further on, where they aren't.
fn Traffic.touch(self, a: Berth, ours: Stand, b: Berth, theirs: Stand) -> Touch? {
  whole_depth = depth_of(ours, theirs, @car)
  if whole_depth <= graze { return none }

  all = approaches(ours, theirs, @car)
  closest = all.min_by(it => it.apart) else panic("a car has ends")
  if @tracks_at(a, b, closest.at) is some(tracks) {
    return Touch((ours, theirs), whole_depth, tracks)
  }

  for it in all {
    depth = min(whole_depth, @car.width - it.apart)
    if depth > graze and it != closest and @tracks_at(a, b, it.at) is some(tracks) {
      return Touch((ours, theirs), depth, tracks)
    }
  }

  none
}

fn Touch.new(cars: (Stand, Stand), depth: F64, tracks: (Place, Place)) -> Touch {
  (a, b) = tracks
  Touch {
    cars,
    depth,
    pieces: (a.piece, b.piece),
    at: (a.at + b.at) / 2.0,
    spacing: distance(a.at, b.at),
  }
}

// The two berths' tracks on each side of `spot`, unless they're let off there.
fn Traffic.tracks_at(self, a: Berth, b: Berth, spot: Point) -> (Place, Place)? {
  // Either car can overhang the end of its track, and the other is then measured from that end.
  near = nearest_under(a, nearest_under(b, spot).at)
  far = nearest_under(b, near.at)
  if @lets_off(near, far) { none } else { (near, far) }
}

fn nearest_under(berth: Berth, spot: Point) -> Place {
  var nearest = berth.track[0].start
  for guide in berth.track {
    place = guide.nearest_to(spot)
    if (place.at - spot).length_squared() < (nearest.at - spot).length_squared() { nearest = place }
  }

  nearest
}

fn Traffic.lets_off(self, a: Place, b: Place) -> Bool {
  a.ahead.dot(b.ahead).abs() < least_alignment - 1e-9
    or a.piece == b.piece
    or @throats.any(throat => throat.lets_off((a.piece, a.at), (b.piece, b.at)))
    or @neighbors[a.piece].has(b.piece)
    or @is_gap(a, b)
}

// Two loose ends that face each other are one line that falls short or overshoots, and not
// neighboring tracks.
fn Traffic.is_gap(self, a: Place, b: Place) -> Bool {
  @tips.any(ours => {
    ours.pieces.has(a.piece) and @tips.any(theirs => {
      if not theirs.pieces.has(b.piece) or not @is_in_line(ours, theirs, b.at - a.at) {
        return false
      }

      reach = tip_length + @overshoot(ours, theirs)
      distance(ours.at, a.at) < reach and distance(theirs.at, b.at) < reach
    })
  })
}

// Whether two ends face each other, and a step across goes less than half a car to the side.
fn Traffic.is_in_line(self, ours: Tip, theirs: Tip, step: Point) -> Bool {
  ours.ahead.dot(theirs.ahead) < 0.0
    and [ours.ahead, theirs.ahead].all(ahead => ahead.cross(step).abs() < @car.width / 2.0)
}

// How far apart two ends are, if they've run past each other in line by no more than is let off.
// Otherwise it's zero.
fn Traffic.overshoot(self, ours: Tip, theirs: Tip) -> F64 {
  step = theirs.at - ours.at
  past = min(-step.dot(ours.ahead), step.dot(theirs.ahead))
  is_let_off = 0.0 < past <= most_overshoot + graze and @is_in_line(ours, theirs, step)
  if is_let_off { step.length() } else { 0.0 }
}

// A point on one car's center line, and how far that is from the other's.
data Approach { at: Point, apart: F64 }

// Two center lines are closest at an end of one of them, or where they cross.
fn approaches(a: Stand, b: Stand, car: Car) -> List<Approach> {
  half = car.length / 2.0
  var found: List<Approach> = [
    approach(a, -half, b, half),
    approach(a, half, b, half),
    approach(b, -half, a, half),
    approach(b, half, a, half),
  ]

  crossing = (b.middle - a.middle).cross(b.axis) / a.axis.cross(b.axis)
  if crossing.abs() < half { found.push(approach(a, crossing, b, half)) }
  found
}

fn approach(own: Stand, along: F64, other: Stand, half_length: F64) -> Approach {
  here = own.middle + own.axis * along
  abreast = (here - other.middle).dot(other.axis).clamp(-half_length, half_length)
  there = other.middle + other.axis * abreast
  Approach { at: (here + there) / 2.0, apart: distance(here, there) }
}
