// Where a car can stand. That's with both of its trucks on the center line of joined track, by any
// route that a train can drive.
import ./clearance { Car }
import ./encounters { station_spacing }
import ./geometry { Lane, Point, Pose, bearing, distance, point }
import ./layout { End, Layout, PieceId }
import ./shapes { Route }

// A berth is short enough that all of it counts as one place.
const most_stands = 13

// One place for a car. `along` says where its back truck is on its lane, and `axis` is a millimeter
// toward its front.
pub data Stand { along: F64, middle: Point, axis: Point }

pub fn Stand.pose(self) -> Pose {
  Pose { at: @middle, heading: bearing(point(0.0, 0.0), @axis) }
}

// One way through a piece.
data Leg { piece: PieceId, route: Route, lane: Lane }

// A short run over which each truck keeps to one lane, so the car moves smoothly.
pub type Berth {
  back: Leg,
  front: Leg,
  trucks: F64,
  // They're in order, from one end of the run to the other.
  pub readonly stands: List<Stand>,
  // The track that's under the car, or could be under one that touches it end to end.
  pub readonly pieces: Set<PieceId>,
}

pub fn Berth.stand_at(self, along: F64) -> Stand? { stand_on(@back, @front, @trucks, along) }

// Whether cars there would be one behind the other, and not on two tracks.
pub fn Berth.is_in_line_with(self, other: Berth) -> Bool {
  @pieces.has(other.back.piece)
    or @pieces.has(other.front.piece)
    or other.pieces.has(@back.piece)
    or other.pieces.has(@front.piece)
}

// Between them, these hold every place where the car can stand.
pub fn berths_of(layout: Layout, car: Car) -> List<Berth> {
  var legs = Map<End, List<Leg>>()
  for piece, _ in layout.pieces {
    for end in layout.ends_of(piece) { legs[end] = legs_from(layout, end) }
  }

  var found = List<Berth>()
  network = Network { layout, legs }
  for back in legs.values().flat_map(it => it) {
    for front in [back] + network.ahead(back, car.trucks) {
      // A car is the same from either end, so it's only driven one way.
      is_backward = if front == back { back.route.to == :entry } else { front.piece <= back.piece }
      if is_backward or distance(back.lane.start.at, front.lane.finish().at) < car.trucks - 1e-6 {
        continue
      }

      for stands in runs_between(back, front, car.trucks) {
        pieces = network.pieces_around(back, front, car)
        found.push(Berth { back, front, trucks: car.trucks, stands, pieces })
      }
    }
  }

  found
}

fn legs_from(layout: Layout, end: End) -> List<Leg> {
  shape = layout.kind_of(end.piece).shape
  shape.ports().filter(to => to != end.port).filter_map(to => {
    route = Route { from: end.port, to }
    lane = (try shape.lane_along(route)).placed(layout.pieces[end.piece].pose)
    some(Leg { piece: end.piece, route, lane })
  })
}

fn Leg.reversed(self) -> Leg {
  Leg { piece: @piece, route: Route { from: @route.to, to: @route.from }, lane: @lane.reversed() }
}

// `legs` has the ways on from each end, into its own piece.
type Network { layout: read Layout, legs: read Map<End, List<Leg>> }

// The legs that a train can go on to from `first`, until it's more than `reach` from that one's
// end.
fn Network.ahead(self, first: Leg, reach: F64) -> List<Leg> {
  center = first.lane.finish().at
  var found = List<Leg>(), entered = Set<End>(), waiting: List<Leg> = [first]
  while waiting.pop() is some(leg) {
    next = @layout.partners.get(End { piece: leg.piece, port: leg.route.to }) else continue
    if entered.has(next) or distance(center, @legs[next][0].lane.start.at) > reach { continue }
    entered.add(next)
    found += @legs[next]
    waiting += @legs[next]
  }

  found
}

fn Network.pieces_around(self, back: Leg, front: Leg, car: Car) -> Set<PieceId> {
  // Two cars can't touch end to end with their trucks further apart than this.
  reach = car.length - car.trucks + car.width
  behind_front = Set.of(@ahead(front.reversed(), car.trucks).map(leg => leg.piece))
  between = @ahead(back, car.trucks).filter(leg => behind_front.has(leg.piece))
  around = @ahead(back.reversed(), reach) + [back] + between + [front] + @ahead(front, reach)
  Set.of(around.map(leg => leg.piece))
}

// A truck can't swivel by more than a right angle, so a car jams on a turn that's too tight for it.
fn stand_on(back: Leg, front: Leg, trucks: F64, along: F64) -> Stand? {
  rear = back.lane.pose_at(along)
  ahead = front.lane.pose_at(try front.lane.leaves_circle(rear.at, trucks)).at
  axis = (ahead - rear.at) / trucks
  if axis.dot(geometry.direction(rear.heading)) <= 0.0 { return none }
  Stand { along, middle: (rear.at + ahead) / 2.0, axis }
}

// Drives a car for as long as its trucks are on these two legs.
fn runs_between(back: Leg, front: Leg, trucks: F64) -> List<List<Stand>> {
  // It starts and stops with one of its trucks at an end of a lane.
  backward = back.lane.reversed()
  limits = [front.lane.start.at, front.lane.finish().at].filter_map(end => {
    some(back.lane.length - try backward.leaves_circle(end, trucks))
  })

  var runs = List<List<Stand>>(), run = List<Stand>()
  for along in (back.lane.stations(station_spacing) + limits + [0.0, back.lane.length]).sorted() {
    if stand_on(back, front, trucks, along) is some(stand) {
      if run.size == most_stands { runs.push(replace(edit run, [run[most_stands - 1]])) }
      run.push(stand)
    } else if not run.is_empty() {
      runs.push(replace(edit run, []))
    }
  }

  if not run.is_empty() { runs.push(run) }
  runs
}
