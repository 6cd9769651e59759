// Where a car can stand. That's with both of its trucks on the center line of joined track, by any
// route that a train can drive.
import ./cars { Car }
import ./geometry { Point, Pose, bearing, distance, point }
import ./guides { Guide }
import ./layout { End, Layout, PieceId }
import ./shapes { Route }

// A berth's stands are at most this many millimeters apart.
pub const stand_spacing = 16.0

// A berth is short enough that all of it counts as one place.
const most_stands = 9

// One place for a car. `along` says where its back truck is on its lane, and `axis` is a millimeter
// toward its front.
pub data Stand { along: F64, middle: Point, axis: Point }

pub fn Stand.pose(self) -> Pose {
  Pose { at: @middle, heading: bearing(point(0.0, 0.0), @axis) }
}

// A short run over which each truck keeps to one lane, so the car moves smoothly.
pub type Berth {
  back: Guide,
  front: Guide,
  trucks: F64,
  // They're in order, from one end of the run to the other.
  pub readonly stands: List<Stand>,
  // The track that's under the car, or could be under one that touches it end to end.
  pub readonly track: List<Guide>,
  // The lanes of that track, and the two that the trucks are on.
  lanes: List<LaneId>,
  back_lane: LaneId,
  front_lane: LaneId,
}

// It's none if a truck would be off its lane.
pub fn Berth.stand_at(self, along: F64) -> Stand? {
  if 0.0 <= along <= @back.lane.length { stand_on(@back, @front, @trucks, along) } else { none }
}

// Whether cars there would be one behind the other, and not on two tracks.
pub fn Berth.is_in_line_with(self, other: Berth) -> Bool {
  @leads_to(other) or other.leads_to(self)
}

fn Berth.leads_to(self, other: Berth) -> Bool {
  @lanes.any(lane => lane == other.back_lane or lane == other.front_lane)
}

// One way along a lane. `next` has the legs that a train can go on to.
data Leg { guide: Guide, next: List<LegId> }

// Legs are numbered in pairs, one for each way along a lane.
type LegId = Int
type LaneId = Int

fn lane_of(leg: LegId) -> LaneId { leg / 2 }

fn reverse_of(leg: LegId) -> LegId { leg ^ 1 }

fn legs_of(layout: Layout) -> List<Leg> {
  var ways = List<(PieceId, Route)>(), entered_at = Map<End, List<LegId>>()
  for piece in layout.pieces.keys().sorted() {
    for port in layout.kind_of(piece).shape.ports()[1..] {
      for route in [Route { from: :entry, to: port }, Route { from: port, to: :entry }] {
        entered_at.get_or_insert(End { piece, port: route.from }, []).push(ways.size)
        ways.push((piece, route))
      }
    }
  }

  List.filled_by(ways.size, i => {
    (piece, route) = ways[i]
    lane = layout.kind_of(piece).shape.lane_along(route) else panic("it goes by the entry")
    beyond = layout.partners.get(End { piece, port: route.to })
    Leg {
      guide: Guide(piece, lane.placed(layout.pieces[piece].pose)),
      next: if beyond is some(end) { entered_at[end] } else { [] },
    }
  })
}

// The legs that a train can go on to from `first`, until it's more than `reach` from that one's
// end.
fn legs_ahead(legs: [Leg], first: LegId, reach: F64) -> List<LegId> {
  var found = Set<LegId>(), waiting = copy legs[first].next
  while waiting.pop() is some(next) {
    is_far = distance(legs[first].guide.finish.at, legs[next].guide.start.at) > reach
    if is_far or found.has(next) { continue }
    found.add(next)
    waiting += legs[next].next
  }

  found.keys()
}

// Between them, these hold every place where the car can stand.
pub fn berths_of(layout: Layout, car: Car) -> List<Berth> {
  legs = legs_of(layout)
  var found = List<Berth>()
  for first, leg in legs {
    for last in [first] + legs_ahead(legs, first, car.trucks) {
      // A car is the same from either end, so it's only driven one way.
      if reverse_of(last) < first { continue }

      (back, front) = (leg.guide, legs[last].guide)
      runs = runs_between(back, front, car.trucks)
      if runs.is_empty() { continue }
      around = legs_around(legs, first, last, car)
      found += runs.map(stands => Berth {
        back,
        front,
        trucks: car.trucks,
        stands,
        track: around.map(it => legs[it].guide),
        lanes: around.map(lane_of),
        back_lane: lane_of(first),
        front_lane: lane_of(last),
      })
    }
  }

  found
}

fn legs_around(legs: [Leg], back: LegId, front: LegId, car: Car) -> List<LegId> {
  // Two cars can't touch end to end with their trucks further apart than this.
  reach = car.length - car.trucks + car.width
  behind_front = Set.of(legs_ahead(legs, reverse_of(front), car.trucks))
  between = legs_ahead(legs, back, car.trucks).filter(it => behind_front.has(reverse_of(it)))
  legs_ahead(legs, reverse_of(back), reach)
    + [back]
    + between
    + [front]
    + legs_ahead(legs, front, reach)
}

// A truck can't swivel by more than a right angle, so a car jams on a turn that's too tight for it.
fn stand_on(back: Guide, front: Guide, trucks: F64, along: F64) -> Stand? {
  rear = back.place_at(along)
  ahead = try front.leaves_circle(rear.at, trucks)
  axis = (ahead - rear.at) / trucks
  if axis.dot(rear.ahead) <= 0.0 { return none }
  Stand { along, middle: (rear.at + ahead) / 2.0, axis }
}

// Drives a car for as long as its trucks are on these two lanes.
fn runs_between(back: Guide, front: Guide, trucks: F64) -> List<List<Stand>> {
  if distance(back.start.at, front.finish.at) < trucks - 1e-6 { return [] }

  // It starts and stops with one of its trucks at an end of a lane.
  backward = Guide(back.piece(), back.lane.reversed())
  limits = [front.start.at, front.finish.at].filter_map(end => {
    back.lane.abreast_of(try backward.leaves_circle(end, trucks))
  })

  var runs = List<List<Stand>>(), run = List<Stand>()
  for along in (back.lane.stations(stand_spacing) + limits + [0.0, back.lane.length]).sorted() {
    if stand_on(back, front, trucks, along) is some(stand) {
      if run.size == most_stands { runs.push(replace(edit run, [run[most_stands - 1]])) }
      run.push(stand)
    } else if not run.is_empty() {
      runs.push(replace(edit run, []))
    }
  }

  if not run.is_empty() { runs.push(run) }
  runs
}
