// The shapes that track comes in. Each is measured from its entry, with the track heading along x.
import json { Json }
import ./geometry { Lane, Pose, origin }

pub type Length = F64 where 1.0 <= it <= 5000.0, "Enter 1 to 5,000 mm."
pub type Radius = F64 where 50.0 <= it <= 10_000.0, "Enter 50 to 10,000 mm."
pub type Sweep = F64 where 0.5 <= it <= 90.0, "Enter 0.5 to 90 degrees."

pub type Hand = left | right

pub data Arc { radius: Radius, sweep: Sweep }

// A curve has no hand, since it bends the other way when it's laid from its other end.
pub type Shape =
  | straight(length: Length)
  | curve(arc: Arc)
  | switch(hand: Hand, length: Length, arc: Arc)

pub Shape is Json

// The ends of a piece. Only a switch has a branch, and its two routes part at its entry.
pub type Port = entry | exit | branch

// A way through a piece.
pub data Route { from: Port, to: Port }

// A train comes in or goes out by the entry, since it can't turn from one leg onto the other.
pub fn Route.is_drivable(self) -> Bool { (@from == :entry) != (@to == :entry) }

fn Arc.lane(self, hand: Hand) -> Lane {
  side = if hand == :right { 1.0 } else { -1.0 }
  Lane { start: origin, length: @radius * @sweep.to_radians(), bend: side / @radius }
}

pub fn Shape.has_port(self, port: Port) -> Bool { port != :branch or self is :switch(..) }

pub fn Shape.ports(self) -> List<Port> { Port.all.filter(port => @has_port(port)) }

// Only a switch differs from its mirror image.
pub fn Shape.mirrored(self) -> Shape {
  match self {
    :switch(:left, length, arc) => :switch(:right, length, arc)
    :switch(:right, length, arc) => :switch(:left, length, arc)
    :straight(_) | :curve(_) => self
  }
}

// The lane from the entry to another port.
fn Shape.lane_to(self, port: Port) -> Lane {
  match self {
    :curve(arc) => arc.lane(:right)
    :switch(hand, _, arc) if port == :branch => arc.lane(hand)
    :straight(length) | :switch(_, length, _) => Lane { start: origin, length, bend: 0.0 }
  }
}

pub fn Shape.lanes(self) -> List<Lane> { @ports()[1..].map(port => @lane_to(port)) }

// The lane that a train follows, or none if it would have to back up, as it does between the two
// legs of a switch.
pub fn Shape.lane_along(self, route: Route) -> Lane? {
  if route.from == :entry { return @lane_to(route.to) }
  if route.to == :entry { return @lane_to(route.from).reversed() }
  none
}

// Where a port is, facing out of the piece.
pub fn Shape.port_pose(self, port: Port) -> Pose {
  if port == :entry { origin.reversed() } else { @lane_to(port).finish() }
}

// Where the piece has to lie for this port to meet a track end exactly.
pub fn Shape.pose_against(self, port: Port, end: Pose) -> Pose {
  end.reversed().then(@port_pose(port).step_to(origin))
}

// The different ways to carry a line on with this piece. A straight is the same from either end.
pub fn Shape.routes(self) -> List<Route> {
  (forward, backward) = (Route { from: :entry, to: :exit }, Route { from: :exit, to: :entry })
  match self {
    :straight(_) => [forward]
    :curve(_) => [backward, forward]
    :switch(..) => [
      forward,
      backward,
      Route { from: :entry, to: :branch },
      Route { from: :branch, to: :entry },
    ]
  }
}

// How far a route carries a line on, measured from the end that the piece is joined to.
pub fn Shape.advance(self, route: Route) -> Pose {
  @pose_against(route.from, origin).then(@port_pose(route.to))
}
