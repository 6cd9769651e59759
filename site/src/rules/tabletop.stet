// The table, and whether the track stays on it.
import json { Json }
import ./geometry { Lane, Point, point, pose, station_spacing }
import ./layout { Layout, PieceId }

pub type Side = Int where 300 <= it <= 10_000, "Enter 300 to 10,000 mm."

pub data Tabletop { width: Side, depth: Side }
pub Tabletop is Json

// `gauge` is the distance between the rails, and `bed` is the length of a sleeper.
pub table Scale | gauge: F64 | bed: F64 {
  ho            | 16.5       | 29.0
  n             | 9.0        | 17.0
}

pub Scale is Json

pub fn Tabletop.nearest_to(self, spot: Point) -> Point {
  point(spot.x.clamp(0.0, F64(@width)), spot.y.clamp(0.0, F64(@depth)))
}

// Track may end flush with an edge, give or take a trace from the arithmetic.
fn Tabletop.holds(self, spot: Point) -> Bool {
  slack = 0.001
  -slack <= spot.x <= F64(@width) + slack and -slack <= spot.y <= F64(@depth) + slack
}

pub fn Tabletop.carries(self, lane: Lane, scale: Scale) -> Bool {
  // Most track is nowhere near an edge.
  (middle, reach) = (lane.middle().at, (lane.length + scale.bed) / 2.0)
  if @holds(middle - reach) and @holds(middle + reach) { return true }

  (lane.stations(station_spacing) + [0.0, lane.length]).all(along => {
    [-0.5, 0.5].all(side => @holds(lane.pose_at(along).then(pose(0.0, side * scale.bed, 0.0)).at))
  })
}

// Those of `pieces` whose sleepers aren't all on the table.
pub fn overhanging(
  layout: Layout,
  pieces: [PieceId],
  table: Tabletop,
  scale: Scale,
) -> List<PieceId> {
  pieces.filter(piece => not layout.lanes_of(piece).all(lane => table.carries(lane, scale)))
}
