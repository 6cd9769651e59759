// The track just past a switch, which is let off both overlaps and scrapes.
import ./geometry { Point, distance }
import ./layout { End, Layout, PieceId }

// Just past a switch, tracks are bound to be close, and only one train can be there at a time. This
// is the track that spreads from a switch, for twice the switch's length. It isn't bound to come
// together again, so tracks are let off only if they're at least `least_spacing` apart.
pub type Throat { toe: Point, radius: F64, least_spacing: F64, pieces: Set<PieceId> }

fn throat_of(layout: Layout, switch: PieceId) -> Throat? {
  :switch(_, length, arc) = layout.kind_of(switch).shape else return none

  // How far each leg's end is from the other leg's line. Half of that leaves room for a bad joint.
  branch_offset = arc.radius * (1.0 - arc.sweep.to_radians().cos())
  exit_offset = length.hypot(arc.radius) - arc.radius
  (toe, radius) = (layout.pieces[switch].pose.at, 2.0 * length)
  legs = layout.ends_of(switch).filter(end => end.port != :entry)
  Throat {
    toe,
    radius,
    least_spacing: min(branch_offset, exit_offset) / 2.0,
    pieces: spreading_from(layout, legs, toe, radius),
  }
}

// The pieces of `starts`, and the track that leads on from those ends until it leaves a circle.
pub fn spreading_from(layout: Layout, starts: [End], center: Point, radius: F64) -> Set<PieceId> {
  var pieces = Set.of(starts.map(end => end.piece)), ends: List<End> = starts
  while ends.pop() is some(end) {
    next = layout.partners.get(end) else continue
    if pieces.has(next.piece) or distance(center, layout.end_pose(end).at) > radius { continue }
    pieces.add(next.piece)
    ends += layout.ends_of(next.piece)
  }

  pieces
}

pub fn throats_of(layout: Layout) -> List<Throat> {
  layout.pieces.keys().filter_map(piece => throat_of(layout, piece))
}

fn Throat.reaches(self, spot: Point) -> Bool { distance(@toe, spot) <= @radius }

// Each side is a piece, and a point on its center line.
pub fn Throat.lets_off(self, a: (PieceId, Point), b: (PieceId, Point)) -> Bool {
  @reaches(a.1)
    and @reaches(b.1)
    and distance(a.1, b.1) >= @least_spacing
    and @pieces.has(a.0)
    and @pieces.has(b.0)
}
