// Finds where one track comes near another.
import ./geometry { Lane, Point, Pose, distance }
import ./guides { Guide }
import ./layout { End, Layout, PieceId }

// Tracks are compared this many millimeters apart, which is well under the width of any of them.
pub const station_spacing = 8.0

pub data Spot { piece: PieceId, lane: Lane, along: F64 }

pub fn Spot.pose(self) -> Pose { @lane.pose_at(@along) }

// `b` is the place on another track that's straight across from `a`.
pub data Encounter { a: Spot, b: Spot, spacing: F64 }

// Just past a switch, tracks are bound to be close, and only one train can be there at a time. This
// is the track that spreads from a switch, for twice the switch's length. It isn't bound to come
// together again, so tracks are let off only if they're at least `least_spacing` apart.
pub type Throat { toe: Point, radius: F64, least_spacing: F64, pieces: Set<PieceId> }

fn throat_of(layout: Layout, switch: PieceId) -> Throat? {
  :switch(_, length, arc) = layout.kind_of(switch).shape else return none

  // How far each leg's end is from the other leg's line. Half of that leaves room for a bad joint.
  branch_offset = arc.radius * (1.0 - arc.sweep.to_radians().cos())
  exit_offset = length.hypot(arc.radius) - arc.radius
  (toe, radius) = (layout.pieces[switch].pose.at, 2.0 * length)
  legs = layout.ends_of(switch).filter(end => end.port != :entry)
  Throat {
    toe,
    radius,
    least_spacing: min(branch_offset, exit_offset) / 2.0,
    pieces: spreading_from(layout, legs, toe, radius),
  }
}

// The pieces of `starts`, and the track that leads on from those ends until it leaves a circle.
pub fn spreading_from(layout: Layout, starts: [End], center: Point, radius: F64) -> Set<PieceId> {
  var pieces = Set.of(starts.map(end => end.piece)), ends: List<End> = starts
  while ends.pop() is some(end) {
    next = layout.partners.get(end) else continue
    if pieces.has(next.piece) or distance(center, layout.end_pose(end).at) > radius { continue }
    pieces.add(next.piece)
    ends += layout.ends_of(next.piece)
  }

  pieces
}

pub fn throats_of(layout: Layout) -> List<Throat> {
  layout.pieces.keys().filter_map(piece => throat_of(layout, piece))
}

fn Throat.reaches(self, spot: Point) -> Bool { distance(@toe, spot) <= @radius }

// Each side is a piece, and a point on its center line.
pub fn Throat.lets_off(self, a: (PieceId, Point), b: (PieceId, Point)) -> Bool {
  @reaches(a.1)
    and @reaches(b.1)
    and distance(a.1, b.1) >= @least_spacing
    and @pieces.has(a.0)
    and @pieces.has(b.0)
}

pub data Track { piece: PieceId, lane: Lane, middle: Point, guide: Guide }

pub fn tracks_of(layout: Layout, pieces: [PieceId]) -> List<Track> {
  pieces.flat_map(piece => {
    layout.lanes_of(piece).map(lane => {
      guide = Guide(piece, lane)
      Track { piece, lane, middle: guide.place_at(lane.length / 2.0).at, guide }
    })
  })
}

// This is far quicker than comparing them, and rules out most pairs.
fn Track.may_come_within(self, other: Track, limit: F64) -> Bool {
  if distance(@middle, other.middle) > (@lane.length + other.lane.length) / 2.0 + limit {
    return false
  }

  var along = 0.0
  while along <= @lane.length {
    here = @guide.place_at(along).at
    room = distance(here, other.guide.nearest_to(here).at) - limit
    if room < 1.0 { return true }
    along += room
  }

  false
}

fn Track.compare(self, other: Track) -> List<Encounter> {
  @lane.stations(station_spacing).filter_map(along => {
    here = @lane.pose_at(along).at
    b = Spot { piece: other.piece, lane: other.lane, along: try other.lane.abreast_of(here) }
    Encounter {
      a: Spot { piece: @piece, lane: @lane, along },
      b,
      spacing: distance(here, b.pose().at),
    }
  })
}

// The places where the center line of one of `pieces` is closer than `limit` to some other track's.
pub fn find_encounters(layout: Layout, pieces: [PieceId], limit: F64) -> List<Encounter> {
  encounters_between(
    layout,
    tracks_of(layout, pieces),
    tracks_of(layout, layout.pieces.keys()),
    limit,
  )
}

// Whether one of `pieces` is on either side of an encounter. Where one track ends against the side
// of another, only the first has anything straight across from it, so this looks both ways.
pub fn has_encounter(layout: Layout, pieces: [PieceId], limit: F64) -> Bool {
  (own, all) = (tracks_of(layout, pieces), tracks_of(layout, layout.pieces.keys()))
  not encounters_between(layout, own, all, limit).is_empty()
    or not encounters_between(layout, all, own, limit).is_empty()
}

// The pairs of `pieces` that have an encounter with each other, with the older piece first.
pub fn pairs_within(layout: Layout, pieces: [PieceId], limit: F64) -> Set<(PieceId, PieceId)> {
  tracks = tracks_of(layout, pieces)
  Set.of(encounters_between(layout, tracks, tracks, limit).map(it => pair(it.a.piece, it.b.piece)))
}

// Whether a lane that isn't on the table would have an encounter with one of `others`, whatever it
// was joined to.
pub fn comes_near(lane: Lane, others: [Track], limit: F64) -> Bool {
  middle = lane.middle().at
  others.any(other => {
    distance(middle, other.middle) <= (lane.length + other.lane.length) / 2.0 + limit
      and other.lane.distance_to(middle) <= lane.length / 2.0 + limit
      and (passes_within(lane, other.lane, limit) or passes_within(other.lane, lane, limit))
  })
}

fn passes_within(lane: Lane, other: Lane, limit: F64) -> Bool {
  lane.stations(station_spacing).any(along => {
    here = lane.pose_at(along).at
    other.abreast_of(here) is some(across) and distance(here, other.pose_at(across).at) < limit
  })
}

fn encounters_between(
  layout: Layout,
  tracks: [Track],
  others: [Track],
  limit: F64,
) -> List<Encounter> {
  var found = List<Encounter>()
  for track in tracks {
    neighbors = layout.neighbors(track.piece)
    for other in others {
      if other.piece == track.piece or neighbors.has(other.piece) { continue }
      if not track.may_come_within(other, limit) { continue }
      found += track.compare(other).filter(encounter => encounter.spacing < limit)
    }
  }

  if found.is_empty() { return found }

  throats = throats_of(layout)
  found.filter(it => {
    (a, b) = (it.a.pose().at, it.b.pose().at)
    not throats.any(throat => throat.lets_off((it.a.piece, a), (it.b.piece, b)))
  })
}

// Gathers the encounters that run on from one pair of pieces to the next, so that each stretch can
// be reported once.
pub fn stretches(layout: Layout, encounters: [Encounter]) -> List<List<Encounter>> {
  var by_pair = Map<(PieceId, PieceId), List<Encounter>>()
  for it in encounters {
    by_pair.get_or_insert(pair(it.a.piece, it.b.piece), []).push(it)
  }

  var found = List<List<Encounter>>()
  for first in by_pair.keys().sorted() {
    var stretch = List<Encounter>(), waiting: List<(PieceId, PieceId)> = [first]
    while waiting.pop() is some((a, b)) {
      stretch += by_pair.swap_remove((a, b)) else continue
      for next_a in layout.neighbors(a) + [a] {
        for next_b in layout.neighbors(b) + [b] { waiting.push(pair(next_a, next_b)) }
      }
    }

    if not stretch.is_empty() { found.push(stretch) }
  }

  found
}

fn pair(a: PieceId, b: PieceId) -> (PieceId, PieceId) { (min(a, b), max(a, b)) }
