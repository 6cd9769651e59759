// An overlap is track that runs into other track, which is where two center lines come closer than
// the length of a sleeper. Pieces that are joined to each other, or spread from a switch, are let
// off.
import ./geometry { Lane, Point, Pose, distance, station_spacing }
import ./guides { Guide }
import ./layout { Layout, PieceId }
import ./tabletop { Scale }
import ./throats { throats_of }

// Two pieces, with the older one first.
pub type Pair = (PieceId, PieceId)

// One stretch, which may run on over several pairs of pieces. `at` is where they're closest.
pub data Overlap { at: Point, pairs: List<Pair> }

// All that there are on the table, as Checks reports them.
pub fn find_overlaps(layout: Layout, scale: Scale) -> List<Overlap> {
  all = tracks_of(layout, layout.pieces.keys())
  stretches(layout, close_samples(layout, all, all, scale))
}

// Which of `pieces` overlap each other.
pub fn overlapping_pairs(layout: Layout, pieces: [PieceId], scale: Scale) -> Set<Pair> {
  tracks = tracks_of(layout, pieces)
  Set.of(close_samples(layout, tracks, tracks, scale).map(Sample.pair))
}

// Where one track ends against the side of another, only the first has anything straight across
// from it. So looking `outward` from some pieces misses track that ends against their sides.
pub type Looking = outward | both_ways

// Whether one of `pieces` overlaps any track on the table.
pub fn has_overlap(layout: Layout, pieces: [PieceId], scale: Scale, looking: Looking) -> Bool {
  (own, all) = (tracks_of(layout, pieces), tracks_of(layout, layout.pieces.keys()))
  not close_samples(layout, own, all, scale).is_empty()
    or (looking == :both_ways and not close_samples(layout, all, own, scale).is_empty())
}

data Spot { piece: PieceId, lane: Lane, along: F64 }

fn Spot.pose(self) -> Pose { @lane.pose_at(@along) }

// `b` is the place on another track that's straight across from `a`.
data Sample { a: Spot, b: Spot, spacing: F64 }

fn Sample.pair(self) -> Pair { pair_of(@a.piece, @b.piece) }

fn pair_of(a: PieceId, b: PieceId) -> Pair { (min(a, b), max(a, b)) }

data Track { piece: PieceId, lane: Lane, middle: Point, guide: Guide }

fn tracks_of(layout: Layout, pieces: [PieceId]) -> List<Track> {
  pieces.flat_map(piece => {
    layout.lanes_of(piece).map(lane => {
      guide = Guide(piece, lane)
      Track { piece, lane, middle: guide.place_at(lane.length / 2.0).at, guide }
    })
  })
}

// This is far quicker than comparing them, and rules out most pairs.
fn Track.may_come_within(self, other: Track, limit: F64) -> Bool {
  if distance(@middle, other.middle) > (@lane.length + other.lane.length) / 2.0 + limit {
    return false
  }

  var along = 0.0
  while along <= @lane.length {
    here = @guide.place_at(along).at
    room = distance(here, other.guide.nearest_to(here).at) - limit
    if room < 1.0 { return true }
    along += room
  }

  false
}

fn Track.compare(self, other: Track) -> List<Sample> {
  @lane.stations(station_spacing).filter_map(along => {
    here = @lane.pose_at(along).at
    b = Spot { piece: other.piece, lane: other.lane, along: try other.lane.abreast_of(here) }
    Sample {
      a: Spot { piece: @piece, lane: @lane, along },
      b,
      spacing: distance(here, b.pose().at),
    }
  })
}

// The places along `tracks` where one of `others` is straight across, too close, and not let off.
fn close_samples(layout: Layout, tracks: [Track], others: [Track], scale: Scale) -> List<Sample> {
  limit = scale.bed
  var found = List<Sample>()
  for track in tracks {
    neighbors = layout.neighbors(track.piece)
    for other in others {
      if other.piece == track.piece or neighbors.has(other.piece) { continue }
      if not track.may_come_within(other, limit) { continue }
      found += track.compare(other).filter(sample => sample.spacing < limit)
    }
  }

  if found.is_empty() { return found }

  throats = throats_of(layout)
  found.filter(it => {
    (a, b) = (it.a.pose().at, it.b.pose().at)
    not throats.any(throat => throat.lets_off((it.a.piece, a), (it.b.piece, b)))
  })
}

// Gathers the samples that run on from one pair of pieces to the next, so that each stretch is
// reported once.
fn stretches(layout: Layout, samples: [Sample]) -> List<Overlap> {
  var by_pair = Map<Pair, List<Sample>>()
  for it in samples { by_pair.get_or_insert(it.pair(), []).push(it) }

  var found = List<Overlap>()
  for first in by_pair.keys().sorted() {
    var stretch = List<Sample>(), pairs = List<Pair>(), waiting: List<Pair> = [first]
    while waiting.pop() is some((a, b)) {
      stretch += by_pair.swap_remove((a, b)) else continue
      pairs.push((a, b))
      for next_a in layout.neighbors(a) + [a] {
        for next_b in layout.neighbors(b) + [b] { waiting.push(pair_of(next_a, next_b)) }
      }
    }

    closest = stretch.min_by(sample => sample.spacing) else continue
    found.push(Overlap { at: closest.a.pose().at, pairs })
  }

  found
}
