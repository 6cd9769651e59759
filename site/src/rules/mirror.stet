// Turns a section into its mirror image. No piece can be turned over, so a curve is laid from its
// other end, and a switch is exchanged for one of the other hand.
import ./layout { End, KindId, Layout, PieceId }
import ./shapes { Shape }

// For each kind of switch in the section, how many have none of the other hand to take their place.
pub data Shortage { counts: Map<KindId, Int> }

// If the box can't supply the switches, it fails, and nothing changes.
pub fn mirror(edit layout: Layout, section: [PieceId]) {
  before = copy layout
  (axis, curves) = (axis_of(before, section), curves_among(before, section))
  if not layout.exchange_switches(opposite_switches(before, section)) {
    panic("the switches were counted out")
  }

  layout.reverse_joints(curves)
  for piece in section {
    new_entry = End { piece, port: :entry }.after_reversing(curves)
    layout.set_pose(piece, before.end_pose(new_entry).mirrored(axis).reversed())
  }
}

// What some ends will be called once the section has been mirrored.
pub fn mirrored_ends(layout: Layout, section: [PieceId], ends: [End]) -> List<End> {
  curves = curves_among(layout, section)
  ends.map(end => end.after_reversing(curves))
}

fn curves_among(layout: Layout, section: [PieceId]) -> Set<PieceId> {
  Set.of(section.filter(piece => layout.kind_of(piece).shape is :curve(_)))
}

// Halfway between the leftmost and rightmost points of the center lines.
fn axis_of(layout: Layout, section: [PieceId]) -> F64 {
  xs = section.flat_map(piece => layout.lanes_of(piece)).flat_map(lane => lane.side_extremes())
  (some(left), some(right)) = (xs.min(), xs.max()) else panic("a section is never empty")
  (left + right) / 2.0
}

// The new kind of each switch. They come from the box, and from the section itself.
fn opposite_switches(layout: Layout, section: [PieceId]) -> Map<PieceId, KindId> {
  switches = section.filter(piece => layout.kind_of(piece).shape is :switch(..))
  var free = Map.of(layout.kinds.keys(), kind => (kind, layout.spare(kind)))
  for piece in switches { free[layout.pieces[piece].kind] += 1 }

  var new_kinds = Map<PieceId, KindId>(), lacking = Map<KindId, Int>()
  for piece in switches {
    kind = layout.pieces[piece].kind
    if opposites_of(layout, kind).first_where(it => free[it] > 0) is some(opposite) {
      new_kinds[piece] = opposite
      free[opposite] -= 1
    } else {
      lacking.get_or_insert(kind, 0) += 1
    }
  }

  if not lacking.is_empty() { fail Shortage { counts: lacking } }
  new_kinds
}

// The kinds that are this one's mirror image, best first. Where there are several of each hand,
// such as manual and electric, they're paired in order, so that mirroring again brings this one
// back.
fn opposites_of(layout: Layout, kind: KindId) -> List<KindId> {
  shape = layout.kinds[kind].shape
  rank = kinds_shaped(layout, shape).count(other => other < kind)
  var opposites = kinds_shaped(layout, shape.mirrored())
  if rank < opposites.size { opposites.insert(0, opposites.remove(rank)) }
  opposites
}

fn kinds_shaped(layout: Layout, shape: Shape) -> List<KindId> {
  layout.kinds.keys().filter(kind => layout.kinds[kind].shape == shape).sorted()
}
