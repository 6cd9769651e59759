// Turns a section into its mirror image. No piece can be turned over, so a curve is laid from its
// other end, and a switch is exchanged for one of the other hand.
import ./layout { End, KindId, Layout, PieceId, has_same_pieces }
import ./shapes { Shape }

// For each kind of switch in the section, how many have none of the other hand to take their place.
pub data Shortage { counts: Map<KindId, Int> }

spec fn is_curve(layout: Layout, piece: PieceId) -> Bool {
  layout.pieces.get(piece) is some(it) and layout.kinds.get(it.kind)?.shape is some(:curve(_))
}

spec fn is_switch(layout: Layout, piece: PieceId) -> Bool {
  layout.pieces.get(piece) is some(it) and layout.kinds.get(it.kind)?.shape is some(:switch(..))
}

// What an end is called once the section has been mirrored.
spec fn image_of(layout: Layout, section: [PieceId], end: End) -> End {
  if not section.has(end.piece) or not is_curve(layout, end.piece) { return end }
  match end.port {
    :entry => End { ..end, port: :exit }
    :exit => End { ..end, port: :entry }
    :branch => end
  }
}

// A straight or a curve is the same piece, and a switch has the same sizes and the other hand.
spec fn is_counterpart(layout: Layout, kind: KindId, other: KindId) -> Bool {
  if layout.kinds[kind].shape is :switch(hand, length, arc) {
    layout.kinds.get(other)?.shape is some(:switch(other_hand, other_length, other_arc))
      and other_hand != hand
      and other_length == length
      and other_arc == arc
  } else {
    other == kind
  }
}

// If the box can't supply the switches, it fails.
pub fn mirror(edit layout: Layout, section: [PieceId]) {
  claim if fails { identical(layout, old layout) }
  claim if fails {
    any piece in section { is_switch(old layout, piece) }
  }

  // Every joint is kept, no other is made, and the owner has just what they had.
  claim if succeeds {
    every end: End {
      layout.partners.get(image_of(old layout, section, end))
        == (old layout).partners.get(end).map(other => image_of(old layout, section, other))
    }
  }

  claim identical(layout.kinds, old layout.kinds)

  // No piece comes, goes, or gains or loses its padlock, and those of other sections don't change.
  claim every id: PieceId {
    layout.pieces.get(id)?.is_kept == (old layout).pieces.get(id)?.is_kept
  }

  claim every id, piece in old layout.pieces {
    section.has(id) or identical(layout.pieces.get(id), some(piece))
  }

  claim every id, piece in old layout.pieces {
    fails or not section.has(id) or is_counterpart(old layout, piece.kind, layout.pieces[id].kind)
  }

  before = copy layout
  (axis, curves) = (axis_of(before, section), curves_among(before, section))
  if not layout.exchange_switches(opposite_switches(before, section)) {
    panic("the switches were counted out")
  }

  layout.reverse_joints(curves)
  spec exchanged = layout
  for piece in section {
    invariant has_same_pieces(exchanged, layout) and identical(layout.partners, exchanged.partners)
    invariant every id: PieceId {
      layout.pieces.get(id)?.is_kept == before.pieces.get(id)?.is_kept
    }

    new_entry = End { piece, port: :entry }.after_reversing(curves)
    layout.set_pose(piece, before.end_pose(new_entry).mirrored(axis).reversed())
  }
}

// What some ends will be called once the section has been mirrored.
pub fn mirrored_ends(layout: Layout, section: [PieceId], ends: [End]) -> List<End> {
  claim result == ends.map(end => image_of(layout, section, end))

  curves = curves_among(layout, section)
  ends.map(end => end.after_reversing(curves))
}

fn curves_among(layout: Layout, section: [PieceId]) -> Set<PieceId> {
  claim every piece: PieceId {
    result.has(piece) == (section.has(piece) and is_curve(layout, piece))
  }

  var curves = Set<PieceId>()
  for piece in section {
    if layout.kind_of(piece).shape is :curve(_) { curves.add(piece) }
  }

  curves
}

// Halfway between the leftmost and rightmost points of the center lines.
fn axis_of(layout: Layout, section: [PieceId]) -> F64 {
  xs = section.flat_map(piece => layout.lanes_of(piece)).flat_map(lane => lane.side_extremes())
  (some(left), some(right)) = (xs.min(), xs.max()) else panic("a section is never empty")
  (left + right) / 2.0
}

// The new kind of each switch. They come from the box, and from the section itself.
fn opposite_switches(layout: Layout, section: [PieceId]) -> Map<PieceId, KindId> {
  claim if fails {
    any piece in section { is_switch(layout, piece) }
  }

  claim if succeeds {
    (every piece, kind in result {
      section.has(piece) and is_counterpart(layout, layout.pieces[piece].kind, kind)
    }) and every piece in section { result.has(piece) == is_switch(layout, piece) }
  }

  var free = Map.of(layout.kinds.keys(), kind => (kind, layout.spare(kind)))
  for piece in section { free[layout.pieces[piece].kind] += 1 }

  var new_kinds = Map<PieceId, KindId>(), lacking = Map<KindId, Int>()
  for at, piece in section {
    invariant lacking.is_empty() or any it in section { is_switch(layout, it) }
    invariant every it, kind in new_kinds {
      section.has(it)
        and is_switch(layout, it)
        and is_counterpart(layout, layout.pieces[it].kind, kind)
    }

    invariant every it in section[..at] {
      new_kinds.has(it) or not is_switch(layout, it) or not lacking.is_empty()
    }

    kind = layout.pieces[piece].kind
    if layout.kinds[kind].shape is not :switch(..) { continue }
    if opposites_of(layout, kind).first_where(it => free[it] > 0) is some(opposite) {
      new_kinds[piece] = opposite
      free[opposite] -= 1
    } else {
      lacking.get_or_insert(kind, 0) += 1
    }
  }

  if not lacking.is_empty() { fail Shortage { counts: lacking } }
  new_kinds
}

// The kinds that are this one's mirror image, best first. Where there are several of each hand,
// such as manual and electric, they're paired in order, so that mirroring again brings this one
// back.
fn opposites_of(layout: Layout, kind: KindId) -> List<KindId> {
  claim every other in result {
    layout.kinds.get(other)?.shape == layout.kinds[kind].shape.mirrored()
  }

  shape = layout.kinds[kind].shape
  rank = kinds_shaped(layout, shape).count(other => other < kind)
  var opposites = kinds_shaped(layout, shape.mirrored())
  if rank < opposites.size { opposites.insert(0, opposites.remove(rank)) }
  opposites
}

fn kinds_shaped(layout: Layout, shape: Shape) -> List<KindId> {
  layout.kinds.keys().filter(kind => layout.kinds.get(kind)?.shape == shape).sorted()
}
