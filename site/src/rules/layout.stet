// The owner's box, the pieces on the table and the joints between them. Only this file can change
// those, so its claims hold whatever the rest of the page does.
import json { Json }
import ./geometry { Lane, Pose }
import ./shapes { Port, Shape }

pub type KindId = Int
pub type PieceId = Int

pub type Name = Text where not it.is_blank() and it.char_count() <= 12, "Enter up to 12 letters."
pub type Quantity = Int where 0 <= it <= 999, "Enter 0 to 999."

// One sort of piece. `owned` counts those on the table as well as those still in the box.
pub data Kind { name: Name, shape: Shape, owned: Quantity }

// A kept piece is one that no swap may take up.
pub data Piece { kind: KindId, pose: Pose, is_kept: Bool = false }

pub data End { piece: PieceId, port: Port }

// What this end is called once the entry and the exit of each of `pieces` have changed places.
pub fn End.after_reversing(self, pieces: Set<PieceId>) -> End {
  if @port == :branch or not pieces.has(@piece) { return self }
  End { piece: @piece, port: if @port == :entry { :exit } else { :entry } }
}

pub type Layout {
  pub readonly kinds: Map<KindId, Kind>,
  pub readonly pieces: Map<PieceId, Piece>,
  // Each joint is here twice, once under each of its ends.
  pub readonly partners: Map<End, End>,
  next_id: Int,
}
  // An end joins at most one other, which is on another piece and joins it back.
  claim every end, other in @partners { @partners.get(other) == end and other.piece != end.piece }
  // Only the real ends of pieces on the table are joined.
  claim every end, _ in @partners { is_real(end, @pieces, @kinds) }
  // The table never has more of a piece than is owned.
  // allow(slow-guard): a box has a few dozen kinds, and a table a few hundred pieces.
  claim every id, kind in @kinds { count_of(id, @pieces) <= kind.owned }
  claim every _, piece in @pieces { @kinds.has(piece.kind) }
  claim every id, _ in @kinds { id < @next_id }
  claim every id, _ in @pieces { id < @next_id }

pub Layout is Json

fn count_of(kind: KindId, pieces: Map<PieceId, Piece>) -> Int {
  pieces.values().count(piece => piece.kind == kind)
}

fn is_real(end: End, pieces: Map<PieceId, Piece>, kinds: Map<KindId, Kind>) -> Bool {
  piece = pieces.get(end.piece) else return false
  kind = kinds.get(piece.kind) else return false
  kind.shape.has_port(end.port)
}

// The same rule from the other side: two ends are never both joined to a third.
pub proof fn no_end_is_shared(layout: Layout, a: End, b: End, shared: End) {
  claim if layout.partners.get(a) == shared and layout.partners.get(b) == shared { a == b }
}

// The same pieces are on the table and in the box, though some may have moved.
pub spec fn has_same_pieces(before: Layout, after: Layout) -> Bool {
  identical(after.kinds, before.kinds)
    and after.next_id == before.next_id
    and (every id: PieceId { after.pieces.get(id)?.kind == before.pieces.get(id)?.kind })
    and every kind: KindId { after.spare(kind) == before.spare(kind) }
}

pub spec fn keeps_joints(before: Layout, after: Layout) -> Bool {
  every end, other in before.partners { after.partners.get(end) == other }
}

// Just the same ends are joined, though those of `pieces` have changed names.
pub spec fn has_reversed_joints(before: Layout, after: Layout, pieces: Set<PieceId>) -> Bool {
  every end: End {
    after.partners.get(end.after_reversing(pieces))
      == before.partners.get(end).map(other => other.after_reversing(pieces))
  }
}

// No number is used twice, so a piece that has left the table is never taken for a new one.
pub spec fn has_no_old_ids(before: Layout, after: Layout) -> Bool {
  after.next_id >= before.next_id
    and every id, _ in after.pieces { before.pieces.has(id) or id >= before.next_id }
}

// An empty table, and a box whose kinds are numbered from 0.
pub fn Layout.new(kinds: [Kind]) -> Layout {
  var layout = Layout { kinds: Map(), pieces: Map(), partners: Map(), next_id: 0 }
  for kind in kinds { layout.add_kind(kind) }
  layout
}

// Only a damaged file can come anywhere near running out.
pub fn Layout.has_ids_to_spare(self) -> Bool { @next_id <= Int.max_value() / 2 }

// ## The box

pub fn Layout.laid(self, kind: KindId) -> Int { count_of(kind, @pieces) }

// How many remain in the box.
pub fn Layout.spare(self, kind: KindId) -> Int {
  claim result >= 0
  claim result + @pieces.values().count(it => it.kind == kind) == (@kinds.get(kind)?.owned else 0)

  if @kinds.get(kind) is some(found) { found.owned - @laid(kind) } else { 0 }
}

pub fn Layout.add_kind(edit self, kind: Kind) {
  @kinds[@next_id] = kind
  @next_id += 1
}

// Returns false if more than that are on the table.
pub fn Layout.set_owned(edit self, id: KindId, owned: Quantity) -> Bool {
  claim result == ((old @kinds).has(id) and owned >= old @laid(id))
  claim if result { @spare(id) == owned - old @laid(id) } else { identical(self, old self) }
  claim every other: KindId { other == id or @spare(other) == old @spare(other) }

  if not @kinds.has(id) or owned < @laid(id) { return false }
  @kinds[id].owned = owned
  true
}

// Does nothing while any are on the table.
pub fn Layout.remove_kind(edit self, id: KindId) {
  if @pieces.any((_, piece) => piece.kind == id) { return }
  @kinds.retain((other, _) => other != id)
}

// ## The table

pub fn Layout.kind_of(self, piece: PieceId) -> read Kind { @kinds[@pieces[piece].kind] }

pub fn Layout.lanes_of(self, piece: PieceId) -> List<Lane> {
  @kind_of(piece).shape.lanes().map(lane => lane.placed(@pieces[piece].pose))
}

// Takes a piece from the box and puts it on the table, unless there are none left.
pub fn Layout.place(edit self, kind: KindId, pose: Pose) -> PieceId? {
  claim (result is none) == (old @spare(kind) == 0)
  claim if result is none { identical(self, old self) }
  claim if result is not none { @spare(kind) == old @spare(kind) - 1 }

  if @spare(kind) == 0 { return none }
  id = @next_id
  @pieces[id] = Piece { kind, pose }
  @next_id += 1
  id
}

pub fn Layout.set_pose(edit self, piece: PieceId, pose: Pose) {
  claim has_same_pieces(old self, self) and identical(@partners, old @partners)
  claim every id: PieceId {
    id == piece or identical(@pieces.get(id), (old @pieces).get(id))
  }

  @pieces[piece].pose = pose
}

pub fn Layout.set_kept(edit self, piece: PieceId, is_kept: Bool) {
  claim has_same_pieces(old self, self) and identical(@partners, old @partners)

  @pieces[piece].is_kept = is_kept
}

// Puts a switch of another kind in each one's place, with the same joints. That's done all at once,
// so two can trade places when the box has no more of either. Returns false, and changes nothing,
// if too few are owned, or if a new kind isn't a switch.
pub fn Layout.exchange_switches(edit self, new_kinds: Map<PieceId, KindId>) -> Bool {
  claim if not result { identical(self, old self) }
  claim identical(@kinds, old @kinds) and identical(@partners, old @partners)
  claim every id: PieceId { @pieces.has(id) == (old @pieces).has(id) }
  claim every id, piece in old @pieces {
    not result or identical(@pieces[id], Piece { ..piece, kind: new_kinds.get(id) else piece.kind })
  }

  if not new_kinds.all((_, kind) => @kinds.get(kind)?.shape is some(:switch(..))) { return false }

  var pieces = copy @pieces
  for id, piece in @pieces {
    invariant every it: PieceId { pieces.has(it) == @pieces.has(it) }
    invariant every it, was in @pieces {
      kind = if _rest.has(it) { was.kind } else { new_kinds.get(it) else was.kind }
      identical(pieces[it], Piece { ..was, kind })
    }

    if new_kinds.get(id) is some(kind) { pieces[id] = Piece { ..piece, kind } }
  }

  if @kinds.any((id, kind) => count_of(id, pieces) > kind.owned) { return false }
  @pieces = pieces
  true
}

pub fn Layout.put_back(edit self, piece: PieceId) {
  claim not @pieces.has(piece)
  claim every kind: KindId {
    @spare(kind) == old @spare(kind) + if (old @pieces).get(piece)?.kind == kind { 1 } else { 0 }
  }

  @uncouple(piece)
  _ = @pieces.swap_remove(piece)
}

// ## Ends and joints

pub fn Layout.ends_of(self, piece: PieceId) -> List<End> {
  @kind_of(piece).shape.ports().map(port => End { piece, port })
}

// Where an end is, facing out of its piece.
pub fn Layout.end_pose(self, end: End) -> Pose {
  @pieces[end.piece].pose.then(@kind_of(end.piece).shape.port_pose(end.port))
}

pub fn Layout.is_loose(self, end: End) -> Bool {
  is_real(end, @pieces, @kinds) and not @partners.has(end)
}

// They're in the order that their pieces were laid.
pub fn Layout.loose_ends(self) -> List<End> {
  @pieces.keys().sorted().flat_map(piece => @ends_of(piece)).filter(end => @is_loose(end))
}

pub fn Layout.neighbors(self, piece: PieceId) -> List<PieceId> {
  @ends_of(piece).filter_map(end => @partners.get(end)?.piece)
}

// Returns false unless they're loose ends of two pieces.
pub fn Layout.join(edit self, a: End, b: End) -> Bool {
  claim result == (old @is_loose(a) and old @is_loose(b) and a.piece != b.piece)
  claim if result { @partners.get(a) == b } else { identical(self, old self) }
  claim every end, other in old @partners { @partners.get(end) == other }

  if not @is_loose(a) or not @is_loose(b) or a.piece == b.piece { return false }
  @partners[a] = b
  @partners[b] = a
  true
}

// Whatever was joined to the entry of one of `pieces` is now joined to its exit, and the other way
// about. It's for the caller to turn them round on the table.
pub fn Layout.reverse_joints(edit self, pieces: Set<PieceId>) {
  claim identical(@kinds, old @kinds) and identical(@pieces, old @pieces)
  claim has_reversed_joints(old self, self, pieces)

  var partners = Map<End, End>()
  for end, other in @partners {
    invariant every it: End {
      was = it.after_reversing(pieces)
      partners.get(it)
        == if _rest.has(was) {
          none
        } else {
          @partners.get(was).map(to => to.after_reversing(pieces))
        }
    }

    partners[end.after_reversing(pieces)] = other.after_reversing(pieces)
  }

  @partners = partners
}

// Parts a piece from its neighbors, and leaves it where it is.
pub fn Layout.uncouple(edit self, piece: PieceId) {
  claim every end, _ in @partners { end.piece != piece }
  claim every end, other in old @partners {
    end.piece == piece or other.piece == piece or @partners.get(end) == other
  }

  @partners.retain((end, other) => end.piece != piece and other.piece != piece)
}
