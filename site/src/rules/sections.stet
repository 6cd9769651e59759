// A section is all the track that's joined together. It's rigid, so it moves as one.
import ./fit { Misfit, Tolerance, misfit_between }
import ./geometry { Point, Pose, average }
import ./layout { End, Layout, PieceId, has_same_pieces }

pub data Joint { near: End, far: End }

pub fn Joint.misfit(self, layout: Layout) -> Misfit {
  misfit_between(layout.end_pose(@near), layout.end_pose(@far))
}

// As they lie now, two ends are within the tolerance in both gap and angle.
pub spec fn ends_meet(layout: Layout, a: End, b: End, tolerance: Tolerance) -> Bool {
  misfit = misfit_between(layout.end_pose(a), layout.end_pose(b))
  misfit.gap <= tolerance.gap and misfit.angle <= tolerance.angle
}

// The `links` spread out from the root, and each one reaches a new piece at its far end. The joints
// that are left over are the `seams`, and each of those completes a loop.
pub data Section { root: PieceId, links: List<Joint> = [], seams: List<Joint> = [] }

pub fn Section.pieces(self) -> List<PieceId> { [@root] + @links.map(link => link.far.piece) }

pub spec fn is_joined(layout: Layout, joint: Joint) -> Bool {
  layout.partners.get(joint.near) == joint.far
}

// Whether the first `count` links get as far as a piece.
pub spec fn reaches(section: Section, count: Int, piece: PieceId) -> Bool {
  piece == section.root or any i, link in section.links { i < count and link.far.piece == piece }
}

// The links are a tree of real joints, and each seam is another real joint between two of its
// pieces.
pub spec fn is_section_of(layout: Layout, section: Section) -> Bool {
  (every i, link in section.links {
    is_joined(layout, link)
      and reaches(section, i, link.near.piece)
      and not reaches(section, i, link.far.piece)
  })
    and every seam in section.seams {
      branches_off(layout, section, seam) and reaches(section, section.links.size, seam.far.piece)
    }
}

// A real joint that starts from a piece of the section, and isn't one of its links.
pub spec fn branches_off(layout: Layout, section: Section, joint: Joint) -> Bool {
  is_joined(layout, joint)
    and reaches(section, section.links.size, joint.near.piece)
    and every link in section.links { link.near != joint.near and link.far != joint.near }
}

spec fn has_no_repeats(joints: [Joint]) -> Bool {
  every later in 0..joints.size {
    every earlier in 0..later { joints[earlier].near != joints[later].near }
  }
}

pub fn joints_of(layout: Layout, piece: PieceId) -> List<Joint> {
  claim every joint in result { is_joined(layout, joint) and joint.near.piece == piece }
  claim has_no_repeats(result)

  layout.ends_of(piece).filter_map(near => some(Joint { near, far: try layout.partners.get(near) }))
}

// The best joints are followed first, so a loop's seam is its worst one.
pub fn section_of(layout: Layout, root: PieceId) -> Section {
  claim is_section_of(layout, result)

  var section = Section { root }, reached = Set.of([root]), frontier = joints_of(layout, root)

  // Mirroring swaps a curve's entry and exit. So its newer neighbor goes first, whichever end
  // that's at, or a section and its mirror image could list different loops.
  if layout.kind_of(root).shape is :curve(_) {
    frontier.sort_with((a, b) => a.far.piece > b.far.piece)
  }

  while not frontier.is_empty() {
    invariant every piece: PieceId {
      reached.has(piece) == reaches(section, section.links.size, piece)
    }

    invariant is_section_of(layout, section)
    invariant every waiting in frontier { branches_off(layout, section, waiting) }
    invariant has_no_repeats(frontier)

    frontier.sort_by(joint => joint.misfit(layout).strain())
    joint = frontier.remove(0)
    if reached.has(joint.far.piece) {
      section.seams.push(joint)
      continue
    }

    reached.add(joint.far.piece)
    section.links.push(joint)
    frontier += joints_of(layout, joint.far.piece).filter(next => not reached.has(next.far.piece))
  }

  section
}

// Each section's root is its oldest piece.
pub fn all_sections(layout: Layout) -> List<Section> {
  claim every section in result { is_section_of(layout, section) }

  var sections = List<Section>(), reached = Set<PieceId>()
  for root in layout.pieces.keys().sorted() {
    if reached.has(root) { continue }
    section = section_of(layout, root)
    for piece in section.pieces() { reached.add(piece) }
    sections.push(section)
  }

  sections
}

// Pushes every link fully home, so only seams are left with any error. A loop may go through
// several of those. One that has been opened springs back into shape.
pub fn tighten(edit layout: Layout) {
  claim has_same_pieces(old layout, layout) and identical(layout.partners, old layout.partners)

  for link in all_sections(layout).flat_map(section => section.links) {
    shape = layout.kind_of(link.far.piece).shape
    layout.set_pose(link.far.piece, shape.pose_against(link.far.port, layout.end_pose(link.near)))
  }
}

// Moves some pieces as one, so that whatever was at `from` is at `to`.
pub fn carry(edit layout: Layout, pieces: [PieceId], from: Pose, to: Pose) {
  claim has_same_pieces(old layout, layout) and identical(layout.partners, old layout.partners)

  for piece in pieces {
    layout.set_pose(piece, to.then(from.step_to(layout.pieces[piece].pose)))
  }
}

pub fn slide(edit layout: Layout, pieces: [PieceId], offset: Point) {
  carry(edit layout, pieces, geometry.origin, Pose { at: offset, heading: 0.0 })
}

pub fn center_of(layout: Layout, pieces: [PieceId]) -> Point {
  average(pieces.map(piece => layout.lanes_of(piece)[0].middle().at))
}

// Turns some pieces about their center.
pub fn turn(edit layout: Layout, pieces: [PieceId], degrees: F64) {
  at = center_of(layout, pieces)
  carry(edit layout, pieces, Pose { at, heading: 0.0 }, Pose { at, heading: degrees })
}
