// Finds the loops in a layout, and decides which of them may be called closed.
import ./fit { Misfit, Tolerance }
import ./geometry { Lane }
import ./layout { Layout, PieceId }
import ./sections { Joint, Section, all_sections }
import ./shapes { Route }

// A ring of joined track. Its `joints` are in order, starting with its seam. Other files can't make
// one, so they can't call a loop closed.
pub type Loop {
  pub readonly joints: List<Joint>,
  pub readonly misfit: Misfit,
  pub readonly is_closed: Bool,
}

// There's one for each seam. Any other way round is made of parts of these.
pub fn find_loops(layout: Layout, tolerance: Tolerance) -> List<Loop> {
  claim every ring in result {
    ring.misfit.gap.units == ring.joints.sum(joint => joint.misfit(layout).gap.units)
      and ring.misfit.angle.units == ring.joints.sum(joint => joint.misfit(layout).angle.units)
  }

  claim every ring in result {
    ring.is_closed == (ring.misfit.gap <= tolerance.gap and ring.misfit.angle <= tolerance.angle)
  }

  // A train on a closed loop never meets a joint that's worse than the owner allows.
  claim every ring in result {
    every joint in ring.joints {
      if ring.is_closed {
        joint.misfit(layout).gap <= tolerance.gap and joint.misfit(layout).angle <= tolerance.angle
      }
    }
  }

  rings =
    all_sections(layout).flat_map(section => section.seams.map(seam => ring_through(section, seam)))
  rings.map(joints => judge(layout, joints, tolerance))
}

// The errors of all the joints are added up, so none can be hidden by spreading it round the loop.
fn judge(layout: Layout, joints: [Joint], tolerance: Tolerance) -> Loop {
  misfit = Misfit {
    gap: fit.Hundredths.units(joints.sum(joint => joint.misfit(layout).gap.units)),
    angle: fit.Hundredths.units(joints.sum(joint => joint.misfit(layout).angle.units)),
  }

  Loop { joints, misfit, is_closed: tolerance.allows(misfit) }
}

fn ring_through(section: Section, seam: Joint) -> List<Joint> {
  (from_far, from_near) =
    (links_to_root(section, seam.far.piece), links_to_root(section, seam.near.piece))
  inward = from_far.filter(link => not from_near.has(link))
  outward = from_near.filter(link => not from_far.has(link))
  [seam] + inward.map(link => Joint { near: link.far, far: link.near }) + outward.reversed()
}

fn links_to_root(section: Section, start: PieceId) -> List<Joint> {
  var links = List<Joint>(), piece = start
  for link in reverse section.links {
    if link.far.piece == piece {
      links.push(link)
      piece = link.near.piece
    }
  }

  links
}

pub fn Loop.pieces(self) -> List<PieceId> { @joints.map(joint => joint.far.piece) }

// The lane through each piece in turn, with none where a train would have to back up.
fn Loop.passes(self, layout: Layout) -> List<Lane?> {
  List.filled_by(@joints.size, i => {
    (way_in, way_out) = (@joints[i].far, @joints[(i + 1) % @joints.size].near)
    route = Route { from: way_in.port, to: way_out.port }
    lane = try layout.kind_of(way_in.piece).shape.lane_along(route)
    lane.placed(layout.pieces[way_in.piece].pose)
  })
}

pub fn Loop.lanes(self, layout: Layout) -> List<Lane> { @passes(layout).filter_map(lane => lane) }

// A train can run round a circuit. A passing loop parts and meets again. A reversing loop, or a
// wye, sends a train back the way it came, which joins the left rail to the right one.
pub type Form = circuit | passing | reversing

pub fn Loop.form(self, layout: Layout) -> Form {
  reversals = @passes(layout).count(lane => lane is none)
  if reversals == 0 { :circuit } else if reversals % 2 == 0 { :passing } else { :reversing }
}
