// Random tables are mirrored, and compared with what a real mirror would show.
import random
import ./building { attach_all }
import ./drawn_networks { add_inner_track, long_straights, random_oval }
import ./fit { Misfit }
import ./loops { Form, find_loops }
import ./geometry { Lane, Point, distance, point, pose, turn_between }
import ./helpers { backward, exit_of, forward, put, usual }
import ./layout { Layout, PieceId }
import ./mirror { Shortage, mirror, mirrored_ends }
import ./sections { Joint, section_of, turn }

data Drawn { layout: Layout, section: List<PieceId> }

// A network that starts with any piece. It lies at any angle, beside a second section, and some of
// its pieces are kept.
fn random_table(seed: u32) -> Drawn {
  var rng = random.new(seed)
  oldest = rng.below(3)
  var plan = random_oval(edit rng, long_straights, oldest: oldest)
  tries = rng.below(80)
  add_inner_track(edit rng, edit plan, long_straights, tries)

  var layout = plan.layout
  section = section_of(layout, layout.pieces.keys()[0]).pieces()
  turn(edit layout, section, 360.0 * rng.float())
  for piece in section { layout.set_kept(piece, rng.chance(0.2)) }
  other = put(edit layout, 2, pose(500.0 * rng.float(), 0.0, 360.0 * rng.float()))
  expect attach_all(edit layout, exit_of(other), [backward(1), forward(3)]) is not none
  Drawn { layout, section }
}

fn after_mirroring(drawn: Drawn) -> Layout {
  var layout = drawn.layout
  mirror(edit layout, drawn.section)
  layout
}

fn points_along(lanes: [Lane], parts: Int) -> List<Point> {
  lanes.flat_map(lane => {
    List.filled_by(parts + 1, i => lane.pose_at(lane.length * F64(i) / F64(parts)).at)
  })
}

test "every point of the section goes to its image, and other track stays" (seed: u32) {
  drawn = random_table(seed)
  (before, after) = (drawn.layout, after_mirroring(drawn))

  // Points 8 mm apart can miss the outside of a curve by 0.04 mm.
  xs = points_along(drawn.section.flat_map(it => before.lanes_of(it)), 40).map(it => it.x).sorted()
  twice_axis = xs[0] + xs[xs.size - 1]
  expect after.pieces.keys() == before.pieces.keys() and after.kinds == before.kinds
  for id, piece in before.pieces {
    if not drawn.section.has(id) {
      expect after.pieces[id] == piece
      expect before.ends_of(id).all(end => after.partners.get(end) == before.partners.get(end))
      continue
    }

    expect after.pieces[id].is_kept == piece.is_kept
    found = points_along(after.lanes_of(id), 2)
    for spot in points_along(before.lanes_of(id), 2) {
      expect found.any(it => distance(it, point(twice_axis - spot.x, spot.y)) < 0.05)
    }
  }
}

test "every joint is kept with its gap and angle, and no other is made" (seed: u32) {
  drawn = random_table(seed)
  (before, after) = (drawn.layout, after_mirroring(drawn))
  expect after.partners.size == before.partners.size
  for near, far in before.partners {
    ends = mirrored_ends(before, drawn.section, [near, far])
    expect after.partners.get(ends[0]) == ends[1]
    expect Joint { near: ends[0], far: ends[1] }.misfit(after) == Joint { near, far }.misfit(before)
  }
}

test "mirroring twice puts all the track back" (seed: u32) {
  drawn = random_table(seed)
  twice = after_mirroring(Drawn { ..drawn, layout: after_mirroring(drawn) })
  expect twice.partners == drawn.layout.partners
  for id, piece in drawn.layout.pieces {
    back = twice.pieces[id]
    expect back.kind == piece.kind and distance(back.pose.at, piece.pose.at) < 1e-9
    expect turn_between(back.pose.heading, piece.pose.heading).abs() < 1e-9
  }
}

test "it's refused just when too few switches are owned, and never the second time" (seed: u32) {
  drawn = random_table(seed)
  var layout = drawn.layout
  (lefts, rights) = (layout.laid(2), layout.laid(3))

  // The other section has one of each hand, so the two hands just change places.
  is_short = each(false, true) and lefts != rights
  owned = max(lefts, rights) - if is_short { 1 } else { 0 }
  expect layout.set_owned(2, max(lefts, owned)) and layout.set_owned(3, max(rights, owned))
  if is_short {
    expect mirror(edit layout, drawn.section) fails Shortage { .. }
  } else {
    mirror(edit layout, drawn.section)
    expect (layout.laid(2), layout.laid(3)) == (rights, lefts)
    mirror(edit layout, drawn.section)
  }
}

fn listed_loops(layout: Layout) -> List<(Misfit, Form, List<PieceId>)> {
  find_loops(layout, usual).map(ring => (ring.misfit, ring.form(), ring.pieces()))
}

test "Checks lists the same loops, in the same order" (seed: u32) {
  drawn = random_table(seed)
  expect listed_loops(after_mirroring(drawn)) == listed_loops(drawn.layout)
}

test "the loops that are listed don't depend on which way the oldest curve bends" {
  drawn = random_table(10)
  expect drawn.layout.kind_of(drawn.section[0]).shape is :curve(_)
  expect listed_loops(drawn.layout).size == 3
  expect listed_loops(after_mirroring(drawn)) == listed_loops(drawn.layout)
}
