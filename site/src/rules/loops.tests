import ./building { Step, attach_all }
import ./geometry { distance, origin, pose }
import ./helpers { empty_table, fork, line, long, put, quarter, short, usual }
import ./layout { End, Kind }
import ./shapes { Arc }

fn joined_line(edit layout: Layout, kinds: [Int]) -> PieceId {
  (first, last) = line(edit layout, origin, kinds)
  expect layout.join(first, last)
  first.piece
}

test "ends that touch but aren't joined make no loop" {
  var layout = empty_table()
  _ = line(edit layout, origin, [quarter; 4])
  expect find_loops(layout, usual) == []
}

test "an oval with one side a millimeter short is closed only if that's allowed" {
  var layout = empty_table()
  _ = joined_line(edit layout, [long, quarter, quarter, short, short, quarter, quarter])
  oval = find_loops(layout, Tolerance { gap: 1.00, angle: 0.00 })[0]
  expect oval.is_closed and oval.misfit == Misfit { gap: 1.00, angle: 0.00 }
  expect oval.pieces().sorted() == layout.pieces.keys()
  expect not find_loops(layout, Tolerance { gap: 0.99, angle: 10.00 })[0].is_closed
}

test "a kink alone keeps a loop from being closed" {
  var layout =
    Layout([Kind { name: "Tight", shape: :curve(Arc { radius: 50.0, sweep: 89.5 }), owned: 4 }])
  _ = joined_line(edit layout, [0; 4])

  // It's 2° short of a circle, which leaves a gap of 100 sin 1° = 1.745 mm.
  circle = find_loops(layout, usual)[0]
  expect circle.misfit == Misfit { gap: 1.75, angle: 2.00 } and not circle.is_closed
}

test "a piece that's out of place adds nothing to a loop's figures, but its joints have to fit" {
  var layout = empty_table()
  first = joined_line(edit layout, [quarter; 4])
  (offset, bad_joint) = each((2.0, none), (2.01, some(Misfit { gap: 2.01, angle: 0.00 })))
  layout.set_pose(first, pose(offset, 0.0, 0.0))
  circle = find_loops(layout, usual)[0]
  expect circle.misfit == fit.perfect
  expect circle.bad_joint == bad_joint and circle.is_closed == (bad_joint is none)
}

test "a spur isn't part of a circuit, whose lanes follow on from each other" {
  var layout = empty_table()
  (_, spur) = line(edit layout, origin, [long])
  into_fork = Step { kind: fork, route: Route { from: :exit, to: :entry } }
  to_left = Step { kind: quarter, route: Route { from: :exit, to: :entry } }
  last =
    attach_all(edit layout, spur, [into_fork, to_left, to_left, to_left]) else panic("no track")
  expect layout.join(last, End { piece: spur.piece + 1, port: :branch })

  circle = find_loops(layout, usual)[0]
  lanes = circle.lanes(layout)
  expect circle.is_closed and circle.form() == :circuit and lanes.size == 4
  for i, lane in lanes {
    expect distance(lane.finish().at, lanes[(i + 1) % 4].start.at) < 0.001
  }
}

test "a line from one leg of a switch to the other is a reversing loop" {
  var layout = empty_table()
  (first, last) = line(edit layout, origin, [fork, long, long, long, quarter, quarter, quarter])
  expect layout.join(last, End { piece: first.piece, port: :branch })
  balloon = find_loops(layout, usual)[0]
  expect balloon.is_closed and balloon.form() == :reversing
}

test "two switches that are joined leg to leg make a passing loop" {
  var layout = empty_table()
  (_, a) = line(edit layout, origin, [fork])
  (_, b) = line(edit layout, pose(400.0, 0.0, 180.0), [fork])
  expect layout.join(a, b) and layout.join(End { ..a, port: :branch }, End { ..b, port: :branch })
  expect find_loops(layout, usual).map(ring => (ring.form(), ring.is_closed)) == [(:passing, false)]
}

// Up to twelve switches, all in a heap, and joined in any way at all.
fn tangle(pairs: [(u8, u8)]) -> Layout {
  var layout = empty_table()
  expect layout.set_owned(fork, 12)
  for i in 0..min(12, pairs.size) { _ = put(edit layout, fork, pose(F64(i % 3), 0.0, 0.0)) }
  for (a, b) in pairs {
    ends = layout.loose_ends()
    if not ends.is_empty() {
      _ = layout.join(ends[Int(a) % ends.size], ends[Int(b) % ends.size])
    }
  }

  layout
}

// The slow way to tell whether a joint is on a loop: spread out from one side without crossing it.
fn has_way_round(layout: Layout, near: End, far: End) -> Bool {
  var reached = Set.of([near.piece])
  for _ in 0..layout.pieces.size {
    for end, other in layout.partners {
      if end != near and reached.has(end.piece) { reached.add(other.piece) }
    }
  }

  reached.has(far.piece)
}

test "a joint is in a listed loop just when there's a way round through it" (
  pairs: List<(u8, u8)>,
) {
  layout = tangle(pairs)
  listed = find_loops(layout, usual).flat_map(ring => ring.joints)
  for near, far in layout.partners {
    expect listed.any(it => it.near == near or it.far == near) == has_way_round(layout, near, far)
  }
}
