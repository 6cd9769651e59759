import ./fit { Misfit, perfect }
import ./geometry { origin, point, pose }
import ./helpers { empty_table, fork, forward, is_at, line, long, quarter, short, usual }
import ./sections { all_sections, section_of, slide, turn }

test "pieces are laid end to end" {
  var layout = empty_table()
  (first, last) = line(edit layout, origin, [long, quarter, short])
  expect is_at(layout.end_pose(last), 600.0, 499.5, 90.0)
  expect layout.loose_ends() == [first, last]
}

test "steps that the box can't supply leave the table alone" {
  var layout = empty_table()
  (_, last) = line(edit layout, origin, [long])
  expect attach_all(edit layout, last, [fork, fork, fork].map(forward)) is none
  expect layout.pieces.size == 1
}

test "a section slides and turns as one, and other track stays" {
  var layout = empty_table()
  (first, last) = line(edit layout, origin, [long, long])
  (other, _) = line(edit layout, pose(0.0, 900.0, 0.0), [long])
  pieces = section_of(layout, last.piece).pieces()
  slide(edit layout, pieces, point(10.0, 20.0))
  turn(edit layout, pieces, 90.0)
  expect is_at(layout.end_pose(first), 210.0, -180.0, 270.0)
  expect is_at(layout.end_pose(last), 210.0, 220.0, 90.0)
  expect is_at(layout.end_pose(other), 0.0, 900.0, 180.0)
}

test "a half circle snaps to another at both ends, once it's within reach" {
  var layout = empty_table()
  _ = line(edit layout, origin, [quarter, quarter])
  (first, last) = line(edit layout, pose(-30.0, 800.0, 170.0), [quarter, quarter])
  snap(edit layout, [first.piece, last.piece], 29.0, usual)
  expect layout.loose_ends().size == 4
  snap(edit layout, [first.piece, last.piece], 31.0, usual)
  expect layout.loose_ends() == []
  expect is_at(layout.end_pose(last), 0.0, 0.0, 0.0)
}

test "ends are joined only if they meet within the tolerance" {
  var layout = empty_table()
  (first, last) =
    line(edit layout, origin, [long, quarter, quarter, short, short, quarter, quarter])
  join_meeting_ends(edit layout, [last.piece], Tolerance { gap: 0.99, angle: 5.00 })
  expect layout.is_loose(last)
  join_meeting_ends(edit layout, [last.piece], Tolerance { gap: 1.00, angle: 0.00 })
  expect layout.partners.get(last) == first

  seams = section_of(layout, first.piece + 3).seams
  expect seams.map(seam => seam.misfit(layout)) == [Misfit { gap: 1.00, angle: 0.00 }]
}

test "opening a loop closes up its seam" {
  var layout = empty_table()
  (first, last) =
    line(edit layout, origin, [long, quarter, quarter, short, short, quarter, quarter])
  join_meeting_ends(edit layout, [last.piece], usual)
  opposite = first.piece + 3
  if each(true, false) {
    take_up(edit layout, [opposite])
  } else {
    pull_apart(edit layout, opposite)
  }

  expect Joint { near: first, far: last }.misfit(layout) == perfect
  expect all_sections(layout).all(section => section.seams.is_empty())
}

test "each leg of a switch is joined, to the end that it meets best" {
  var layout = empty_table()
  (_, straight_leg) = line(edit layout, origin, [fork])
  (worse, _) = line(edit layout, pose(201.5, 0.0, 0.0), [long])
  (better, _) = line(edit layout, pose(200.5, 0.0, 0.0), [long])
  (siding, _) = line(edit layout, pose(400.0, 401.0, 90.0), [long])
  join_meeting_ends(edit layout, [straight_leg.piece], usual)
  expect layout.partners.get(straight_leg) == better and layout.is_loose(worse)
  expect layout.partners.get(End { ..straight_leg, port: :branch }) == siding
}
