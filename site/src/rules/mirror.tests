import ./geometry { origin, pose }
import ./helpers { empty_table, entry_of, exit_of, fork, is_at, line, long, quarter }
import ./layout { Kind }
import ./sections { section_of }
import ./shapes { Arc }

const start = pose(1000.0, 1000.0, 0.0)

// Mirrors the section that `first` is on, and returns what its ends are now called.
fn mirror_line(edit layout: Layout, first: End, last: End) -> (End, End) {
  section = section_of(layout, first.piece).pieces()
  ends = mirrored_ends(layout, section, [first, last])
  mirror(edit layout, section)
  (ends[0], ends[1])
}

fn shortage_of(edit layout: Layout, piece: PieceId) -> List<(KindId, Int)> {
  section = section_of(layout, piece).pieces()
  mirror(edit layout, section) catch it { return it.counts.map((kind, count) => (kind, count)) }
  []
}

// Adds a kind of switch that's the size of a Fork, and returns it.
fn add_fork(edit layout: Layout, is_left: Bool, owned: Int) -> KindId {
  right = layout.kinds[fork].shape
  layout.add_kind(Kind {
    name: "Other",
    shape: if is_left { right.mirrored() } else { right },
    owned,
  })

  layout.kinds.keys().max() else panic("the box is empty")
}

fn kinds_laid(layout: Layout) -> List<KindId> { layout.pieces.values().map(piece => piece.kind) }

test "a curve to the right becomes one to the left, over the same stretch of the table" {
  var layout = empty_table()
  (first, last) = line(edit layout, start, [long, quarter])
  (new_first, new_last) = mirror_line(edit layout, first, last)
  expect is_at(layout.end_pose(new_first), 1600.0, 1000.0, 0.0)
  expect is_at(layout.end_pose(exit_of(first.piece)), 1400.0, 1000.0, 180.0)
  expect is_at(layout.end_pose(new_last), 1000.0, 1400.0, 90.0)
  expect layout.partners[exit_of(first.piece)] == exit_of(last.piece)
  expect layout.loose_ends() == [first, entry_of(last.piece)]
}

test "the rightmost point may be in the middle of a piece" {
  var layout = Layout([
    Kind { name: "S200", shape: :straight(200.0), owned: 1 },
    Kind { name: "Sixth", shape: :curve(Arc { radius: 400.0, sweep: 60.0 }), owned: 3 },
  ])
  (first, last) = line(edit layout, start, [0, 1, 1, 1])
  (new_first, new_last) = mirror_line(edit layout, first, last)
  expect is_at(layout.end_pose(new_first), 1600.0, 1000.0, 0.0)
  expect is_at(layout.end_pose(new_last), 1400.0, 1800.0, 0.0)
  expect is_at(layout.lanes_of(first.piece + 2)[0].middle(), 1000.0, 1400.0, 270.0)
}

test "a switch is exchanged for one of the other hand, and its branch counts toward its width" {
  var layout = empty_table()
  left = add_fork(edit layout, true, 1)
  (first, last) = line(edit layout, start, [fork])
  expect mirror_line(edit layout, first, last) == (first, last)
  expect is_at(layout.end_pose(last), 1200.0, 1000.0, 180.0)
  expect is_at(layout.end_pose(End { ..last, port: :branch }), 1000.0, 1400.0, 90.0)
  expect layout.spare(fork) == 2 and layout.spare(left) == 0
}

test "a section's own switches trade places, though the box is empty" {
  var layout = empty_table()
  left = add_fork(edit layout, true, 2)
  (first, last) = line(edit layout, start, [fork, fork, left, left])
  _ = mirror_line(edit layout, first, last)
  expect kinds_laid(layout) == [left, left, fork, fork]
}

test "with too few of the other hand, nothing changes, and another section's aren't taken" {
  var layout = empty_table()
  left = add_fork(edit layout, true, 2)
  _ = line(edit layout, origin, [left])
  (first, _) = line(edit layout, start, [fork, quarter, fork])
  before = copy layout
  expect shortage_of(edit layout, first.piece) == [(fork, 1)]
  expect layout == before
}

test "a switch of another size won't do" {
  var layout = empty_table()
  (length, radius, sweep) = each((200.1, 400.0, 90.0), (200.0, 401.0, 90.0), (200.0, 400.0, 89.0))
  layout.add_kind(Kind {
    name: "Left",
    shape: :switch(:left, length, Arc { radius, sweep }),
    owned: 9,
  })

  (first, _) = line(edit layout, start, [fork, fork])
  expect shortage_of(edit layout, first.piece) == [(fork, 2)]
}

test "kinds of one size are paired in order, and another stands in for one that has run out" {
  var layout = empty_table()
  (left, second_left) = (add_fork(edit layout, true, 2), add_fork(edit layout, true, 2))
  second_right = add_fork(edit layout, false, 2)
  (first, last) = line(edit layout, start, [second_right, second_right, fork])
  _ = mirror_line(edit layout, first, last)
  expect kinds_laid(layout) == [second_left, second_left, left]
  _ = mirror_line(edit layout, first, last)
  expect kinds_laid(layout) == [second_right, second_right, fork]

  expect layout.set_owned(second_left, 1)
  _ = mirror_line(edit layout, first, last)
  expect kinds_laid(layout) == [second_left, left, left]
}
