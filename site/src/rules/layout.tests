import ./geometry { origin, pose }
import ./helpers { empty_table, entry_of, exit_of, fork, is_at, long, put }

test "pieces come out of the box until it's empty, and go back in" {
  var layout = empty_table()
  first = put(edit layout, fork, origin)
  _ = put(edit layout, fork, origin)
  expect layout.place(fork, origin) is none
  layout.put_back(first)
  expect layout.spare(fork) == 1
}

test "what's on the table can't be disowned" {
  var layout = empty_table()
  piece = put(edit layout, long, origin)
  expect not layout.set_owned(long, 0)
  expect layout.set_owned(long, 1) and layout.spare(long) == 0
  layout.remove_kind(long)
  expect layout.kinds.has(long)
  layout.put_back(piece)
  layout.remove_kind(long)
  expect layout.kinds.keys() == [1, 2, 3]
}

test "a joined end takes no other, until its neighbor is put back" {
  var layout = empty_table()
  a = put(edit layout, long, pose(10.0, 0.0, 90.0))
  b = put(edit layout, long, origin)
  c = put(edit layout, long, origin)
  expect is_at(layout.end_pose(exit_of(a)), 10.0, 200.0, 90.0)
  expect layout.join(exit_of(a), entry_of(b))
  expect not layout.join(entry_of(c), exit_of(a))
  expect not layout.join(entry_of(c), End { piece: a, port: :branch })
  expect layout.loose_ends() == [entry_of(a), exit_of(b), entry_of(c), exit_of(c)]
  layout.put_back(b)
  expect layout.join(entry_of(c), exit_of(a))
}

test "a saved layout that breaks a rule isn't read" {
  var layout = empty_table()
  a = put(edit layout, long, origin)
  b = put(edit layout, long, origin)
  expect layout.join(exit_of(a), entry_of(b))
  saved = json.encode(layout)
  expect json.try_decode<Layout>(saved) == layout
  expect json.try_decode<Layout>(saved.replace(`"owned":10`, `"owned":1`)) is none

  second_partner = `"partners":[[{"piece":5,"port":"exit"},{"piece":4,"port":"exit"}],`
  expect json.try_decode<Layout>(saved.replace(`"partners":[`, second_partner)) is none
}
