import ./geometry { origin, pose }
import ./helpers { empty_table, entry_of, exit_of, fork, is_at, long, put }

test "pieces come out of the box until it's empty, and go back in" {
  var layout = empty_table()
  first = put(edit layout, fork, origin)
  _ = put(edit layout, fork, origin)
  expect layout.place(fork, origin) is none
  layout.put_back(first)
  expect layout.spare(fork) == 1
}

test "what's on the table can't be disowned" {
  var layout = empty_table()
  piece = put(edit layout, long, origin)
  expect not layout.set_owned(long, 0)
  expect layout.set_owned(long, 1) and layout.spare(long) == 0
  layout.remove_kind(long)
  expect layout.kinds.has(long)
  layout.put_back(piece)
  layout.remove_kind(long)
  expect layout.kinds.keys() == [1, 2, 3]
}

test "a joined end takes no other, until its neighbor is put back" {
  var layout = empty_table()
  a = put(edit layout, long, pose(10.0, 0.0, 90.0))
  b = put(edit layout, long, origin)
  c = put(edit layout, long, origin)
  expect is_at(layout.end_pose(exit_of(a)), 10.0, 200.0, 90.0)
  expect layout.join(exit_of(a), entry_of(b))
  expect not layout.join(entry_of(c), exit_of(a))
  expect not layout.join(entry_of(c), End { piece: a, port: :branch })
  expect layout.loose_ends() == [entry_of(a), exit_of(b), entry_of(c), exit_of(c)]
  layout.put_back(b)
  expect layout.join(entry_of(c), exit_of(a))
}

test "a reversed piece keeps its neighbors, at its other ends" {
  var layout = empty_table()
  [a, b, c] = [0, 1, 2].map(_ => put(edit layout, long, origin)) else panic("there are three")
  expect layout.join(exit_of(a), entry_of(b)) and layout.join(exit_of(b), entry_of(c))
  layout.reverse_joints(Set.of([b, c]))
  expect layout.partners[exit_of(a)] == exit_of(b) and layout.partners[entry_of(b)] == exit_of(c)
  expect layout.loose_ends() == [entry_of(a), entry_of(c)]
}

test "two switches can trade places with an empty box, but one can't be exchanged alone" {
  var layout = empty_table()
  layout.add_kind(Kind { name: "Other", shape: layout.kinds[fork].shape.mirrored(), owned: 1 })
  other = fork + 1
  (a, b) = (put(edit layout, fork, origin), put(edit layout, other, origin))
  before = copy layout
  expect not layout.exchange_switches(Map.of([(a, each(other, long, 99))], it => it))
  expect layout == before
  expect layout.exchange_switches(Map.of([(a, other), (b, fork)], it => it))
  expect layout.pieces[a].kind == other and layout.pieces[b].kind == fork
}

test "a saved layout that breaks a rule isn't read" {
  var layout = empty_table()
  a = put(edit layout, long, origin)
  b = put(edit layout, long, origin)
  expect layout.join(exit_of(a), entry_of(b))
  saved = json.encode(layout)
  expect json.try_decode<Layout>(saved) == layout
  expect json.try_decode<Layout>(saved.replace(`"owned":10`, `"owned":1`)) is none

  second_partner = `"partners":[[{"piece":5,"port":"exit"},{"piece":4,"port":"exit"}],`
  expect json.try_decode<Layout>(saved.replace(`"partners":[`, second_partner)) is none
}
