// Gaps whose swaps can be worked out by hand, for the tests of the rules and of the page. Pieces go
// by name: S200 is a 200 mm straight, Q and R are curves of 90° and 30°, and W is a 200 mm switch.
import ./drawn_gaps { build_on }
import ./geometry { Pose, pose }
import ./helpers { entry_of, exit_of, forward, plan_of, put }
import ./layout { End, Kind, KindId, Layout }
import ./plan { Plan }
import ./shapes { Arc, Hand, Shape }
import ./swaps { Swap, SwapSearch }
import ./tabletop { Tabletop }

pub data Case { plan: Plan, a: End, b: End }

// What a search lists if it's left to finish.
pub fn find_swaps(plan: Plan, a: End, b: End) -> List<Swap> {
  var search = SwapSearch(plan, a, b)
  while not search.is_done() { search.advance() }
  search.best()
}

fn shape_named(name: Str) -> Shape {
  match name {
    "Q" => :curve(Arc { radius: 400.0, sweep: 90.0 })
    "R" => :curve(Arc { radius: 400.0, sweep: 30.0 })
    "W" => :switch(:right, 200.0, Arc { radius: 400.0, sweep: 30.0 })
    else => :straight(name[1..].to_float() else panic("no such piece"))
  }
}

// Adds a piece to the box for each name, and returns their kinds.
pub fn stock(edit layout: Layout, names: Str) -> List<KindId> {
  var kinds = List<KindId>()
  for name in names.words() {
    if not layout.kinds.any((_, kind) => kind.name == name) {
      layout.add_kind(Kind { name, shape: shape_named(name), owned: 0 })
    }

    id = layout.kinds.keys().first_where(it => layout.kinds[it].name == name)
      else panic("it's gone")
    expect layout.set_owned(id, layout.kinds[id].owned + 1)
    kinds.push(id)
  }

  kinds
}

// Lays new pieces in a line, and returns its first and last ends.
pub fn lay_line(edit layout: Layout, start: Pose, names: Str) -> (End, End) {
  kinds = stock(edit layout, names)
  first = put(edit layout, kinds[0], start)
  (entry_of(first), build_on(edit layout, exit_of(first), kinds[1..].map(forward)))
}

fn case_of(take layout: Layout, a: End, b: End, spares: Str) -> Case {
  _ = stock(edit layout, spares)
  Case { plan: Plan { ..plan_of(layout), table: Tabletop { width: 6000, depth: 6000 } }, a, b }
}

// B is the line's start, and A is its far end.
pub fn one_line(names: Str, spares: Str) -> Case {
  var layout = Layout([])
  (b, a) = lay_line(edit layout, pose(3000.0, 1000.0, 0.0), names)
  case_of(layout, a, b, spares)
}

// A is the end of the first line, and B is the start of the second.
pub fn two_lines(first: (Pose, Str), second: (Pose, Str), spares: Str) -> Case {
  var layout = Layout([])
  (_, a) = lay_line(edit layout, first.0, first.1)
  (b, _) = lay_line(edit layout, second.0, second.1)
  case_of(layout, a, b, spares)
}

// Four curves can bridge this gap, by bulging away from the table's back edge.
pub fn by_the_edge() -> Case {
  two_lines(
    (pose(1000.0, 60.0, 0.0), "S200 S100 S100"),
    (pose(2100.0, 60.0, 0.0), "S200"),
    "S900 R R R R",
  )
}

// A box of 29 kinds, and a gap that a long straight walls off. Trying every swap takes minutes at
// the widest tolerance.
pub fn walled_off() -> Case {
  straights =
    [171.7, 94.2, 77.5, 70.8, 64.3, 229.3, 236.1, 360.0, 30.0].map(it => Shape.straight(it))
  arcs = [360.0, 437.5, 515.0].flat_map(radius => [30.0, 15.0, 7.5].map(sweep => Arc {
    radius,
    sweep,
  }))
    + [579.3, 643.6].flat_map(radius => [30.0, 15.0].map(sweep => Arc { radius, sweep }))
    + [(437.5, 24.3), (437.5, 5.7), (902.0, 15.0), (1114.6, 12.1)].map(((radius, sweep)) => Arc {
      radius,
      sweep,
    })

  plain = straights + arcs.map(it => Shape.curve(it))
  switches = Hand.all.map(hand => Shape.switch(hand, 188.3, Arc { radius: 437.5, sweep: 24.3 }))
  var layout = Layout(
    plain.map(shape => Kind { name: "Piece", shape, owned: 10 })
      + switches.map(shape => Kind { name: "Switch", shape, owned: 4 })
  )

  four = "S188.3 ".repeat(4)
  (_, a) = lay_line(edit layout, pose(400.0, 1000.0, 0.0), four)
  (b, _) = lay_line(edit layout, pose(1353.2, 1000.0, 0.0), four)
  _ = lay_line(edit layout, pose(1250.0, 50.0, 90.0), "S1900")
  _ = stock(edit layout, "S188.3 S188.3")
  Case { plan: plan_of(layout), a, b }
}
