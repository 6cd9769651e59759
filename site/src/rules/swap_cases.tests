// Gaps whose swaps can be worked out by hand, for the tests of the rules and of the page.
import ./geometry { Pose, pose }
import ./helpers { Gap, lay_line, plan_of, stock }
import ./layout { End, Kind, Layout }
import ./plan { Plan }
import ./shapes { Arc, Hand, Shape }
import ./swaps { Swap, SwapSearch }
import ./tabletop { Tabletop }

// What a search lists if it's left to finish.
pub fn find_swaps(plan: Plan, a: End, b: End) -> List<Swap> {
  var search = SwapSearch(plan, a, b)
  while not search.is_done() { search.advance() }
  search.best()
}

fn gap_of(take layout: Layout, a: End, b: End, spares: Str) -> Gap {
  _ = stock(edit layout, spares)
  Gap {
    plan: Plan { ..plan_of(layout), table: Tabletop { width: 6000, depth: 6000 } },
    from: a,
    to: b,
  }
}

// B is the line's start, and A is its far end.
pub fn one_line(names: Str, spares: Str) -> Gap {
  var layout = Layout([])
  (b, a) = lay_line(edit layout, pose(3000.0, 1000.0, 0.0), names)
  gap_of(layout, a, b, spares)
}

// A is the end of the first line, and B is the start of the second.
pub fn two_lines(first: (Pose, Str), second: (Pose, Str), spares: Str) -> Gap {
  var layout = Layout([])
  (_, a) = lay_line(edit layout, first.0, first.1)
  (b, _) = lay_line(edit layout, second.0, second.1)
  gap_of(layout, a, b, spares)
}

// Four curves can bridge this gap, by bulging away from the table's back edge.
pub fn by_the_edge() -> Gap {
  two_lines(
    (pose(1000.0, 60.0, 0.0), "S200 S100 S100"),
    (pose(2100.0, 60.0, 0.0), "S200"),
    "S900 R R R R",
  )
}

// A box of 29 kinds, and a gap that a long straight walls off. Trying every swap takes minutes at
// the widest tolerance.
pub fn walled_off() -> Gap {
  straights =
    [171.7, 94.2, 77.5, 70.8, 64.3, 229.3, 236.1, 360.0, 30.0].map(it => Shape.straight(it))
  arcs = [360.0, 437.5, 515.0].flat_map(radius => [30.0, 15.0, 7.5].map(sweep => Arc {
    radius,
    sweep,
  }))
    + [579.3, 643.6].flat_map(radius => [30.0, 15.0].map(sweep => Arc { radius, sweep }))
    + [(437.5, 24.3), (437.5, 5.7), (902.0, 15.0), (1114.6, 12.1)].map(((radius, sweep)) => Arc {
      radius,
      sweep,
    })

  plain = straights + arcs.map(it => Shape.curve(it))
  switches = Hand.all.map(hand => Shape.switch(hand, 188.3, Arc { radius: 437.5, sweep: 24.3 }))
  var layout = Layout(
    plain.map(shape => Kind { name: "Piece", shape, owned: 10 })
      + switches.map(shape => Kind { name: "Switch", shape, owned: 4 })
  )

  four = "S188.3 ".repeat(4)
  (_, a) = lay_line(edit layout, pose(400.0, 1000.0, 0.0), four)
  (b, _) = lay_line(edit layout, pose(1353.2, 1000.0, 0.0), four)
  _ = lay_line(edit layout, pose(1250.0, 50.0, 90.0), "S1900")
  _ = stock(edit layout, "S188.3 S188.3")
  Gap { plan: plan_of(layout), from: a, to: b }
}
