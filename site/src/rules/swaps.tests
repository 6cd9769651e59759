import ./example { example }
import ./geometry { point, pose }
import ./helpers { Gap, lay_line }
import ./loops { find_loops }
import ./overlaps { find_overlaps }
import ./sections { slide }
import ./suggestions { suggest }
import ./swap_cases { by_the_edge, find_swaps, one_line, two_lines }

// What each takes up at A and at B, what it lays, and what's left over. A ' marks a piece that's
// laid from its other end, which takes a curve to the left.
fn swaps_for(gap: Gap) -> List<Text> {
  layout = gap.plan.layout
  find_swaps(gap.plan, gap.from, gap.to).map(swap => {
    ends = [swap.at_a, swap.at_b].map(side => side.map(it => layout.kind_of(it).name).join(" "))
    run = swap.closure.steps.map(step => {
      "{layout.kinds[step.kind].name}{if step.route.from == :entry { "" } else { "'" }}"
    })

    misfit = swap.closure.misfit
    "A({ends[0]}) B({ends[1]}) lay({run.join(" ")}) {misfit.gap} {misfit.angle}"
  })
}

fn with_best_made(gap: Gap) -> Layout {
  var layout = copy gap.plan.layout
  best = find_swaps(gap.plan, gap.from, gap.to)[0]
  expect best.make(edit layout, gap.plan.tolerance) is not none
  layout
}

test "one straight makes way for two others" {
  gap = one_line("Q Q S300 Q Q S200", "S150 S150")
  expect suggest(gap.plan, gap.from, gap.to).closures == []
  expect swaps_for(gap) == ["A(S200) B() lay(S150 S150) 0.00 0.00"]
}

test "the run may use a piece that was taken up" {
  gap = one_line("Q Q S200 Q S200", "Q")
  expect swaps_for(gap) == ["A(S200) B() lay(Q S200) 0.00 0.00"]
  after = with_best_made(gap)
  expect after.kinds.keys().all(kind => after.spare(kind) == 0)
}

test "a piece that's taken up is no longer in the way" {
  gap = one_line("Q Q S200 Q Q S300", "S200")
  expect swaps_for(gap) == ["A(S300) B() lay(S200) 0.00 0.00"]
  after = with_best_made(gap)
  expect find_overlaps(after, :ho) == []
}

test "it works back from both ends, unless fewer pieces will do" {
  line = "S100 Q Q S500 Q Q S120"
  expect swaps_for(one_line(line, "S500")) == ["A(S120) B(S100) lay(S500) 0.00 0.00"]
  expect swaps_for(one_line(line, "S500 S380")) == ["A() B(S100) lay(S380) 0.00 0.00"]
}

test "the closest fit comes first, and then the one that takes up more at A" {
  expect swaps_for(one_line("S100 Q Q S500 Q Q S100", "S400 S401")) == [
    "A(S100) B() lay(S400) 0.00 0.00",
    "A() B(S100) lay(S400) 0.00 0.00",
    "A(S100) B() lay(S401) 1.00 0.00",
    "A() B(S100) lay(S401) 1.00 0.00",
  ]
}

test "before that comes the shortest run, and then the one with fewer switches" {
  expect swaps_for(one_line("Q Q S200 Q Q S70", "S100 S100 W S201")) == [
    "A(S70) B() lay(S201) 1.00 0.00",
    "A(S70) B() lay(W) 0.00 0.00",
    "A(S70) B() lay(S100 S100) 0.00 0.00",
  ]
}

test "all four that are listed may take up the same piece, and be as long as each other" {
  expect swaps_for(one_line("Q Q S300 Q Q S70", "S301.5 S301 S300.5 S300.25 S300 S150 S150"))
    == ["S300) 0.00", "S300.25) 0.25", "S300.5) 0.50", "S301) 1.00"].map(it => {
      "A(S70) B() lay({it} 0.00"
    })
}

test "dozens of ways to lay the same pieces count as one, and don't hide the next best" {
  // The switches can face either way, and the straight can go anywhere among them.
  expect swaps_for(one_line("Q Q S1100 Q Q S70", "W W W W W S100 S101"))
      .map(it => it.ends_with("1.00 0.00"))
    == [false, true]
}

test "it takes up three pieces, and no more" {
  expect swaps_for(one_line("Q Q S500 Q Q S100 S100 S100", "S500"))
    == ["A(S100 S100 S100) B() lay(S500) 0.00 0.00"]
  expect swaps_for(one_line("Q Q S500 Q Q S100 S100 S100 S100", "S500")) == []
}

test "working back stops at a switch" {
  expect swaps_for(one_line("Q Q S300 Q Q W", "S150 S150")) == []
}

test "it stops at a kept piece too, though the run may start from one" {
  var gap = one_line("Q Q S500 Q Q S120 S110 S100", "S500")
  pieces = gap.plan.layout.pieces.keys()
  kept = each(4..8)
  gap.plan.layout.set_kept(pieces[kept], true)
  expect swaps_for(gap)
    == if kept == 4 { ["A(S100 S110 S120) B() lay(S500) 0.00 0.00"] } else { [] }
}

test "a piece whose other end is loose isn't taken up" {
  (left, right) = (pose(1200.0, 1000.0, 0.0), pose(1500.0, 1000.0, 0.0))
  expect swaps_for(two_lines((left, "S200"), (right, "S200"), "S300")) == []
}

test "nor is one whose other end has just been freed" {
  // The spares would make a whole oval to either side, but one of the straights has to stay.
  expect swaps_for(one_line("S100 S120", "Q Q Q Q S100"))
    == ["A(S120) B() lay(Q' Q' S100 Q' Q') 0.00 0.00"]
}

test "a swap lays nothing if the ends that it frees already meet" {
  gap = one_line("Q Q S200 Q Q S200 S50", "")
  expect swaps_for(gap)[0] == "A(S50) B() lay() 0.00 0.00"
  expect with_best_made(gap).loose_ends() == []
}

test "a run that leaves the table or hits other track gives way to one that takes up more" {
  var gap = by_the_edge()
  expect swaps_for(gap) == ["A(S100) B() lay(R R' R' R) 0.00 0.00"]
  _ = lay_line(edit gap.plan.layout, pose(1550.0, 165.0, 0.0), "S300")
  expect swaps_for(gap) == ["A(S100 S100) B() lay(S900) 0.00 0.00"]
}

test "a piece that's laid back where it overhung counts as new" {
  // Half of the S100 is over the left edge, until everything is moved to the right.
  var gap =
    two_lines((pose(-250.0, 500.0, 0.0), "S200 S100"), (pose(150.0, 500.0, 0.0), "S200"), "S100")
  expect swaps_for(gap) == []
  slide(edit gap.plan.layout, gap.plan.layout.pieces.keys(), point(50.0, 0.0))
  expect swaps_for(gap) == ["A(S100) B() lay(S100 S100) 0.00 0.00"]
}

test "a swap isn't listed if it would swing a section over the edge" {
  // The newer line's far end would go 31 mm toward the back.
  (y, count) = each((20.0, 0), (60.0, 1))
  older = (pose(50.0, y + 35.0, -0.9), "S2000 S70")
  expect swaps_for(two_lines(older, (pose(2250.0, y, 0.0), "S2000"), "S200")).size == count
}

test "nor if taking up would push a joint home, and so move track into trouble" {
  // Only a plan that was changed by hand in the browser's storage has such a joint.
  var gap = one_line("Q Q S300 Q Q S200", "S150 S150")
  (_, last) = lay_line(edit gap.plan.layout, pose(5650.0, 100.0, 0.0), "S200 S200")
  expect swaps_for(gap).size == 1
  slide(edit gap.plan.layout, [last.piece], point(-100.0, 0.0))
  expect swaps_for(gap) == []
}

test "the example can be closed to within a millimeter" {
  var gap = Gap { plan: example().plan, from: example().gap[0], to: example().gap[1] }
  gap.plan.tolerance.gap = 1
  found = swaps_for(gap)
  expect found.all(it => it.starts_with("A() B(R2 R9) "))
  expect found[0] == "A() B(R2 R9) lay(R2 R2 R3 R3 S107) 0.01 0.00"
  expect find_loops(with_best_made(gap), gap.plan.tolerance).map(it => it.is_closed) == [true, true]
}
