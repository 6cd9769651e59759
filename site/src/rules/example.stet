// The plan that a first visit opens with: a finished inner oval with a yard, and an outer line
// whose last two ends don't meet.
import ./building { Step, attach }
import ./geometry { pose }
import ./layout { End, KindId, Layout }
import ./plan { Plan }
import ./shapes { Route }
import ./starter_boxes { StarterBox }

const forward = Route { from: :entry, to: :exit }
const backward = Route { from: :exit, to: :entry }
const from_branch = Route { from: :branch, to: :entry }

pub data Example { plan: Plan, gap: List<End> }

pub fn example() -> Example {
  var plan = StarterBox.ho.plan()
  (crossover, yard) = lay_inner_oval(edit plan.layout)
  lay_yard(edit plan.layout, yard)
  gap = lay_outer_line(edit plan.layout, crossover)
  Example { plan, gap }
}

// Returns the branches of its two switches.
fn lay_inner_oval(edit layout: Layout) -> (End, End) {
  first =
    layout.place(named(layout, "S239"), pose(700.0, 180.0, 0.0)) else panic("the box is empty")
  crossover = lay(edit layout, End { piece: first, port: :exit }, "Left")
  yard = lay(edit layout, crossover, "S231 S239 S231 R1 R1 R1 R1 R1 R1 Right")
  last = lay(edit layout, yard, "S231 S239 S231 S239 R1 R1 R1 R1 R1 R1")
  _ = layout.join(last, End { piece: first, port: :entry })
  (End { ..crossover, port: :branch }, End { ..yard, port: :branch })
}

fn lay_yard(edit layout: Layout, start: End) {
  ladder = lay(edit layout, start, "S119 Right")
  _ = lay(edit layout, ladder, "R9 S239 S239", backward)
  _ = lay(edit layout, End { ..ladder, port: :branch }, "S239 R2 S231", backward)
}

// Returns its two loose ends.
fn lay_outer_line(edit layout: Layout, crossover: End) -> List<End> {
  switch = lay(edit layout, crossover, "Left", from_branch)
  front = lay(edit layout, switch, "S239 S231 R2 R2 R2 R2 R2 R2 S231 S239")
  bulge = lay(edit layout, front, "R9", backward)
  clockwise = lay(edit layout, bulge, "R9 S239 S107 R3 R3")
  back = lay(edit layout, End { ..switch, port: :exit }, "S231 S239")
  [clockwise, lay(edit layout, back, "R9 R2", backward)]
}

fn lay(edit layout: Layout, start: End, names: Str, route: Route = forward) -> End {
  var tip = start
  for name in names.split(' ') {
    tip = attach(edit layout, tip, Step { kind: named(layout, name), route })
      else panic("the example needs a bigger box")
  }

  tip
}

fn named(layout: Layout, name: Str) -> KindId {
  layout.kinds.keys().first_where(id => layout.kinds[id].name == name) else panic("no such kind")
}
