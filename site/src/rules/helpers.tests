// What the tests of the rules and of the page share, to build tables and look at them.
import ./building { Step, attach_all }
import ./cars { Car }
import ./closures { Closure }
import ./fit { Tolerance }
import ./geometry { Pose, distance, point, pose, turn_between }
import ./layout { End, Kind, KindId, Layout, PieceId }
import ./obstacles { Obstacle }
import ./overlaps { Pair, find_overlaps }
import ./plan { Plan }
import ./shapes { Arc, Route, Shape }
import ./tabletop { Tabletop, overhanging }

// The kinds in `empty_table`'s box. Their sizes are round, so answers can be worked out by hand.
pub const long = 0
pub const short = 1
pub const quarter = 2
pub const fork = 3

pub const usual = Tolerance { gap: 2.00, angle: 1.00 }

pub fn empty_table() -> Layout {
  arc = Arc { radius: 400.0, sweep: 90.0 }
  Layout([
    Kind { name: "Long", shape: :straight(200.0), owned: 10 },
    Kind { name: "Short", shape: :straight(99.5), owned: 4 },
    Kind { name: "Quarter", shape: :curve(arc), owned: 8 },
    Kind { name: "Fork", shape: :switch(:right, 200.0, arc), owned: 2 },
  ])
}

pub fn plan_of(layout: Layout) -> Plan {
  car = Car { length: 300.0, width: 36.0, trucks: 224.0 }
  Plan { table: Tabletop { width: 3000, depth: 2000 }, scale: :ho, tolerance: usual, car, layout }
}

pub fn on_large_table(layout: Layout) -> Plan {
  Plan { ..plan_of(layout), table: Tabletop { width: 4000, depth: 3000 } }
}

// Two loose ends, A and then B. `missing` has the kinds of any pieces that were put back to make
// it.
pub data Gap { plan: Plan, from: End, to: End, missing: List<KindId> = [] }

pub fn put(edit layout: Layout, kind: KindId, at: Pose) -> PieceId {
  layout.place(kind, at) else panic("the box has run out")
}

pub fn entry_of(piece: PieceId) -> End { End { piece, port: :entry } }

pub fn exit_of(piece: PieceId) -> End { End { piece, port: :exit } }

// A step from a piece's entry to its exit, which takes a curve to the right.
pub fn forward(kind: KindId) -> Step { Step { kind, route: Route { from: :entry, to: :exit } } }

// The other way round, which takes a curve to the left.
pub fn backward(kind: KindId) -> Step { Step { kind, route: Route { from: :exit, to: :entry } } }

pub fn build_on(edit layout: Layout, end: End, steps: [Step]) -> End {
  attach_all(edit layout, end, steps) else panic("the box has run out")
}

// Lays a line of pieces forward, and returns its first and last ends, which it leaves loose.
pub fn line(edit layout: Layout, start: Pose, kinds: [KindId]) -> (End, End) {
  first = put(edit layout, kinds[0], start)
  (entry_of(first), build_on(edit layout, exit_of(first), kinds[1..].map(forward)))
}

pub fn is_at(found: Pose, x: F64, y: F64, heading: F64) -> Bool {
  distance(found.at, point(x, y)) < 0.001 and turn_between(found.heading, heading).abs() < 0.001
}

// An oval whose back straight is missing, from (800, 100) to (1000, 100).
pub fn unfinished_oval() -> Layout {
  var layout = empty_table()
  _ = line(edit layout, pose(1000.0, 100.0, 0.0), [quarter, quarter, long, quarter, quarter])
  layout
}

// Its front is a millimeter shorter than its back.
pub fn closed_oval() -> Layout {
  var layout = empty_table()
  pieces = [long, quarter, quarter, short, short, quarter, quarter]
  (first, last) = line(edit layout, pose(800.0, 100.0, 0.0), pieces)
  expect layout.join(first, last)
  layout
}

// ## Pieces by name
//
// S200 is a 200 mm straight, Q and R are curves of 90° and 30°, and W is a 200 mm switch. A name
// that's already in the box keeps its shape.

fn shape_named(name: Str) -> Shape {
  match name {
    "Q" => :curve(Arc { radius: 400.0, sweep: 90.0 })
    "R" => :curve(Arc { radius: 400.0, sweep: 30.0 })
    "W" => :switch(:right, 200.0, Arc { radius: 400.0, sweep: 30.0 })
    else => :straight(name[1..].to_float() else panic("no such piece"))
  }
}

// Adds a piece to the box for each name, and returns their kinds.
pub fn stock(edit layout: Layout, names: Str) -> List<KindId> {
  var kinds = List<KindId>()
  for name in names.words() {
    if not layout.kinds.any((_, kind) => kind.name == name) {
      layout.add_kind(Kind { name, shape: shape_named(name), owned: 0 })
    }

    id = layout.kinds.keys().first_where(it => layout.kinds[it].name == name)
      else panic("it's gone")
    expect layout.set_owned(id, layout.kinds[id].owned + 1)
    kinds.push(id)
  }

  kinds
}

// Lays new pieces in a line, and returns its first and last ends.
pub fn lay_line(edit layout: Layout, start: Pose, names: Str) -> (End, End) {
  kinds = stock(edit layout, names)
  line(edit layout, start, kinds)
}

// ## What Checks would find

// The pieces that Checks finds over the edge, and the pairs that it gathers into overlaps.
fn troubles(plan: Plan, layout: Layout) -> (List<PieceId>, List<Pair>) {
  (
    overhanging(layout, layout.pieces.keys(), plan.table, plan.scale),
    find_overlaps(layout, plan.scale).flat_map(overlap => overlap.pairs),
  )
}

// What Checks finds anywhere on the table once a closure is laid, that it didn't find before.
pub fn found_by_checks(plan: Plan, closure: Closure) -> Obstacle? {
  var laid = copy plan.layout
  expect closure.lay(edit laid, plan.tolerance) is not none
  new_to_checks(plan, laid)
}

pub fn new_to_checks(plan: Plan, laid: Layout) -> Obstacle? {
  (before, after) = (troubles(plan, plan.layout), troubles(plan, laid))
  if after.0.any(piece => not before.0.has(piece)) { return :table_edge }
  if after.1.any(pair => not before.1.has(pair)) { :other_track } else { none }
}
