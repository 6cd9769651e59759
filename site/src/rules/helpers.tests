import ./building { Step, attach_all }
import ./clearance { Car }
import ./fit { Tolerance }
import ./geometry { Pose, distance, point, turn_between }
import ./layout { End, Kind, KindId, Layout, PieceId }
import ./plan { Plan }
import ./shapes { Arc, Route }
import ./tabletop { Tabletop }

// The kinds in `empty_table`'s box. Their sizes are round, so answers can be worked out by hand.
pub const long = 0
pub const short = 1
pub const quarter = 2
pub const fork = 3

pub const usual = Tolerance { gap: 2.00, angle: 1.00 }

pub fn empty_table() -> Layout {
  arc = Arc { radius: 400.0, sweep: 90.0 }
  Layout([
    Kind { name: "Long", shape: :straight(200.0), owned: 10 },
    Kind { name: "Short", shape: :straight(99.5), owned: 4 },
    Kind { name: "Quarter", shape: :curve(arc), owned: 8 },
    Kind { name: "Fork", shape: :switch(:right, 200.0, arc), owned: 2 },
  ])
}

pub fn plan_of(layout: Layout) -> Plan {
  car = Car { length: 300.0, width: 36.0, trucks: 224.0 }
  Plan { table: Tabletop { width: 3000, depth: 2000 }, scale: :ho, tolerance: usual, car, layout }
}

pub fn put(edit layout: Layout, kind: KindId, at: Pose) -> PieceId {
  layout.place(kind, at) else panic("the box has run out")
}

pub fn entry_of(piece: PieceId) -> End { End { piece, port: :entry } }

pub fn exit_of(piece: PieceId) -> End { End { piece, port: :exit } }

// A step from a piece's entry to its exit, which takes a curve to the right.
pub fn forward(kind: KindId) -> Step { Step { kind, route: Route { from: :entry, to: :exit } } }

// The other way round, which takes a curve to the left.
pub fn backward(kind: KindId) -> Step { Step { kind, route: Route { from: :exit, to: :entry } } }

// Lays a line of pieces forward, and returns its first and last ends, which it leaves loose.
pub fn line(edit layout: Layout, start: Pose, kinds: [KindId]) -> (End, End) {
  first = put(edit layout, kinds[0], start)
  last = attach_all(edit layout, exit_of(first), kinds[1..].map(forward))
  (entry_of(first), last else panic("the box has run out"))
}

pub fn is_at(found: Pose, x: F64, y: F64, heading: F64) -> Bool {
  distance(found.at, point(x, y)) < 0.001 and turn_between(found.heading, heading).abs() < 0.001
}
