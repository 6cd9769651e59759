import ./geometry { Pose, distance, point, turn_between }
import ./layout { End, Kind, KindId, Layout, PieceId }
import ./shapes { Arc }

// The kinds in `empty_table`'s box. Their sizes are round, so answers can be worked out by hand.
pub const long = 0
pub const short = 1
pub const quarter = 2
pub const fork = 3

pub fn empty_table() -> Layout {
  arc = Arc { radius: 400.0, sweep: 90.0 }
  Layout([
    Kind { name: "Long", shape: :straight(200.0), owned: 10 },
    Kind { name: "Short", shape: :straight(99.5), owned: 4 },
    Kind { name: "Quarter", shape: :curve(arc), owned: 8 },
    Kind { name: "Fork", shape: :switch(:right, 200.0, arc), owned: 2 },
  ])
}

pub fn put(edit layout: Layout, kind: KindId, at: Pose) -> PieceId {
  layout.place(kind, at) else panic("the box has run out")
}

pub fn entry_of(piece: PieceId) -> End { End { piece, port: :entry } }

pub fn exit_of(piece: PieceId) -> End { End { piece, port: :exit } }

pub fn is_at(found: Pose, x: F64, y: F64, heading: F64) -> Bool {
  distance(found.at, point(x, y)) < 0.001 and turn_between(found.heading, heading).abs() < 0.001
}
