// Finds the chains of spare pieces that end near a target.
//
// A box with twenty ways to lay a piece has 64 million chains of six, but only 8,000 of three. So
// this lists the short ones, and for each first half looks up the second halves that end where it
// needs them to.
import ./building { Step }
import ./geometry { Point, Pose, distance, origin, point, turn_between }
import ./layout { Layout }

const longest_half = 3

// A box with very many kinds gets shorter halves, so that the page doesn't hang.
const most_halves = 150_000

data Move { step: Step, advance: Pose, spare: Int, is_straight: Bool }

// `moves` are positions in the list of all moves. Unlike a heading, `turn` doesn't wrap round.
data Half { moves: List<Int>, end: Pose, turn: F64 = 0.0 }

// `halves[n]` has every chain of n pieces.
pub type Chains { moves: List<Move>, halves: List<List<Half>> }

pub fn Chains.new(layout: Layout) -> Chains {
  var chains = Chains { moves: moves_in_box(layout), halves: [[Half { moves: [], end: origin }]] }
  for size in 0..longest_half {
    if chains.halves[size].size * chains.moves.size > most_halves { break }
    chains.halves.push(chains.halves[size].flat_map(half => chains.extensions(half)))
  }

  chains
}

// The most pieces that a chain can have.
pub fn Chains.longest(self) -> Int { 2 * (@halves.size - 1) }

// Whether there are so many chains of this size that a wide window would take seconds.
pub fn Chains.is_crowded(self, size: Int) -> Bool { @halves[size - size / 2].size > 25_000 }

fn moves_in_box(layout: Layout) -> List<Move> {
  var moves = List<Move>()
  for id, kind in layout.kinds {
    spare = layout.spare(id)
    if spare == 0 { continue }
    for route in kind.shape.routes() {
      (advance, is_straight) = (kind.shape.advance(route), kind.shape is :straight(_))
      moves.push(Move { step: Step { kind: id, route }, advance, spare, is_straight })
    }
  }

  moves
}

fn Chains.extensions(self, half: Half) -> List<Half> {
  var longer = List<Half>()
  for i, move in @moves {
    if @can_follow(half.moves, move) {
      turn = half.turn + turn_between(0.0, move.advance.heading)
      longer.push(Half { moves: half.moves + [i], end: half.end.then(move.advance), turn })
    }
  }

  longer
}

// A run of straights is the same in any order, so only one order is tried.
fn Chains.can_follow(self, earlier: [Int], move: Move) -> Bool {
  last = @moves[earlier.last() else return true]
  if last.is_straight and move.is_straight and last.step.kind > move.step.kind { return false }
  earlier.count(i => @moves[i].step.kind == move.step.kind) < move.spare
}

// How near the target a chain has to end, in millimeters and degrees.
pub data Window { gap: F64, angle: F64 }

// Calls `visit` with the steps, the end and the whole turn of each chain of `size` pieces that ends
// in the window. Chains start at the origin.
pub fn Chains.each_reaching(
  self,
  target: Pose,
  size: Int,
  window: Window,
  visit: fn([Step], Pose, F64),
) {
  seconds = @halves[size / 2]
  grid = Grid(seconds.map(half => half.end.at), window.gap)
  for first in @halves[size - size / 2] {
    wanted = first.end.step_to(target)
    for i in grid.near(wanted.at) {
      second = seconds[i]
      if distance(second.end.at, wanted.at) > window.gap { continue }
      if turn_between(second.end.heading, wanted.heading).abs() > window.angle { continue }
      if @joined(first, second) is some(steps) {
        visit(steps, first.end.then(second.end), first.turn + second.turn)
      }
    }
  }
}

fn Chains.joined(self, first: Half, second: Half) -> List<Step>? {
  whole = first.moves + second.moves
  for at in first.moves.size..whole.size {
    if not @can_follow(whole[..at], @moves[whole[at]]) { return none }
  }

  whole.map(i => @moves[i].step)
}

// Points sorted into square cells. Each is listed in every cell that comes within `reach` of it, so
// a lookup reads just one.
type Grid { reach: F64, cells: Map<Int, List<Int>> = Map() }

fn Grid.new(points: [Point], reach: F64) -> Grid {
  var grid = Grid { reach }
  for i, spot in points {
    corner = grid.cell_of(spot - point(reach, reach))
    for cell in [corner, corner + 1, corner + row_size, corner + row_size + 1] {
      grid.cells.get_or_insert(cell, []).push(i)
    }
  }

  grid
}

const row_size = 30_000

fn Grid.cell_of(self, spot: Point) -> Int {
  cell = (spot / (2.0 * @reach)).map(F64.floor)
  cell.y.to_int_clamped(-row_size, row_size) * row_size + cell.x.to_int_clamped(-row_size, row_size)
}

// The positions of all the points that are within reach of `spot`, and of a few that aren't.
fn Grid.near(self, spot: Point) -> [Int] { @cells.get(@cell_of(spot)) else [] }
