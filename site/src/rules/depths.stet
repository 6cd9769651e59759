// How deep two scraping cars cut into each other, and the search for where that's worst.
import ./berths { Berth, Stand, stand_spacing }
import ./cars { Car }
import ./geometry { distance }

// The search may fall this far short of the worst depth. The card's rounding can add 0.2 mm more.
pub const precision = 0.2

// Cars that overlap by less than this may go unnoticed.
const least_depth = 0.005

// How far one car would have to be pushed, in each of its own directions, to clear another.
data Pushes { forward: F64, back: F64, left: F64, right: F64 }

inline fn pushes(moved: Stand, other: Stand, car: Car) -> Pushes {
  (cos, sin) = (moved.axis.dot(other.axis).abs(), moved.axis.cross(other.axis).abs())
  lengthways = (car.length * (1.0 + cos) + car.width * sin) / 2.0
  sideways = (car.width * (1.0 + cos) + car.length * sin) / 2.0
  apart = other.middle - moved.middle
  (ahead, aside) = (moved.axis.dot(apart), moved.axis.cross(apart))
  Pushes {
    forward: lengthways + ahead,
    back: lengthways - ahead,
    left: sideways - aside,
    right: sideways + aside,
  }
}

inline fn Pushes.shortest(self) -> F64 { min(min(@forward, @back), min(@left, @right)) }

inline fn Pushes.or_longer(self, other: Pushes) -> Pushes {
  Pushes {
    forward: max(@forward, other.forward),
    back: max(@back, other.back),
    left: max(@left, other.left),
    right: max(@right, other.right),
  }
}

// The shortest push that would part two cars. It's negative if they're apart.
pub fn depth_of(a: Stand, b: Stand, car: Car) -> F64 {
  min(pushes(a, b, car).shortest(), pushes(b, a, car).shortest())
}

// About where in a berth a car comes deepest into another one.
pub fn deepest_against(berth: Berth, other: Stand, car: Car) -> Stand {
  var best = berth.stands.max_by(it => depth_of(it, other, car)) else panic("a berth has a stand")

  // Cars that only just clear there may touch between two stands.
  var step = stand_spacing / 2.0
  while step > 0.1 and -1.0 < depth_of(best, other, car) <= least_depth {
    nearby = [best.along - step, best.along + step].filter_map(along => berth.stand_at(along))
    best = (nearby + [best]).max_by(it => depth_of(it, other, car)) else best
    step /= 2.0
  }

  best
}

// All or part of a berth. If a car moved evenly, each push would be longest at one of its ends.
// `bow` allows for the way that it really curves, and `travel` is how far any of the car moves.
pub type Span { first: Stand, middle: Stand, last: Stand, travel: F64, bow: F64 }

fn span_between(berth: Berth, first: Stand, last: Stand, car: Car) -> Span? {
  middle = try berth.stand_at((first.along + last.along) / 2.0)
  (shift, turn) = (distance(first.middle, last.middle), distance(first.axis, last.axis))

  // No corner of a car that touches this one is further from its middle.
  lever = 1.5 * (car.length + car.width) + shift
  bow = distance(middle.middle, (first.middle + last.middle) / 2.0)
    + distance(middle.axis, (first.axis + last.axis) / 2.0) * lever
    + shift * turn / 4.0
  Span { first, middle, last, travel: shift + turn * (car.length + car.width) / 2.0, bow }
}

pub fn span_of(berth: Berth, car: Car) -> Span? {
  span_between(berth, berth.stands[0], berth.stands[berth.stands.size - 1], car)
}

// A berth's spans, each of which goes two stands further.
fn parts_of(berth: Berth, car: Car) -> List<Span> {
  last = berth.stands.size - 1
  List.filled_by(max(1, last.ceil_div(2)), i => 2 * i).filter_map(first => {
    span_between(berth, berth.stands[first], berth.stands[min(first + 2, last)], car)
  })
}

fn Span.halves(self, berth: Berth, car: Car) -> [Span?; 2] {
  [span_between(berth, @first, @middle, car), span_between(berth, @middle, @last, car)]
}

// The shortest push that would clear the other from either end of both spans.
fn Span.shortest_sure_push(self, other: Span, car: Car) -> F64 {
  pushes(@first, other.first, car)
    .or_longer(pushes(@first, other.last, car))
    .or_longer(pushes(@last, other.first, car))
    .or_longer(pushes(@last, other.last, car))
    .shortest()
}

// No cars in these two spans overlap by more than `ceiling`.
type Cell { a: Span, b: Span, ceiling: F64 }

fn Cell.new(a: Span, b: Span, car: Car) -> Cell {
  push = min(a.shortest_sure_push(b, car), b.shortest_sure_push(a, car))
  Cell { a, b, ceiling: push + a.bow + b.bow }
}

// Cuts its longer span in two.
fn Cell.halves(self, a: Berth, b: Berth, car: Car) -> List<Cell> {
  if @a.travel >= @b.travel {
    @a.halves(a, car).filter_map(half => some(Cell(try half, @b, car)))
  } else {
    @b.halves(b, car).filter_map(half => some(Cell(@a, try half, car)))
  }
}

// No cars in two spans overlap by more than this. It's none if they can't touch.
pub fn ceiling_of(a: Span, b: Span, car: Car) -> F64? {
  if distance(a.middle.middle, b.middle.middle) > car.length + car.width + a.travel + b.travel {
    return none
  }

  ceiling = Cell(a, b, car).ceiling
  if ceiling > least_depth { ceiling } else { none }
}

fn is_higher(a: Cell, b: Cell) -> Bool { a.ceiling > b.ceiling }

// How deep an overlap has to be, to be worth looking for.
fn bar_for(known: F64?) -> F64 { known.map(depth => depth + precision) else least_depth }

// The stands in two berths where cars overlap most, if that's well over `known`. Tracks may be let
// off, so `counted` is given each pair that might be the one, and says how much of its depth
// counts.
pub fn deepest(
  a: Berth,
  b: Berth,
  car: Car,
  known: F64?,
  counted: fn(Stand, Stand) -> F64,
) -> (Stand, Stand)? {
  var worst: (Stand, Stand)? = none, to_beat = known
  if (try ceiling_of(try span_of(a, car), try span_of(b, car), car)) <= bar_for(known) {
    return none
  }

  others = parts_of(b, car)
  parts = parts_of(a, car).flat_map(ours => others.map(theirs => Cell(ours, theirs, car)))
  for part in parts.filter(it => it.ceiling > bar_for(known)).sorted_by(it => -it.ceiling) {
    var cells = Heap.of([part], is_higher)
    while cells.pop(is_higher) is some(cell) and cell.ceiling > bar_for(to_beat) {
      (ours, theirs) = (cell.a.middle, cell.b.middle)
      depth = depth_of(ours, theirs, car)
      if depth > (to_beat else 0.0) {
        share = counted(ours, theirs)
        if share > (to_beat else 0.0) { (worst, to_beat) = ((ours, theirs), share) }

        // A part with track that's let off is searched no further, or every switch would be slow.
        if share < depth { break }
      }

      for half in cell.halves(a, b, car) { cells.push(half, is_higher) }
    }
  }

  worst
}

// Moves two cars by ever smaller steps, to the top of the overlap that they're in. `deepest` stops
// short of that, which would show on long curves, and at the edge of the track that's let off.
pub fn climb(
  a: Berth,
  b: Berth,
  car: Car,
  from: (Stand, Stand),
  counted: fn(Stand, Stand) -> F64,
) -> (Stand, Stand) {
  var (ours, theirs) = from
  var to_beat = counted(ours, theirs), step = stand_spacing
  while step > 0.01 {
    for (our_move, their_move) in [(step, 0.0), (-step, 0.0), (0.0, step), (0.0, -step)] {
      next_ours = a.stand_at(ours.along + our_move) else continue
      next_theirs = b.stand_at(theirs.along + their_move) else continue
      if depth_of(next_ours, next_theirs, car) <= to_beat { continue }

      share = counted(next_ours, next_theirs)
      if share > to_beat { (ours, theirs, to_beat) = (next_ours, next_theirs, share) }
    }

    step /= 2.0
  }

  (ours, theirs)
}
