// Finds where cars on neighboring tracks would scrape. On a curve, the middle of a long car cuts
// inside the rails and its ends swing outside them, so tracks need to be further apart there.
import ./berths { Berth, berths_of, stand_spacing }
import ./cars { Car }
import ./depths { ceiling_of, precision, span_of }
import ./geometry { Point, Pose, average, distance }
import ./layout { Layout, PieceId }
import ./touches { Touch, Traffic }

// A stretch where two cars would touch. `extent` dots the line between its tracks, and the rest
// describes its worst place. There, `needed` is the `spacing` and the depth of the overlap
// together.
pub data Scrape {
  pieces: List<PieceId>,
  extent: List<Point>,
  at: Point,
  spacing: F64,
  needed: F64,
  cars: (Pose, Pose),
}

pub fn find_scrapes(layout: Layout, car: Car) -> List<Scrape> {
  (berths, traffic) = (berths_of(layout, car), Traffic(layout, car))
  spans = berths.map(berth => span_of(berth, car))
  var patches = List<Patch>()
  for i, a in berths {
    span = spans[i] else continue
    first = patches.size
    for j in i + 1..berths.size {
      ceiling = ceiling_of(span, spans[j] else continue, car) else continue
      if patches[first..].any(it => it.stands_in_for(berths[j], ceiling)) { continue }
      if patch_between(a, berths[j], traffic) is some(patch) { patches.push(patch) }
    }
  }

  stretches(patches, car).map(stretch => describe(touches_in(stretch.patches, traffic)))
}

// Two berths whose cars can touch, and some of the ways that they do. Those are all within `radius`
// of the `worst` of them.
type Patch { a: read Berth, b: read Berth, touches: List<Touch>, worst: Touch, radius: F64 }

fn patch_between(a: Berth, b: Berth, traffic: Traffic) -> Patch? {
  if a.is_in_line_with(b) { return none }

  // A slight touch can fall between the stands.
  var touches = traffic.touches_along(a, b)
  if touches.is_empty() { touches.push(try traffic.worst_touch(a, b, none)) }

  worst = try touches.max_by(it => it.depth)
  radius = try touches.map(it => distance(worst.at, it.at)).max()
  Patch { a, b, touches, worst, radius }
}

// Tiny pieces make a great many berths, and one that's next to `b` adds nothing unless it's worse.
fn Patch.stands_in_for(self, other: Berth, ceiling: F64) -> Bool {
  ceiling <= @worst.depth + precision
    and other.stands.all(it => distance(it.middle, @b.stands[0].middle) < 2.0 * stand_spacing)
    and @b.is_in_line_with(other)
}

// Patches that run on from one another. `sides` has the pieces of each of its two tracks.
type Stretch { patches: List<Patch> = [], sides: [Set<PieceId>; 2] = [Set(), Set()] }

// If the patch is on the same two tracks, with no more than about half a car between them, this is
// the side that its `a` is on.
fn Stretch.side_for(self, patch: Patch, car: Car) -> Int? {
  side = try [0, 1].first_where(
    it => has_track(@sides[it], patch.a) and has_track(@sides[1 - it], patch.b)
  )
  _ = try @patches.find_last_where(
    it => it.is_within(patch, car.length / 2.0 + 2.0 * stand_spacing)
  )
  side
}

fn has_track(side: Set<PieceId>, berth: Berth) -> Bool {
  berth.track.any(it => side.has(it.piece()))
}

fn Patch.is_within(self, other: Patch, limit: F64) -> Bool {
  distance(@worst.at, other.worst.at) <= limit + @radius + other.radius
    and @touches.any(ours => other.touches.any(it => distance(ours.at, it.at) <= limit))
}

// Gathers the patches, so that each stretch is reported once.
fn stretches(take patches: List<Patch>, car: Car) -> List<Stretch> {
  var found = List<Stretch>()
  for patch in take patches {
    links = List
      .filled_by(found.size, i => i)
      .filter_map(i => some((i, try found[i].side_for(patch, car))))
    (home, side) = links.first() else (found.size, 0)
    if links.is_empty() { found.push(Stretch {}) }

    // It may also join that stretch to others.
    for i in reverse 1..links.size {
      other = found.remove(links[i].0)
      found[home].patches += other.patches
      for piece in other.sides[links[i].1] { found[home].sides[side].add(piece) }
      for piece in other.sides[1 - links[i].1] { found[home].sides[1 - side].add(piece) }
    }

    for guide in patch.a.track { found[home].sides[side].add(guide.piece()) }
    for guide in patch.b.track { found[home].sides[1 - side].add(guide.piece()) }
    found[home].patches.push(patch)
  }

  found
}

// The touches that are known, and the worst that there is. The deepest patches are searched first,
// since that rules out most of the others.
fn touches_in(stretch: [Patch], traffic: Traffic) -> List<Touch> {
  var touches = List<Touch>(), deepest = 0.0
  for patch in stretch.sorted_by(it => -it.worst.depth) {
    var worst =
      traffic.worst_touch(patch.a, patch.b, max(deepest, patch.worst.depth)) else patch.worst
    if worst.depth > deepest - precision { worst = traffic.worst_near(patch.a, patch.b, worst) }
    deepest = max(deepest, worst.depth)
    touches += patch.touches + [worst]
  }

  touches
}

fn describe(stretch: [Touch]) -> Scrape {
  worst = stretch.max_by(it => it.depth) else panic("a stretch is never empty")

  // Concentric curves are equally bad all the way round, so the cars are shown in the middle.
  as_bad = stretch.filter(it => it.depth >= worst.depth - 0.05)
  center = average(as_bad.map(it => it.at))
  shown = as_bad.min_by(it => distance(it.at, center)) else panic("the worst is one of them")
  Scrape {
    pieces: Set.of(stretch.flat_map(it => [it.pieces.0, it.pieces.1])).keys(),
    extent: stretch.map(it => it.at),
    at: shown.at,
    spacing: worst.spacing,
    needed: worst.spacing + worst.depth,
    cars: (shown.cars.0.pose(), shown.cars.1.pose()),
  }
}
