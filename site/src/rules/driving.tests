// Compares `find_scrapes` with driving cars along two drawn lines, a few millimeters at a time. The
// model has its own geometry, so a slip in the rules can't change it too.
import random { Rng }
import ./building { Step }
import ./cars { Car }
import ./clearance { find_scrapes }
import ./geometry { Point, Pose, point, pose }
import ./helpers { build_on, put }
import ./layout { End, Kind, Layout }
import ./shapes { Arc, Route, Shape }

// ## The model

// A length of track. `bend` is 1 / radius, and is negative to the left.
data Bit { length: F64, bend: F64 }

fn toward(heading: F64) -> Point {
  point(heading.to_radians().cos(), heading.to_radians().sin())
}

// Points on the center line, from end to end and at most 2 mm apart.
fn trace_line(start: Pose, bits: [Bit]) -> List<Pose> {
  var line: List<Pose> = [start]
  for bit in bits {
    count = (bit.length / 2.0).ceil().to_int() else panic("it's too long")
    step = bit.length / F64(count)
    turn = (step * bit.bend).to_degrees()
    for _ in 0..count {
      last = line[line.size - 1]
      at = last.at + toward(last.heading + turn / 2.0) * step
      line.push(Pose { at, heading: last.heading + turn })
    }
  }

  line
}

// `axis` is a millimeter long.
data Body { middle: Point, axis: Point }

// A car for every other point that its back truck can be on. One more has it at the far end.
fn drive(line: [Pose], car: Car) -> List<Body> {
  var bodies = List<Body>()
  for i in 0..line.size by 2 { bodies.push(body_from(line[i..], car) else break) }
  if body_from(line.reversed(), car) is some(last) { bodies.push(last) }
  bodies
}

fn body_from(line: [Pose], car: Car) -> Body? {
  back = line[0].at
  i = try line.find_where(it => (it.at - back).length() >= car.trucks)
  (short, long) = ((line[i - 1].at - back).length(), (line[i].at - back).length())
  front = line[i - 1].at.mix(line[i].at, (car.trucks - short) / (long - short))
  Body { middle: (back + front) / 2.0, axis: (front - back).normalize_or_zero() }
}

// How far one car would have to be pushed to clear the other. It's negative if they're apart.
fn overlap(a: Body, b: Body, car: Car) -> F64 {
  var least = F64.infinity()
  for way in [a.axis, a.axis.perpendicular(), b.axis, b.axis.perpendicular()] {
    lengths = car.length * (a.axis.dot(way).abs() + b.axis.dot(way).abs())
    widths = car.width * (a.axis.cross(way).abs() + b.axis.cross(way).abs())
    least = min(least, (lengths + widths) / 2.0 - (a.middle - b.middle).dot(way).abs())
  }

  least
}

fn worst_overlap(ours: [Body], theirs: [Body], car: Car) -> F64 {
  var worst = -F64.infinity()
  reach = car.length * car.length + car.width * car.width
  for a in ours {
    for b in theirs {
      if (a.middle - b.middle).length_squared() < reach { worst = max(worst, overlap(a, b, car)) }
    }
  }

  worst
}

fn is_on(line: [Pose], spot: Point) -> Bool {
  for i in 1..line.size {
    (from, step) = (line[i - 1].at, line[i].at - line[i - 1].at)
    share = ((spot - from).dot(step) / step.length_squared()).clamp(0.0, 1.0)
    if (from + step * share - spot).length() < 0.02 { return true }
  }

  false
}

fn stands_on(routes: [List<Pose>], body: Body, car: Car) -> Bool {
  routes.any(line => {
    [-0.5, 0.5].all(side => is_on(line, body.middle + body.axis * side * car.trucks))
  })
}

// ## Drawn lines

fn between(edit rng: Rng, low: F64, high: F64) -> F64 { low + (high - low) * rng.float() }

fn random_car(edit rng: Rng) -> Car {
  length = between(edit rng, 80.0, 400.0)
  trucks = length * between(edit rng, 0.4, 1.0)
  Car { length, width: between(edit rng, 18.0, 45.0), trucks }
}

fn random_bit(edit rng: Rng) -> Bit {
  if rng.chance(0.4) {
    return Bit { length: between(edit rng, 1.0, 18.0).powi(2), bend: 0.0 }
  }

  radius = between(edit rng, 15.0, 30.0).powi(2)
  side = if rng.chance(0.6) { 1.0 } else { -1.0 }
  Bit { length: radius * between(edit rng, 2.0, 45.0).to_radians(), bend: side / radius }
}

// Much the same track, for a line that's `apart` to the right.
fn beside(edit rng: Rng, bit: Bit, apart: F64) -> Bit {
  scale = 1.0 - apart * bit.bend
  error = if rng.chance(0.5) { 1.0 } else { between(edit rng, 1.0, 1.15) }
  Bit { length: bit.length * scale * error, bend: bit.bend / scale }
}

fn Bit.arc(self) -> Arc {
  Arc { radius: 1.0 / @bend.abs(), sweep: (@length * @bend.abs()).to_degrees() }
}

// If there's a `branch`, it's to the left, and the bit is the straight leg of its switch.
fn step_for(edit layout: Layout, bit: Bit, branch: Bit?) -> Step {
  shape: Shape = if branch is some(leg) {
    :switch(:left, bit.length, leg.arc())
  } else if bit.bend == 0.0 {
    :straight(bit.length)
  } else {
    :curve(bit.arc())
  }

  layout.add_kind(Kind { name: "Piece", shape, owned: 1 })
  route = if bit.bend < 0.0 {
    Route { from: :exit, to: :entry }
  } else {
    Route { from: :entry, to: :exit }
  }

  Step { kind: layout.kinds.keys()[layout.kinds.size - 1], route }
}

// Lays a line, perhaps with a switch in place of a straight, and returns the routes along it.
fn lay(edit layout: Layout, start: Pose, bits: [Bit], switch_at: Int?) -> List<List<Pose>> {
  branch = Bit { length: 200.0, bend: -1.0 / 450.0 }
  var routes: List<List<Pose>> = [trace_line(start, bits)], tip: End? = none
  for i, bit in bits {
    is_switch = i == switch_at and bit.bend == 0.0
    if is_switch { routes.push(trace_line(start, bits[..i] + [branch])) }
    step = step_for(edit layout, bit, if is_switch { branch } else { none })
    tip = if tip is some(end) {
      build_on(edit layout, end, [step])
    } else {
      place = layout.kinds[step.kind].shape.pose_against(step.route.from, start)
      End { piece: put(edit layout, step.kind, place), port: step.route.to }
    }
  }

  routes
}

// Whether tracks that are in reach of each other are nearly parallel, so that none is let off.
fn is_side_by_side(line: [Pose], other: [Pose]) -> Bool {
  line.chunks(5).all(some_points => {
    here = some_points[0]
    there = other.min_by(it => (it.at - here.at).length_squared()) else panic("it's empty")
    (there.at - here.at).length() > 120.0 or (there.heading - here.heading).abs() < 25.0
  })
}

data Drawing { layout: Layout, car: Car, left: List<List<Pose>>, right: List<List<Pose>> }

// A winding line, and one on its right that follows it roughly, and may start late or stop short.
fn random_drawing(edit rng: Rng) -> Drawing {
  car = random_car(edit rng)
  bits = List.filled_by(2 + rng.below(4), _ => random_bit(edit rng))
  apart = car.width + between(edit rng, -3.0, 25.0)
  others = bits.map(bit => beside(edit rng, bit, apart))
  (first, last) = (rng.below(2), bits.size - rng.below(2))
  if first == last { return random_drawing(edit rng) }

  start = pose(3000.0, 3000.0, between(edit rng, 0.0, 360.0))
  abreast = Pose { ..start, at: start.at + toward(start.heading + 90.0) * apart }
  late = trace_line(abreast, others[..first]).last() else panic("it's empty")
  var layout = Layout([])
  left = lay(edit layout, start, bits, rng.below(bits.size))
  right = lay(edit layout, late, others[first..last], none)
  if not left.all(it => is_side_by_side(it, right[0]) and is_side_by_side(right[0], it)) {
    return random_drawing(edit rng)
  }

  Drawing { layout, car, left, right }
}

// ## The comparison

fn body_at(place: Pose) -> Body { Body { middle: place.at, axis: toward(place.heading) } }

// The card rounds two figures to a tenth, which leaves 0.3 mm of the 0.5 that's allowed.
fn expect_same_as_driving(drawing: Drawing) {
  Drawing { layout, car, left, right } = drawing
  scrapes = find_scrapes(layout, car)

  // Nothing that driving finds is missed.
  driven = worst_overlap(left.flat_map(it => drive(it, car)), drive(right[0], car), car)
  expect driven <= (scrapes.map(it => it.needed - it.spacing).max() else 0.0) + 0.3

  // Nothing is made up, since the cars that are shown can stand there, and overlap by that much.
  for scrape in scrapes {
    (a, b) = (body_at(scrape.cars.0), body_at(scrape.cars.1))
    if stands_on(left, a, car) and stands_on(left, b, car) {
      // These are the legs of its switch, whose overlap nearer the toe is let off.
      expect left.size == 2 and overlap(a, b, car) >= scrape.needed - scrape.spacing - 0.1
      continue
    }

    expect (stands_on(left, a, car) and stands_on(right, b, car))
      or (stands_on(left, b, car) and stands_on(right, a, car))
    expect overlap(a, b, car) > 0.0
    expect overlap(a, b, car).is_near(scrape.needed - scrape.spacing, 0.1)
  }
}

test "a scrape is as deep as cars can really overlap, on any two lines side by side" (seed: u32) {
  set_time_limit(120s)
  var rng = random.new(seed)
  expect_same_as_driving(random_drawing(edit rng))
}
