import random { Rng }
import ./building { Step, attach }
import ./cars { car_pose }
import ./geometry { origin, pose }
import ./helpers { build_on, exit_of, forward, line, put }
import ./layout { End, Kind }
import ./shapes { Arc, Shape }
import ./starter_boxes { StarterBox }

const coach = Car { length: 300.0, width: 36.0, trucks: 224.0 }

// Two half circles round the origin.
fn double_curve(inner: shapes.Radius, outer: shapes.Radius) -> Layout {
  radii = [inner, outer]
  var layout = Layout(radii.map(radius => Kind {
    name: "R",
    shape: :curve(Arc { radius, sweep: 30.0 }),
    owned: 6,
  }))

  for kind, radius in radii { _ = line(edit layout, pose(0.0, -radius, 0.0), [kind; 6]) }
  layout
}

// Whether a corner of the car at `a` is inside the car at `b`.
fn pokes_into(a: Pose, b: Pose) -> Bool {
  [(150.0, 18.0), (150.0, -18.0), (-150.0, 18.0), (-150.0, -18.0)].any(((x, y)) => {
    corner = b.step_to(a.then(pose(x, y, 0.0))).at
    corner.x.abs() < 150.0 and corner.y.abs() < 18.0
  })
}

test "a tight pair of curves is one scrape, where the cars that are shown really touch" {
  [scrape] = find_scrapes(double_curve(400.0, 460.0), coach) else panic("expected one scrape")
  expect scrape.pieces.size == 12 and scrape.spacing.is_near(60.0, 0.001)

  // On a radius of 400, the middle is √(400² - 112²) = 384 from the center, and a corner is
  // √(402² + 150²) = 429.073. The outer car cuts in by 460 - √(460² - 112²) + 18 = 31.843.
  expect scrape.needed.is_near(60.916, 0.001)
  (a, b) = scrape.cars
  expect pokes_into(a, b) or pokes_into(b, a)
}

test "one more millimeter clears, and so does a shorter car" {
  expect find_scrapes(double_curve(400.0, 461.0), coach) == []
  expect find_scrapes(double_curve(400.0, 460.0), Car { ..coach, length: 250.0 }) == []
}

test "straights need only the width of a car" {
  spacing = each(35.0, 37.0)
  var layout = Layout([Kind { name: "S", shape: :straight(300.0), owned: 2 }])
  _ = line(edit layout, origin, [0])
  _ = line(edit layout, pose(300.0, spacing, 180.0), [0])
  expect find_scrapes(layout, coach).size == if spacing < 36.0 { 1 } else { 0 }
}

test "it agrees with driving one car past another" (wider: u8, apart: u8) {
  inner = 250.0 + 2.0 * F64(wider)
  outer = inner + 40.0 + F64(apart % 45)
  parked = car_on_circle(outer, 0.0)
  touches = List
    .filled_by(4000, i => F64(i) / 100.0)
    .any(angle => pokes_into(car_on_circle(inner, angle), parked))
  expect find_scrapes(double_curve(inner, outer), coach).size == if touches { 1 } else { 0 }
}

fn car_on_circle(radius: F64, angle: F64) -> Pose {
  half = (112.0 / radius).asin().to_degrees()
  car_pose(geometry.direction(angle - half) * radius, geometry.direction(angle + half) * radius)
}

test "the branch of a left switch is a curve like any other" {
  var layout = Layout([
    Kind {
      name: "Left",
      shape: :switch(:left, 20.0, Arc { radius: 400.0, sweep: 90.0 }),
      owned: 1,
    },
    Kind { name: "Outer", shape: :curve(Arc { radius: 460.0, sweep: 90.0 }), owned: 1 },
  ])
  _ = line(edit layout, pose(0.0, 400.0, 0.0), [0])
  _ = line(edit layout, pose(460.0, 0.0, 90.0), [1])
  expect find_scrapes(layout, coach) is [scrape] and scrape.needed.is_near(60.916, 0.001)
}

// ## Where cars can really stand

const ho_car = Car { length: 303.0, width: 36.0, trucks: 218.0 }

fn curve(radius: shapes.Radius, sweep: shapes.Sweep) -> Shape { :curve(Arc { radius, sweep }) }

// Adds the pieces to the box, and lays them in a line, with any curves to the right.
fn lay(edit layout: Layout, start: Pose, pieces: [Shape]) {
  for shape in pieces { layout.add_kind(Kind { name: "Piece", shape, owned: 1 }) }
  _ = line(edit layout, start, layout.kinds.keys()[layout.kinds.size - pieces.size..])
}

// How far too close each scrape is, to a tenth of a millimeter.
fn depths(layout: Layout) -> List<F64> {
  find_scrapes(layout, ho_car).map(it => (it.needed - it.spacing).round_to(1))
}

fn curve_with_siding(x: F64, y: F64) -> Layout {
  var layout = Layout([])
  lay(edit layout, pose(1000.0, 1000.0, 0.0), [Shape.straight(600.0)] + [curve(360.0, 30.0); 3])
  lay(edit layout, pose(x, y, 0.0), [:straight(600.0)])
  layout
}

test "a car's tail hits one on a siding that stops just before a curve" {
  expect depths(curve_with_siding(990.0, 960.0)) == [9.6]
  expect depths(curve_with_siding(990.0, 954.0)) == [3.6]
  expect depths(curve_with_siding(990.0, 948.0)) == []
  expect depths(curve_with_siding(600.0, 960.0)) == []
}

// Two lines with `count` concentric curves between their straights. The inner radius is 360 mm.
fn double_bend(outer: shapes.Radius, sweep: shapes.Sweep, count: Int) -> Layout {
  var layout = Layout([])
  straight: List<Shape> = [:straight(400.0)]
  for radius in [outer, 360.0] {
    bend = List.filled(count, curve(radius, sweep))
    lay(edit layout, pose(1000.0, 1000.0 + outer - radius, 0.0), straight + bend + straight)
  }

  layout
}

test "a short bend needs less room than a long one" {
  expect depths(double_bend(412.0, 7.5, 1)) == []
  expect depths(double_bend(402.0, 7.5, 1)) == [3.1]
  expect depths(double_bend(421.88, 30.0, 1)) == []
  expect find_scrapes(double_bend(421.88, 30.0, 6), ho_car) is [scrape]
    and scrape.spacing.is_near(61.88, 0.001)
    and scrape.needed.is_near(63.92, 0.005)
}

test "long concentric curves need a corner's swing and a side's cut" (wider: u8, apart: u8) {
  inner = 250.0 + 2.0 * F64(wider)
  outer = inner + 30.0 + F64(apart) / 20.0
  swing = ((inner * inner - 112.0 * 112.0).sqrt() + 18.0).hypot(150.0) - inner
  cut = outer - (outer * outer - 112.0 * 112.0).sqrt() + 18.0
  expect find_scrapes(double_curve(inner, outer), coach) is [scrape]
    and scrape.spacing.is_near(outer - inner, 1e-6)
    and scrape.needed.is_near(swing + cut, 1e-4)
}

test "track that's too short for both trucks has no car to scrape" {
  length = each(217.0, 218.0)
  var layout = Layout([])
  lay(edit layout, origin, [:straight(600.0)])
  lay(edit layout, pose(200.0, 30.0, 0.0), [:straight(length)])
  expect depths(layout) == if length < 218.0 { [] } else { [6.0] }
}

test "cars that overhang two loose ends can scrape, unless those are one line with a gap in it" {
  // Each car overhangs by 42.5 mm.
  (gap, aside, expected) = each(
    (60.0, 30.0, 6.0),
    (82.0, 30.0, 3.0),
    (86.0, 30.0, 0.0),
    (60.0, 10.0, 0.0),
    (1.0, 0.0, 0.0),
    (0.0, 0.0, 0.0),
  )

  var layout = Layout([])
  lay(edit layout, origin, [:straight(400.0)])
  lay(edit layout, pose(400.0 + gap, aside, 0.0), [:straight(400.0)])
  expect depths(layout) == if expected > 0.0 { [expected] } else { [] }
}

// A line that's long enough for a car. It starts with any few pieces, which may be tiny.
fn lay_from_gap(edit rng: Rng, edit layout: Layout, start: Pose) {
  choices = [
    Shape.straight(3.0), :straight(11.0), :straight(239.0), curve(360.0, 1.0), curve(360.0, 30.0),
  ]
  pieces = List.filled_by(rng.below(4), _ => choices[rng.below(choices.size)])
  lay(edit layout, start, pieces + [Shape.straight(400.0)])
}

// It's either way, and often right at the limit.
fn up_to(edit rng: Rng, most: F64) -> F64 { most * (3.0 * rng.float() - 1.5).clamp(-1.0, 1.0) }

test "one line never scrapes itself at a near miss, whether that's short or long" (seed: u32) {
  var rng = random.new(seed)
  var layout = Layout([])
  tip = pose(0.0, 0.0, 360.0 * rng.float())
  lay_from_gap(edit rng, edit layout, tip.reversed())
  miss = pose(up_to(edit rng, 25.0), up_to(edit rng, 4.0), up_to(edit rng, 12.0))
  lay_from_gap(edit rng, edit layout, tip.then(miss))
  expect find_scrapes(layout, StarterBox.all[rng.below(StarterBox.all.size)].plan().car) == []
}

test "ends that overshoot do scrape if it's by over 25 mm, or they're out of line" {
  (overshoot, aside, expected) =
    each((25.1, 0.0, [36.0]), (10.0, 18.0, [18.0]), (25.0, 30.0, [6.0]))
  var layout = Layout([])
  lay(edit layout, origin, [:straight(400.0)])
  lay(edit layout, pose(400.0 - overshoot, aside, 0.0), [:straight(400.0)])
  expect depths(layout) == expected
}

test "a third track still scrapes beside two ends that overshoot" {
  var layout = Layout([])
  for start in [origin, pose(390.0, 0.0, 0.0), pose(200.0, 30.0, 0.0)] {
    lay(edit layout, start, [:straight(400.0)])
  }

  expect depths(layout) == [6.0, 6.0]
}

test "two ends that stop side by side aren't taken for a gap" {
  var layout = Layout([])
  for y in [0.0, 10.0] { lay(edit layout, pose(0.0, y, 0.0), [:straight(218.0)]) }
  expect depths(layout) == [26.0]
}

// ## Each stretch is reported once

test "a stretch is one scrape, however small its pieces are" {
  var layout = Layout([])
  for radius in [421.88, 360.0] {
    lay(edit layout, pose(0.0, -radius, 0.0), [curve(radius, 1.5); 120])
  }

  expect depths(layout) == [2.0]
}

test "a long curve that's only just too tight is still one scrape" (wider: u8, longer: u8) {
  set_time_limit(120s)
  length = 30.0 + 1.4 * F64(longer)
  car = Car { length, width: 30.0, trucks: 0.72 * length }
  inner = 300.0 + 2.0 * F64(wider)
  corner = ((inner * inner - car.trucks * car.trucks / 4.0).sqrt() + 15.0).hypot(length / 2.0)
  depth = each(0.01, 0.1, 0.6)
  outer = (corner + 15.0 - depth).hypot(car.trucks / 2.0)
  expect find_scrapes(double_curve(inner, outer), car) is [scrape]
    and (scrape.needed - scrape.spacing).is_near(depth, 0.001)
}

test "two bends with a straight between them are two scrapes, even if that's one piece" {
  var layout = Layout([])
  for radius in [402.0, 360.0] {
    bend: List<Shape> = [curve(radius, 90.0)]
    lay(edit layout, pose(0.0, -radius, 0.0), bend + [Shape.straight(600.0)] + bend)
  }

  expect depths(layout).size == 2
}

test "three tracks side by side are two scrapes" {
  var layout = Layout([])
  for y in [0.0, 30.0, 62.0] {
    lay(edit layout, pose(0.0, y, 0.0), [Shape.straight(500.0); 3])
  }

  expect depths(layout) == [6.0, 4.0]
}

// ## Tracks that are let off

test "tracks that cross are let off, unless it's at 30° or less" {
  angle = each(29.0, 31.0, 45.0, 90.0, 149.0, 151.0)
  var layout = Layout([])
  for heading in [0.0, angle] {
    lay(
      edit layout,
      pose(0.0, 0.0, heading).then(pose(-500.0, 0.0, 0.0)),
      [Shape.straight(250.0); 4],
    )
  }

  expect depths(layout).size == if 30.0 < angle < 150.0 { 0 } else { 1 }
}

// A curve brings a switch's branch back to parallel, 30.4 mm from the straight leg and 347.3 mm
// from the toe. Both legs then go on for `length`.
fn close_siding(length: shapes.Length) -> Layout {
  var layout = Layout([
    Kind {
      name: "Shallow",
      shape: :switch(:left, 175.0, Arc { radius: 1000.0, sweep: 10.0 }),
      owned: 1,
    },
    Kind { name: "Back", shape: curve(1000.0, 10.0), owned: 1 },
    Kind { name: "Beside", shape: :straight(172.3), owned: 1 },
    Kind { name: "Siding", shape: :straight(length), owned: 2 },
  ])

  (toe, _) = line(edit layout, origin, [0, 2, 3])
  _ = build_on(edit layout, End { ..toe, port: :branch }, [forward(1), forward(3)])
  layout
}

test "the legs of a switch are let off for twice its length, and no further" {
  expect depths(close_siding(1.0)) == []
  expect depths(close_siding(40.0)).size == 1

  // At 350 mm, a car that's leaving the curve cuts 3.4 mm inside its track.
  expect depths(close_siding(each(200.0, 900.0))) is [depth] and depth.is_near(9.0, 0.3)
}

test "cars that follow each other don't scrape, whatever their line is made of" (seed: u32) {
  var rng = random.new(seed)
  var plan = StarterBox.all[rng.below(StarterBox.all.size)].plan()
  var tip = exit_of(put(edit plan.layout, 0, origin))

  // Four pieces can't turn far enough to come back beside the line.
  for _ in 0..4 {
    kind = rng.below(plan.layout.kinds.size)
    routes = plan.layout.kinds[kind].shape.routes()
    step = Step { kind, route: routes[rng.below(routes.size)] }
    if attach(edit plan.layout, tip, step) is some(next) { tip = next }
  }

  expect find_scrapes(plan.layout, plan.car) == []
}
