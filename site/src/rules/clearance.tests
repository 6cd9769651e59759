import ./geometry { origin, pose }
import ./helpers { line }
import ./layout { Kind }
import ./shapes { Arc, Shape }

const coach = Car { length: 300.0, width: 36.0, trucks: 224.0 }

// Two half circles round the origin.
fn double_curve(inner: shapes.Radius, outer: shapes.Radius) -> Layout {
  radii = [inner, outer]
  var layout = Layout(radii.map(radius => Kind {
    name: "R",
    shape: :curve(Arc { radius, sweep: 30.0 }),
    owned: 6,
  }))

  for kind, radius in radii { _ = line(edit layout, pose(0.0, -radius, 0.0), [kind; 6]) }
  layout
}

// Whether a corner of the car at `a` is inside the car at `b`.
fn pokes_into(a: Pose, b: Pose) -> Bool {
  [(150.0, 18.0), (150.0, -18.0), (-150.0, 18.0), (-150.0, -18.0)].any(((x, y)) => {
    corner = b.step_to(a.then(pose(x, y, 0.0))).at
    corner.x.abs() < 150.0 and corner.y.abs() < 18.0
  })
}

// On a radius of 400, the middle is √(400² - 112²) = 384 from the center, and a corner is
// √(402² + 150²) = 429.073.
expect coach.inner_reach(400.0) == 34.0
expect coach.outer_reach(400.0).is_near(29.073, 0.001)

test "a tight pair of curves is one scrape, where the cars that are shown really touch" {
  [scrape] = find_scrapes(double_curve(400.0, 460.0), coach) else panic("expected one scrape")
  expect scrape.pieces.size == 12 and scrape.spacing.is_near(60.0, 0.001)

  // The outer car cuts in by 460 - √(460² - 112²) + 18 = 31.843.
  expect scrape.needed.is_near(60.916, 0.001)
  (a, b) = scrape.cars
  expect pokes_into(a, b) or pokes_into(b, a)
}

test "one more millimeter clears, and so does a shorter car" {
  expect find_scrapes(double_curve(400.0, 461.0), coach) == []
  expect find_scrapes(double_curve(400.0, 460.0), Car { ..coach, length: 250.0 }) == []
}

test "straights need only the width of a car" {
  spacing = each(35.0, 37.0)
  var layout = Layout([Kind { name: "S", shape: :straight(200.0), owned: 2 }])
  _ = line(edit layout, origin, [0])
  _ = line(edit layout, pose(200.0, spacing, 180.0), [0])
  expect find_scrapes(layout, coach).size == if spacing < 36.0 { 1 } else { 0 }
}

test "it agrees with driving one car past another" (wider: u8, apart: u8) {
  inner = 250.0 + 2.0 * F64(wider)
  outer = inner + 40.0 + F64(apart % 45)
  parked = car_on_circle(outer, 0.0)
  touches = List
    .filled_by(4000, i => F64(i) / 100.0)
    .any(angle => pokes_into(car_on_circle(inner, angle), parked))
  expect find_scrapes(double_curve(inner, outer), coach).size == if touches { 1 } else { 0 }
}

fn car_on_circle(radius: F64, angle: F64) -> Pose {
  half = (112.0 / radius).asin().to_degrees()
  car_pose(geometry.direction(angle - half) * radius, geometry.direction(angle + half) * radius)
}

test "the branch of a left switch is a curve like any other" {
  var layout = Layout([
    Kind {
      name: "Left",
      shape: :switch(:left, 20.0, Arc { radius: 400.0, sweep: 90.0 }),
      owned: 1,
    },
    Kind { name: "Outer", shape: :curve(Arc { radius: 460.0, sweep: 90.0 }), owned: 1 },
  ])
  _ = line(edit layout, pose(0.0, 400.0, 0.0), [0])
  _ = line(edit layout, pose(460.0, 0.0, 90.0), [1])
  expect find_scrapes(layout, coach) is [scrape] and scrape.needed.is_near(60.916, 0.001)
}

// ## Where cars can really stand

const ho_car = Car { length: 303.0, width: 36.0, trucks: 218.0 }

fn curve(radius: shapes.Radius, sweep: shapes.Sweep) -> Shape { :curve(Arc { radius, sweep }) }

// Adds the pieces to the box, and lays them in a line, with any curves to the right.
fn lay(edit layout: Layout, start: Pose, pieces: [Shape]) {
  for shape in pieces { layout.add_kind(Kind { name: "Piece", shape, owned: 1 }) }
  _ = line(edit layout, start, layout.kinds.keys()[layout.kinds.size - pieces.size..])
}

// How far too close each scrape is, to a tenth of a millimeter.
fn depths(layout: Layout) -> List<F64> {
  find_scrapes(layout, ho_car).map(it => (it.needed - it.spacing).round_to(1))
}

fn curve_with_siding(x: F64, y: F64) -> Layout {
  var layout = Layout([])
  lay(edit layout, pose(1000.0, 1000.0, 0.0), [Shape.straight(600.0)] + [curve(360.0, 30.0); 3])
  lay(edit layout, pose(x, y, 0.0), [:straight(600.0)])
  layout
}

test "a car's tail hits one on a siding that stops just before a curve" {
  expect depths(curve_with_siding(990.0, 960.0)) == [9.6]
  expect depths(curve_with_siding(990.0, 954.0)) == [3.6]
  expect depths(curve_with_siding(990.0, 948.0)) == []
  expect depths(curve_with_siding(600.0, 960.0)) == []
}

// Two lines with `count` concentric curves between their straights. The inner radius is 360 mm.
fn double_bend(outer: shapes.Radius, sweep: shapes.Sweep, count: Int) -> Layout {
  var layout = Layout([])
  straight: List<Shape> = [:straight(400.0)]
  for radius in [outer, 360.0] {
    bend = List.filled(count, curve(radius, sweep))
    lay(edit layout, pose(1000.0, 1000.0 + outer - radius, 0.0), straight + bend + straight)
  }

  layout
}

test "a short bend needs less room than a long one" {
  expect depths(double_bend(412.0, 7.5, 1)) == []
  expect depths(double_bend(402.0, 7.5, 1)) == [3.1]
  expect depths(double_bend(421.88, 30.0, 1)) == []
  expect find_scrapes(double_bend(421.88, 30.0, 6), ho_car) is [scrape]
    and scrape.spacing.is_near(61.88, 0.001)
    and scrape.needed.is_near(63.92, 0.005)
}
