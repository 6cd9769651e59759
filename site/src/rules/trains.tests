import math { pi }
import random { Rng }
import ./building { Step }
import ./geometry { origin, pose }
import ./helpers { empty_table, fork, forward, is_at, line, long, plan_of, quarter, usual }
import ./layout { End, Kind, PieceId }
import ./loops { find_loops }
import ./sections { Joint }
import ./shapes { Arc, Shape }

test "a car's trucks stay on the track, lap after lap" {
  var layout = empty_table()
  (first, last) = line(edit layout, origin, [quarter; 4])
  expect layout.join(first, last)
  [course] = courses(layout, find_loops(layout, usual)) else panic("expected one course")

  // Its trucks are 60° apart, so its middle is 400 (1 - cos 30°) = 53.59 inside the circle.
  car = Car { length: 500.0, width: 30.0, trucks: 400.0 * pi / 3.0 }
  cars = course.cars(car, F64(each(0, 1, 7)) * 800.0 * pi)
  lane = course.lanes[0]
  expect cars.size == 2 and is_at(lane.start.step_to(cars[0]), 0.0, 53.59 * lane.bend.sign(), 0.0)
}

test "no train runs on a loop that isn't closed" {
  var layout = empty_table()
  (first, last) = line(edit layout, origin, [long, quarter, quarter, quarter, quarter])
  expect layout.join(first, last)
  found = find_loops(layout, usual)
  expect found.size == 1 and courses(layout, found).is_empty()
}

test "an oval with a line across it has a train, whichever piece was laid first" {
  // The two branches meet in the middle.
  half = [fork, long, long, long, long, quarter, quarter, long]
  first = each(0..8)
  var plan = plan_of(empty_table())
  var tip = plan.start_line(forward(half[first])) else panic("the box is empty")
  for i in 1..16 {
    tip = plan.extend(tip, forward(half[(first + i) % 8])) else panic("the box has run out")
  }

  found = find_loops(plan.layout, usual)
  expect found.map(ring => ring.form().name).sorted() == ["circuit", "reversing"]
  expect courses(plan.layout, found).size == 1
}

// An oval with switches, and random track inside it, where ends often meet. The straights are a
// little long, so some ways round are closed and some aren't.
fn random_network(edit rng: Rng) -> Layout {
  arc = Arc { radius: 200.0, sweep: 90.0 }
  shapes = [
    Shape.straight(200.7),
    :curve(arc),
    :switch(:left, 200.0, arc),
    :switch(:right, 200.0, arc),
  ]
  var plan = plan_of(Layout(shapes.map(shape => Kind { name: "Piece", shape, owned: 20 })))
  oval = List.filled_by(12, i => if i % 3 == 2 { 1 } else { [0, 3, 3][rng.below(3)] })
  (first, last) = line(edit plan.layout, pose(-200.0, -400.0, 0.0), oval)
  expect plan.layout.join(first, last)

  for _ in 0..100 {
    (ends, kind) = (plan.layout.loose_ends(), rng.below(shapes.size))
    if ends.is_empty() { break }
    routes = shapes[kind].routes()
    (end, route) = (ends[rng.below(ends.size)], routes[rng.below(routes.size)])
    next = plan.layout.end_pose(end).then(shapes[kind].advance(route))
    if next.at.max_abs_component() < 450.0 { _ = plan.extend(end, Step { kind, route }) }
  }

  plan.layout
}

// The slow way: drive on from `end` by every route, with `gap` hundredths of a millimeter to spend.
fn can_drive_home(layout: Layout, end: End, home: End, avoided: [PieceId], gap: Int) -> Bool {
  way_in = layout.partners.get(end) else return false
  left = gap - Joint { near: end, far: way_in }.misfit(layout).gap.units
  if left < 0 or avoided.has(way_in.piece) { return false }

  ways_out =
    layout.ends_of(way_in.piece).filter(it => (it.port == :entry) != (way_in.port == :entry))
  ways_out.any(it => it == home or can_drive_home(layout, it, home, avoided + [way_in.piece], left))
}

test "every closed circuit has a train, or shares track with one that has" (seed: u32) {
  var rng = random.new(seed)
  layout = random_network(edit rng)
  listed = find_loops(layout, usual)
  running = courses(layout, listed).map(course => {
    listed.first_where(ring => ring.lanes(layout) == course.lanes) else panic("it isn't listed")
  })

  in_use = running.flat_map(ring => ring.pieces())
  expect running.all(ring => ring.is_closed) and Set.of(in_use).size == in_use.size
  for end, _ in layout.partners {
    expect not can_drive_home(layout, end, end, in_use, usual.gap.units)
  }
}
