import math { pi }
import ./geometry { origin }
import ./helpers { empty_table, fork, forward, is_at, line, long, plan_of, quarter, usual }
import ./loops { find_loops }

test "a car's trucks stay on the track, lap after lap" {
  var layout = empty_table()
  (first, last) = line(edit layout, origin, [quarter; 4])
  expect layout.join(first, last)
  [course] = courses(layout, find_loops(layout, usual)) else panic("expected one course")

  // Its trucks are 60° apart, so its middle is 400 (1 - cos 30°) = 53.59 inside the circle.
  car = Car { length: 500.0, width: 30.0, trucks: 400.0 * pi / 3.0 }
  cars = course.cars(car, F64(each(0, 1, 7)) * 800.0 * pi)
  lane = course.lanes[0]
  expect cars.size == 2 and is_at(lane.start.step_to(cars[0]), 0.0, 53.59 * lane.bend.sign(), 0.0)
}

test "no train runs on a loop that isn't closed" {
  var layout = empty_table()
  (first, last) = line(edit layout, origin, [long, quarter, quarter, quarter, quarter])
  expect layout.join(first, last)
  found = find_loops(layout, usual)
  expect found.size == 1 and courses(layout, found).is_empty()
}

test "an oval with a line across it has a train, whichever piece was laid first" {
  // The two branches meet in the middle.
  half = [fork, long, long, long, long, quarter, quarter, long]
  first = each(0..8)
  var plan = plan_of(empty_table())
  var tip = plan.start_line(forward(half[first])) else panic("the box is empty")
  for i in 1..16 {
    tip = plan.extend(tip, forward(half[(first + i) % 8])) else panic("the box has run out")
  }

  found = find_loops(plan.layout, usual)
  expect found.map(ring => ring.form().name).sorted() == ["circuit", "reversing"]
  expect courses(plan.layout, found).size == 1
}
