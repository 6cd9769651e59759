import ./cars { CarLength }
import ./geometry { origin, pose }
import ./helpers { build_on, empty_table, exit_of, fork, forward, line, long, put, quarter, short }
import ./layout { Kind }
import ./shapes { Arc }

fn car_with(trucks: CarLength) -> Car { Car { length: 600.0, width: 36.0, trucks } }

// Where the back and the front truck are, for each place that the car can stand.
fn truck_places(layout: Layout, trucks: CarLength) -> List<(Point, Point)> {
  berths_of(layout, car_with(trucks)).flat_map(berth => berth.stands).map(it => {
    (it.middle - it.axis * trucks / 2.0, it.middle + it.axis * trucks / 2.0)
  })
}

fn is_by(spot: Point, x: F64, y: F64) -> Bool { distance(spot, point(x, y)) < 0.001 }

test "a car goes from one end of a line to the other, and no further" {
  var layout = empty_table()
  _ = line(edit layout, origin, [long, short, long])
  backs = truck_places(layout, 150.0).map(it => it.0.x).sorted()
  expect backs[0].is_near(0.0, 0.001) and backs[backs.size - 1].is_near(349.5, 0.001)
  for i in 1..backs.size { expect backs[i] - backs[i - 1] <= stand_spacing }
}

test "track that's too short for both trucks holds no car, even if it touches more" {
  var layout = empty_table()
  for x in [0.0, 200.0] { _ = put(edit layout, long, pose(x, 0.0, 0.0)) }
  expect truck_places(layout, 200.1) == []
  expect truck_places(layout, 200.0) != []
}

test "the trucks are the same distance apart on a curve, in a straight line" {
  var layout = empty_table()
  _ = line(edit layout, pose(0.0, -400.0, 0.0), [quarter, quarter])
  places = truck_places(layout, 224.0)
  expect places.all(it => it.0.length().is_near(400.0, 1e-6) and it.1.length().is_near(400.0, 1e-6))
  expect places.any(it => is_by(it.0, 0.0, -400.0)) and places.any(it => is_by(it.1, 0.0, 400.0))
}

test "a car takes either leg of a switch, but can't stand across the two" {
  // The branch ends at (400, 400), and the straight leg is carried on to (400, 0).
  var layout = empty_table()
  switch = put(edit layout, fork, origin)
  _ = build_on(edit layout, exit_of(switch), [forward(long)])
  places = truck_places(layout, 300.0)
  expect places.any(it => is_by(it.1, 400.0, 0.0)) and places.any(it => is_by(it.1, 400.0, 400.0))
  expect not places.any(it => it.0.y > 1.0 and it.1.y < 0.001)
  expect not places.any(it => it.0.x > 200.0 and it.0.y < 0.001)
}

test "a circle that's narrower than the trucks holds no car" {
  arc = Arc { radius: 100.0, sweep: 90.0 }
  var layout = Layout([Kind { name: "Tight", shape: :curve(arc), owned: 4 }])
  (first, last) = line(edit layout, origin, [0; 4])
  expect layout.join(first, last)
  expect truck_places(layout, 201.0) == [] and truck_places(layout, 199.0) != []
}
