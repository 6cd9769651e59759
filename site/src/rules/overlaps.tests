import random { Rng }
import ./building { attach_all }
import ./geometry { distance, origin, point, pose }
import ./helpers { backward, build_on, empty_table, fork, forward, line, long, put, quarter }
import ./layout { End, Kind }
import ./shapes { Arc }
import ./starter_boxes { StarterBox }

fn overlap_spots(layout: Layout) -> List<Point> { find_overlaps(layout, :ho).map(it => it.at) }

test "lines that cross at their joints overlap once" {
  var layout = empty_table()
  _ = line(edit layout, origin, [long, long])
  _ = line(edit layout, pose(200.0, -200.0, 90.0), [long, long])
  expect overlap_spots(layout) is [spot] and distance(spot, point(200.0, 0.0)) < 5.0
}

test "tracks side by side overlap only if their sleepers touch" {
  var layout = empty_table()
  spacing = each(28.9, 29.1)
  _ = line(edit layout, origin, [long, long])
  _ = line(edit layout, pose(50.0, spacing, 0.0), [long, long])
  expect overlap_spots(layout).size == if spacing < 29.0 { 1 } else { 0 }
}

test "a circle doesn't overlap with itself, and nor do the legs of a shallow switch" {
  var layout = empty_table()
  _ = line(edit layout, pose(0.0, 500.0, 0.0), [fork, quarter, quarter, quarter])

  // Its legs end only 15 mm apart.
  shape = shapes.Shape.switch(:right, 175.0, Arc { radius: 1000.0, sweep: 10.0 })
  layout.add_kind(Kind { name: "Shallow", shape, owned: 1 })
  (first, _) = line(edit layout, origin, [layout.kinds.keys()[4], long])
  expect attach_all(edit layout, End { ..first, port: :branch }, [forward(long)]) is not none
  expect overlap_spots(layout) == []
}

test "legs that are still touching well past their switch do overlap" {
  var layout = Layout([
    Kind {
      name: "Slight",
      shape: :switch(:right, 175.0, Arc { radius: 10_000.0, sweep: 1.0 }),
      owned: 1,
    },
    Kind { name: "Meter", shape: :straight(1000.0), owned: 2 },
  ])
  (first, _) = line(edit layout, origin, [0, 1])
  expect attach_all(edit layout, End { ..first, port: :branch }, [forward(1)]) is not none
  expect overlap_spots(layout) is [spot] and spot.x.is_near(350.0, 9.0)
}

test "legs that cross just past their switch overlap" {
  var layout = Layout([
    Kind {
      name: "Right",
      shape: :switch(:right, 240.0, Arc { radius: 900.0, sweep: 15.0 }),
      owned: 1,
    },
    Kind { name: "Curve", shape: :curve(Arc { radius: 360.0, sweep: 30.0 }), owned: 2 },
  ])

  // The straight leg bends from y = 0 to 48, and the branch bends back to end at y = 31.
  (first, _) = line(edit layout, origin, [0, 1])
  expect attach_all(edit layout, End { ..first, port: :branch }, [backward(1)]) is not none
  expect overlap_spots(layout) is [spot] and distance(spot, point(397.0, 36.0)) < 5.0
}

// Lays up to four straights and curves, and returns points along them, 2 mm apart at most.
fn random_leg(edit rng: Rng, edit layout: Layout, start: End) -> List<Point> {
  var tip = start, points = List<Point>()
  for _ in 0..=rng.below(4) {
    kinds = layout.kinds.keys()
      .filter(id => layout.spare(id) > 0 and layout.kinds[id].shape is not :switch(..))
    kind = kinds[rng.below(kinds.size)]
    tip = build_on(edit layout, tip, [if rng.chance(0.5) { forward(kind) } else { backward(kind) }])
    lane = layout.lanes_of(tip.piece)[0]
    points += lane.stations(2.0).map(along => lane.pose_at(along).at)
  }

  points
}

test "a switch's legs overlap if they meet, and don't if their sleepers stay apart" (seed: u32) {
  var rng = random.new(seed)
  var plan = StarterBox.all[rng.below(StarterBox.all.size)].plan()
  piece = put(edit plan.layout, plan.layout.kinds.size - 1 - rng.below(2), origin)
  main = random_leg(edit rng, edit plan.layout, End { piece, port: :exit })
  siding = random_leg(edit rng, edit plan.layout, End { piece, port: :branch })

  nearest = main.flat_map(a => siding.map(b => distance(a, b))).min() else panic("a leg is empty")
  found = find_overlaps(plan.layout, plan.scale)
  if nearest < 2.0 { expect found != [] }
  if nearest > plan.scale.bed + 2.0 { expect found == [] }
}
