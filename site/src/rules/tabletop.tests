import ./helpers { empty_table, long, put, quarter }

test "a piece overhangs if a sleeper does, even with both of its ends on the table" {
  var layout = empty_table()
  _ = put(edit layout, long, pose(800.0, 14.5, 0.0))
  past_the_side = put(edit layout, long, pose(801.0, 100.0, 0.0))
  past_the_front = put(edit layout, long, pose(0.0, 586.0, 0.0))
  bulging = put(edit layout, quarter, pose(100.0, 100.0, -45.0))
  found = overhanging(layout, layout.pieces.keys(), Tabletop { width: 1000, depth: 600 }, :ho)
  expect found == [past_the_side, past_the_front, bulging]
}
