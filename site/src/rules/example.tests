import ./clearance { find_scrapes }
import ./loops { find_loops }
import ./overlaps { find_overlaps }
import ./suggestions { suggest }
import ./tabletop { overhanging }

test "the example fits its table, and has one closed loop and one scrape" {
  plan = example().plan
  pieces = plan.layout.pieces.keys()
  expect overhanging(plan.layout, pieces, plan.table, plan.scale) == []
  expect find_overlaps(plan.layout, plan.scale) == []
  expect find_loops(plan.layout, plan.tolerance).map(it => it.is_closed) == [true]
  expect find_scrapes(plan.layout, plan.car).size == 1
}

test "its gap can be closed from its box" {
  var plan = example().plan
  gap = example().gap
  best = suggest(plan, gap[0], gap[1]).closures[0]
  expect best.is_sound() and best.lay(edit plan.layout, plan.tolerance) is not none
  expect find_loops(plan.layout, plan.tolerance).map(it => it.is_closed) == [true, true]
}
