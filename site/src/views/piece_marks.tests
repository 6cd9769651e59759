import json
import test_tabs { BrowserTab, css, open_tab }
import ../page_helpers { open_file, open_with, pick_new, place_of, plan_in }
import ../rules/geometry { distance, point, pose }
import ../rules/helpers { empty_table, fork, line, long, quarter, unfinished_oval }

with test_tabs

const keep = "Keep this piece"

fn is_marked_at(tab: BrowserTab, x: F64, y: F64) -> Bool {
  tab.count(css(".kept")) == 1 and distance(place_of(tab, ".kept"), point(x, y)) < 0.001
}

// The oval's Long is kept, and still selected. Its middle is at (900, 900).
fn with_long_kept() -> BrowserTab {
  tab = open_with(unfinished_oval())
  for _ in 0..3 { tab.press("n") }
  expect tab.attribute(keep, "aria-pressed") == "false" and tab.count(css(".kept")) == 0
  tab.click(keep)
  expect tab.attribute(keep, "aria-pressed") == "true" and is_marked_at(tab, 900.0, 900.0)
  tab
}

test "a straight or a curve can be kept, and a switch can't" {
  var layout = empty_table()
  _ = line(edit layout, pose(500.0, 500.0, 0.0), [long, quarter, fork])
  tab = open_with(layout)
  for is_offered in [true, true, false] {
    tab.press("n")
    expect tab.is_visible(keep) == is_offered
  }
}

test "keeping is taken back by the toggle, or by Undo" {
  tab = with_long_kept()
  expect tab.name_of(css(".kept")) == "Kept: Long"
  tab.click(each(keep, "Undo"))
  expect tab.attribute(keep, "aria-pressed") == "false" and tab.count(css(".kept")) == 0
}

test "a piece is still kept after a reload, and after Save and Open" {
  tab = with_long_kept()
  tab.reload()
  expect is_marked_at(tab, 900.0, 900.0)

  file = json.encode(plan_in(tab))
  pick_new(tab, "N:")
  expect tab.count(css(".kept")) == 0
  open_file(tab, file)
  expect is_marked_at(tab, 900.0, 900.0)
}

test "a kept piece can be moved, uncoupled and put back, and loses its mark in the box" {
  tab = with_long_kept()
  tab.press("d")
  expect is_marked_at(tab, 910.0, 900.0)
  tab.click("Uncouple")
  expect is_marked_at(tab, 910.0, 869.55)
  tab.click("Put back")
  tab.click("Add Long")
  expect tab.count(css(".piece")) == 5 and tab.count(css(".kept")) == 0
}

test "keeping a piece makes the example a plan that has been worked on" {
  tab = open_tab("/")
  tab.press("n")
  tab.click(keep)
  pick_new(tab, "Show the example")
  expect tab.count(css(".kept")) == 0
  tab.reload()
  pick_new(tab, "Bring back the previous plan")
  expect tab.count(css(".kept")) == 1
}
