import test_tabs { BrowserTab, css }
import ../page_helpers { drawn_at, open_with, place_of, spares }
import ../rules/geometry { Point, direction, distance, point, pose }
import ../rules/helpers { empty_table, line, long, unfinished_oval }

with test_tabs

// One straight from (500, 500) to (700, 500), and a pair from (1000, 1000) to (1400, 1000).
fn two_sections() -> BrowserTab {
  var layout = empty_table()
  _ = line(edit layout, pose(500.0, 500.0, 0.0), [long])
  _ = line(edit layout, pose(1000.0, 1000.0, 0.0), [long, long])
  open_with(layout)
}

fn hold(tab: BrowserTab, from: Point, to: Point) {
  tab.point_at(css("#table"), from.x, from.y)
  tab.pointer_down()
  tab.point_at(css("#table"), to.x, to.y)
}

fn drag(tab: BrowserTab, from: Point, to: Point) {
  hold(tab, from, to)
  tab.pointer_up()
}

fn select(tab: BrowserTab, x: F64, y: F64) { drag(tab, point(x, y), point(x + 6.0, y)) }

// A pointer lands on a whole pixel, which is about five millimeters here.
fn is_selected_near(tab: BrowserTab, x: F64, y: F64) -> Bool {
  distance(place_of(tab, ".piece.selected"), point(x, y)) < 10.0
}

test "a section that's dropped near a loose end snaps to it, as one step to undo" {
  tab = two_sections()
  drag(tab, point(1300.0, 1000.0), point(1015.0, 520.0))
  expect drawn_at(tab, 700, 500, 0) and drawn_at(tab, 900, 500, 0)
  expect tab.count(css(".loose-end")) == 2
  tab.click("Undo")
  expect drawn_at(tab, 1000, 1000, 0) and tab.is_disabled("Undo")
}

test "track follows the pointer, even when zoomed in" {
  tab = two_sections()
  if each(false, true) {
    tab.click("Zoom in")
    test_tabs.wait(1s)
  }

  drag(tab, point(1300.0, 1000.0), point(1600.0, 1200.0))
  expect is_selected_near(tab, 1500.0, 1200.0)
}

test "track can't be dragged right off the table" {
  tab = two_sections()
  drag(tab, point(1300.0, 1000.0), point(1300.0, 2400.0))
  expect is_selected_near(tab, 1200.0, 2000.0)
}

test "a click that wobbles selects a piece without moving it" {
  tab = two_sections()
  select(tab, 1300.0, 1000.0)
  expect tab.count(css(".in-section")) == 2 and tab.is_disabled("Undo")
  select(tab, 2500.0, 300.0)
  expect tab.count(css(".in-section")) == 0
}

test "a drag that's interrupted, or that a second finger cancels, changes nothing" {
  tab = two_sections()
  tab.finger_down(css("#table"), 1200.0, 1000.0)
  tab.finger_move(css("#table"), 2000.0, 1500.0)
  expect not drawn_at(tab, 1000, 1000, 0)
  if each(false, true) {
    tab.finger_down(css("#table"), 600.0, 500.0, finger: 2)
    tab.finger_move(css("#table"), 600.0, 800.0, finger: 2)
    tab.finger_up(finger: 2)
    tab.finger_move(css("#table"), 1500.0, 1200.0)
    tab.finger_up()
  } else {
    tab.cancel_touch()
  }

  expect drawn_at(tab, 500, 500, 0) and drawn_at(tab, 1000, 1000, 0) and tab.is_disabled("Undo")
}

test "a section turns about its middle, by its handle or its buttons" {
  tab = two_sections()
  select(tab, 1300.0, 1000.0)
  drag(tab, point(1200.0, 760.0), point(2900.0, 1000.0))
  expect drawn_at(tab, 1200, 800, 90) and drawn_at(tab, 1200, 1000, 90)
  tab.click("Turn left")
  expect drawn_at(tab, 1200, 1000, 75)
}

test "a piece that's put back leaves its gap chosen" {
  tab = open_with(unfinished_oval())
  select(tab, 900.0, 900.0)
  tab.click("Put back")
  expect spares(tab) == "×10 ×4 ×4 ×2" and tab.is_visible("They're 200.00 mm and 0.00° apart.")

  // The oval is still open at the back, so nothing may be called closed.
  tab.click("Lay suggestion 1")
  expect tab.is_visible("The two ends are joined.")
}

test "uncoupling a piece splits its section, and each part can be put back" {
  tab = open_with(unfinished_oval())
  select(tab, 900.0, 900.0)
  tab.click("Uncouple")
  expect tab.count(css(".loose-end")) == 6
  select(tab, 1398.0, 530.0)
  tab.click("Put back all 2")
  expect spares(tab) == "×9 ×4 ×6 ×2"
}

test "Escape cancels a drag, and a piece that's put back during one stays gone" {
  tab = two_sections()
  hold(tab, point(600.0, 500.0), point(600.0, 1500.0))
  tab.press("escape")
  tab.pointer_up()
  expect drawn_at(tab, 500, 500, 0) and tab.is_disabled("Undo")

  hold(tab, point(600.0, 500.0), point(600.0, 1500.0))
  tab.press("delete")
  tab.pointer_up()
  expect tab.count(css(".piece")) == 2
}

test "the table is in the middle of a wide window" {
  tab = two_sections()
  tab.resize(1900, 800)
  (drawing, space) = (tab.bounding_box(css("#table")), tab.bounding_box(css("main")))
  expect (drawing.x + drawing.width / 2.0).is_near(space.x + space.width / 2.0, 1.0)
}

// ## The keyboard does what the pointer does

test "the keyboard snaps a section onto a loose end" {
  var layout = empty_table()
  _ = line(edit layout, pose(500.0, 500.0, 0.0), [long])
  _ = line(edit layout, pose(755.0, 505.0, 22.5), [long])
  tab = open_with(layout)

  // It's out of reach until it has been moved closer.
  for key in ["j", "p", "j"] { tab.press(key) }
  expect tab.is_disabled("Undo")
  for key in ["a", "a", "j"] { tab.press(key) }
  expect drawn_at(tab, 700, 500, 0) and tab.count(css(".loose-end")) == 2
}

fn drawn_pieces(tab: BrowserTab) -> List<Text?> {
  [1, 2, 3].map(n => tab.attribute(css(":nth-child({n} of .piece)"), "transform"))
}

fn press_times(tab: BrowserTab, count: F64, less: Str, more: Str) {
  for _ in 0..count.abs().round().to_int_clamped(0, 99) {
    tab.press(if count < 0.0 { less } else { more })
  }
}

test "the keyboard gets within a millimeter of wherever a drag goes" {
  set_time_limit(120s)
  tab = two_sections()
  drag(tab, point(1300.0, 1000.0), each(point(1327.0, 986.0), point(1286.0, 1033.0)))
  goal = place_of(tab, ".piece.selected")
  tab.click("Undo")
  press_times(tab, goal.x - 1200.0, "shift+a", "shift+d")
  press_times(tab, goal.y - 1000.0, "shift+w", "shift+s")
  expect distance(place_of(tab, ".piece.selected"), goal) < 1.0
}

test "the keyboard turns a section to whatever angle its handle does" {
  set_time_limit(120s)
  steps = each(18.0, -9.0)
  tab = two_sections()
  select(tab, 1300.0, 1000.0)
  drag(tab, point(1200.0, 760.0), point(1200.0, 1000.0) + direction(1.25 * steps - 90.0) * 900.0)
  goal = drawn_pieces(tab)
  tab.click("Undo")
  press_times(tab, steps, "shift+q", "shift+e")
  expect drawn_pieces(tab) == goal
}
