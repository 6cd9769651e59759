import test_tabs { BrowserTab, css, wait }
import ../page_helpers { open_on, plan_in }
import ../rules/example { example }
import ../rules/geometry { Point, point }

with test_tabs

// Places in the example.
const bare_table = point(1400.0, 450.0)
const oval_front = point(1300.0, 900.0)
const oval_back = point(1300.0, 180.0)

// Where a place on the table is in the window. Fingers are moved by that, since zooming doesn't
// shift it.
fn on_screen(tab: BrowserTab, spot: Point) -> Point {
  table = tab.bounding_box(css(".baize"))
  point(table.x, table.y) + spot * table.width / 2400.0
}

fn put_down(tab: BrowserTab, finger: Int, at: Point) {
  tab.finger_down(css(".planner"), at.x, at.y, finger: finger)
}

fn slide(tab: BrowserTab, finger: Int, to: Point) {
  tab.finger_move(css(".planner"), to.x, to.y, finger: finger)
}

fn table_width(tab: BrowserTab) -> F64 { tab.bounding_box(css(".baize")).width }

fn first_piece(tab: BrowserTab) -> Text? {
  tab.attribute(css(":nth-child(1 of .piece)"), "transform")
}

fn expect_untouched(tab: BrowserTab) {
  expect tab.is_disabled("Undo") and plan_in(tab) == example().plan
}

test "a pinch zooms in and moves no track, with either finger on track or both" {
  set_time_limit(120s)
  (first, second, dragged) = each(
    (bare_table, oval_front, 0.0),
    (oval_front, bare_table, 0.0),
    (oval_front, oval_back, 0.0),
    (oval_front, bare_table, 20.0),
  )

  tab = open_on(is_phone: true)
  (width, drawn) = (table_width(tab), first_piece(tab))
  (landed, b) = (on_screen(tab, first), on_screen(tab, second))
  a = landed + point(dragged, 0.0)
  put_down(tab, 1, landed)
  slide(tab, 1, a)
  expect (first_piece(tab) == drawn) == (dragged == 0.0)

  put_down(tab, 2, b)
  expect first_piece(tab) == drawn
  spread = point(0.0, if a.y > b.y { 40.0 } else { -40.0 })
  slide(tab, 1, a + spread)
  slide(tab, 2, b - spread)
  for finger in [1, 2] { tab.finger_up(finger: finger) }
  wait(1s)

  growth = (a - b + spread * 2.0).length() / (a - b).length()
  expect (table_width(tab) / width).is_near(growth, 0.05)
  expect_untouched(tab)
}

fn middle_of(tab: BrowserTab, target: Str) -> Point {
  box = tab.bounding_box(target)
  point(box.x + box.width / 2.0, box.y + box.height / 2.0)
}

test "two fingers zoom and leave the plan alone, whatever each lands on" {
  set_time_limit(120s)
  tab = open_on(is_phone: true)
  tab.press("n")
  (width, drawn) = (table_width(tab), first_piece(tab))

  // Bare table, track, a dot, the turning handle, the floor, a zoom button, and the piece's own.
  spots = [
    on_screen(tab, bare_table),
    on_screen(tab, oval_front),
    middle_of(tab, css(`[aria-label^="Loose end 1,"]`)),
    middle_of(tab, css(".knob")),
    on_screen(tab, point(300.0, 1450.0)),
    middle_of(tab, "Zoom in"),
    middle_of(tab, css(".piece-tools")),
  ]

  a = spots[each(0..7)]
  for b in spots.filter(it => it != a) {
    spread = (a - b).normalize_or_zero() * 25.0
    put_down(tab, 1, a)
    put_down(tab, 2, b)
    slide(tab, 2, b - spread)
    slide(tab, 1, a + spread)
    for finger in [1, 2] { tab.finger_up(finger: finger) }
    wait(1s)
    expect (table_width(tab) / width).is_near(1.0 + 50.0 / (a - b).length(), 0.05)
    expect first_piece(tab) == drawn

    tab.press_in(css(".zoomable-frame"), "0")
    for key in ["escape", "n"] { tab.press(key) }
    wait(1s)
  }

  expect_untouched(tab)
}

test "zooming under a mouse that's held on track doesn't drag it" {
  set_time_limit(120s)
  tab = test_tabs.open_tab("/")
  (width, at) = (table_width(tab), on_screen(tab, oval_front))
  tab.point_at(css(".planner"), at.x, at.y)
  tab.pointer_down()
  tab.press_in(css(".zoomable-frame"), "+")
  wait(1s)
  tab.point_at(css(".planner"), at.x + 1.0, at.y)
  tab.pointer_up()
  expect table_width(tab) > width
  expect_untouched(tab)
}

test "after a pinch, one finger drags track without panning the table" {
  set_time_limit(120s)
  tab = open_on(is_phone: true)
  (a, b) = (on_screen(tab, oval_front), on_screen(tab, oval_back))
  put_down(tab, 1, a)
  put_down(tab, 2, b)
  slide(tab, 2, b - point(0.0, 30.0))
  for finger in [1, 2] { tab.finger_up(finger: finger) }
  wait(1s)

  (table, start) = (tab.bounding_box(css(".baize")), on_screen(tab, oval_front))
  put_down(tab, 1, start)
  slide(tab, 1, start + point(20.0, 0.0))
  tab.finger_up()
  expect tab.bounding_box(css(".baize")) == table and tab.is_enabled("Undo")
}
