import test_tabs { BrowserTab, css }
import ../page_helpers { open_on, open_with, plan_in }
import ../rules/geometry { origin, pose }
import ../rules/helpers { empty_table, line, long, plan_of }
import ../rules/layout { Kind, Layout }

with test_tabs

fn expect_all_in_view(tab: BrowserTab, pieces: Int) {
  bar = tab.bounding_box(css(".piece-tools"))
  labels = ["Turn left", "Turn right", "Mirror", "Uncouple", "Put back", "Keep this piece"]
  for label in labels[..] + ["Put back all {pieces}"] {
    button = tab.bounding_box(label)
    expect bar.x <= button.x and button.x + button.width <= bar.x + bar.width
    expect bar.y <= button.y and button.y + button.height <= bar.y + bar.height
  }

  expect not tab.overflows_horizontally(css(".piece-tools"))
  expect not tab.overflows_horizontally(css("html"))
}

test "all of a piece's buttons are in view, and selecting it doesn't shift the table" {
  set_time_limit(120s)

  // A touch screen gets larger buttons.
  tab = open_on(is_phone: each(true, false))
  for width in [390, 360, 440, 820, 1150] {
    tab.resize(width, 800)
    table = tab.bounding_box(css("#table"))
    tab.press("n")
    expect_all_in_view(tab, 51)
    expect tab.bounding_box(css("#table")) == table
    tab.press("escape")
  }
}

test "the widest name and a long section leave room for the buttons" {
  set_time_limit(120s)
  var layout = Layout([Kind { name: "WWWWWWWWWWWW", shape: :straight(20.0), owned: 100 }])
  _ = line(edit layout, origin, [0; 100])
  tab = open_on(is_phone: true, saved: plan_of(layout))
  tab.press("n")
  for width in [390, 1150] {
    tab.resize(width, 800)
    expect_all_in_view(tab, 100)
  }
}

test "a button turns a section by 15°, as its tip says and as its key does" {
  (button, key, heading) = each(("left", "q", 345), ("right", "e", 15))
  var layout = empty_table()
  _ = line(edit layout, pose(1000.0, 1000.0, 0.0), [long])
  tab = open_with(layout)
  tab.press("n")
  expect tab.attribute("Turn {button}", "data-tip") == "Turn the section 15° {button}"

  if each(true, false) { tab.click("Turn {button}") } else { tab.press(key) }
  expect plan_in(tab).layout.pieces.values().map(piece => piece.pose.heading) == [F64(heading)]
}
