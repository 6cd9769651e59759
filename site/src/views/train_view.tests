import test_tabs { css, open_tab, wait }
import ../page_helpers { enter, open_with, place_of }
import ../rules/geometry { distance, point }
import ../rules/helpers { closed_oval }

test "a train runs only while its loop is closed" with test_tabs {
  tab = open_with(closed_oval())
  tab.click("Run trains")
  leader = css(".car:first-child")
  before = tab.attribute(leader, "transform")
  wait(200ms)
  expect tab.count(css(".car")) == 3 and tab.attribute(leader, "transform") != before

  enter(tab, "Gap allowed", "0.5")
  expect tab.count(css(".car")) == 0 and tab.is_disabled("Run trains")
}

test "T starts and stops a train on the example's inner oval, and leaves nothing to undo"
    with test_tabs {
  tab = open_tab("/")
  tab.press("t")
  expect tab.count(css(".train")) == 1 and tab.count(css(".car")) == 3
  expect tab.is_visible("Stop trains")

  // The oval's center line is 360 mm from a line between its curves' centers, and a car's middle
  // cuts up to 17 mm inside a curve.
  for n in 1..=3 {
    at = place_of(tab, ".car:nth-child({n})")
    expect 343.0 < distance(at, point(at.x.clamp(700.0, 1879.07), 540.0)) < 360.01
  }

  tab.press("t")
  expect tab.count(css(".car")) == 0 and tab.is_visible("Run trains") and tab.is_disabled("Undo")
}
