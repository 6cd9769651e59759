import test_tabs { BrowserTab, css, open_tab }
import ../page_helpers { build_oval, enter, open_checks, open_saved, open_with, place_of }
import ../rules/geometry { distance, point, pose }
import ../rules/helpers { closed_oval, line, long, unfinished_oval }
import ../rules/layout { Kind, Layout }
import ../rules/plan { Plan }
import ../rules/shapes { Arc }
import ../rules/starter_boxes { StarterBox }

with test_tabs

test "a loop is called closed only while the tolerance allows its gap" {
  tab = open_with(closed_oval())
  open_checks(tab)

  // It's 800π + 200 + 199 = 2,912 mm round.
  expect tab.texts(css(".loop")) == ["Circuit 1 2.91 m Closed Gap 1.00 mm Angle 0.00°"]
  tab.click("Close a gap")
  enter(tab, "Gap allowed", "0.5")
  expect tab.texts(css("[role=tab]")) == ["Close a gap", "Checks 1"]
  expect tab.texts(css(".flag")) == ["Not closed"]
  expect distance(place_of(tab, ".flag"), point(800.0, 100.0)) <= 1.0
  open_checks(tab)
  expect tab.texts(css(".loop")) == ["Circuit 1 2.91 m Not closed Gap 1.00 mm Angle 0.00°"]
}

test "the example's double curve is too tight for its car, but not for a shorter one" {
  tab = open_tab("/")
  open_checks(tab)

  // A corner swings 31.60 outside a radius of 360, and a side comes 32.32 inside one of 421.88.
  expect tab.texts(css(".scrape")) == [
    "Scrape 1 2.2 mm too close The tracks are 61.8 mm apart, center to center, and two cars need 64.0 mm.",
  ]
  expect tab.count(css(".scraping")) == 2

  // The cars' middles are √(360² - 109²) and √(421.88² - 109²) from the center of the curves.
  radii = [1, 2].map(n => {
    distance(place_of(tab, ":nth-child({n} of .scraping)"), point(1879.07, 540.0)).round()
  })

  expect radii.has(343.0) and radii.has(408.0)

  enter(tab, "Width", "40")
  expect tab.texts(css(".scrape .badge")) == ["6.0 mm too close"]
  enter(tab, "Length", "200")
  expect tab.is_visible("No scrapes were found between parallel tracks.")
    and tab.count(css(".scraping")) == 0
  expect tab.value("Truck centers") == "144"
}

test "a scrape's figures add up, beside a siding's end and between two straights" {
  var layout = Layout([
    Kind { name: "Straight", shape: :straight(600.0), owned: 4 },
    Kind { name: "Curve", shape: :curve(Arc { radius: 360.0, sweep: 30.0 }), owned: 3 },
  ])
  _ = line(edit layout, pose(1000.0, 1000.0, 0.0), [0, 1, 1, 1])
  for y in [960.0, 100.0, 133.0] { _ = line(edit layout, pose(990.0, y, 0.0), [0]) }
  tab = open_with(layout)
  open_checks(tab)
  enter(tab, "Length", "303")
  enter(tab, "Truck centers", "218")
  expect tab.texts(css(".scrape")) == [
    "Scrape 1 9.6 mm too close The tracks are 40.0 mm apart, center to center, and two cars need 49.6 mm.",
    "Scrape 2 3.0 mm too close The tracks are 33.0 mm apart, center to center, and two cars need 36.0 mm.",
  ]
}

fn expect_only_an_overlap(tab: BrowserTab) {
  open_checks(tab)
  expect tab.texts(css(".alert")) == ["Track runs into other track in 1 place."]
  expect tab.texts(css(".scrape")) == [] and tab.texts(css(".flag")) == ["Overlap"]
}

test "an oval whose ends overshoot is an overlap, and not a scrape" {
  set_time_limit(120s)
  tab = open_saved(StarterBox.ho.plan())
  build_oval(tab, "S239", "S231")
  expect_only_an_overlap(tab)
}

// The first goes from (600, 1000) to (1000, 1000).
fn two_straights(x: F64, y: F64) -> BrowserTab {
  var layout = Layout([Kind { name: "Straight", shape: :straight(400.0), owned: 2 }])
  for start in [pose(600.0, 1000.0, 0.0), pose(x, y, 0.0)] { _ = line(edit layout, start, [0]) }
  open_saved(Plan { ..StarterBox.ho.plan(), layout })
}

test "so are two straights that overshoot in line, but not two that lie side by side" {
  expect_only_an_overlap(two_straights(1000.0 - each(4.0, 10.0, 25.0), 1000.0))
  tab = two_straights(800.0, 1030.0)
  open_checks(tab)
  expect tab.texts(css(".scrape .badge")) == ["6.0 mm too close"]
}

test "trucks can't be further apart than the car is long" {
  tab = open_tab("/")
  open_checks(tab)
  enter(tab, "Truck centers", "304")
  expect tab.is_visible("The trucks can't be further apart than the car is long.")
  expect tab.value("Truck centers") == "218"
}

test "track that overhangs or overlaps is counted and marked" {
  var layout = unfinished_oval()
  _ = line(edit layout, pose(900.0, 800.0, 90.0), [long; 8])
  tab = open_with(layout)
  open_checks(tab)
  expect tab.is_visible("No track joins up in a loop yet.")
  expect tab.texts(css(".alert"))
    == ["2 pieces hang over the edge.", "Track runs into other track in 1 place."]
  expect tab.count(css(".overhanging")) == 2 and tab.texts(css(".flag")) == ["Overlap"]
}

test "Tab lights up the track of each finding, as the pointer does" {
  tab = open_tab("/")
  finding = css(each(".loop", ".scrape"))
  open_checks(tab)
  for _ in 0..8 {
    if not tab.is_focused(finding) { tab.press("tab") }
  }

  lit = tab.count(css(".highlighted"))
  tab.press("shift+tab")
  expect lit > 0 and tab.count(css(".highlighted")) == 0
  tab.hover(finding)
  expect tab.count(css(".highlighted")) == lit
}
