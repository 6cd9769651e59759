import test_tabs { BrowserTab, css, open_tab }
import ../page_helpers { drawn_at, enter, open_checks, open_with, spares }
import ../rules/building { attach_all, take_up }
import ../rules/geometry { pose }
import ../rules/helpers {
  closed_oval, empty_table, fork, forward, line, long, put, quarter, short, unfinished_oval,
}
import ../rules/layout { End, Kind, Layout }
import ../rules/shapes { Arc, Shape }

with test_tabs

fn search(layout: Layout) -> BrowserTab {
  tab = open_with(layout)
  tab.click("Loose end 2, on Quarter")
  expect tab.is_visible("Now click a second loose end, to search for a way there from A.")
  tab.click("Loose end 1, on Quarter")
  tab
}

test "two ends get suggestions, each with its leftover error" {
  tab = search(unfinished_oval())
  expect tab.is_visible("They're 200.00 mm and 0.00° apart.")
  expect tab.texts(css(".closure")) == [
    "1 piece Fits Lay it Long Gap 0.00 mm Angle 0.00°",
    "1 piece Fits Lay it Fork Gap 0.00 mm Angle 0.00°",
    "2 pieces Fits Lay it Short Short Gap 1.00 mm Angle 0.00°",
  ]
}

test "the suggestion under the pointer is drawn, and is laid where it was drawn" {
  tab = search(unfinished_oval())
  expect tab.count(css(".suggested")) == 1
  tab.hover("Lay suggestion 3")
  expect tab.count(css(`.suggested[transform="translate(899.5 100) rotate(0)"]`)) == 1
  tab.click("Lay suggestion 3")
  expect tab.is_visible("The loop is closed, with 1.00 mm and 0.00° left over.")
  expect drawn_at(tab, 800, 100, 0) and spares(tab) == "×9 ×2 ×4 ×2"
  expect tab.count(css(".loose-end")) == 0 and tab.count(css(".suggested")) == 0
}

test "a tighter tolerance makes a near miss, which is laid without being joined" {
  tab = search(unfinished_oval())
  enter(tab, "Gap allowed", "0.99")
  expect tab.texts(css(".closure .badge")) == ["Fits", "Fits", "Near miss"]
  expect tab.texts(css(".meter.over")) == ["Gap 1.00 mm"]
  tab.click("Lay suggestion 3")
  expect tab.is_visible("Laid, but not joined. The ends still miss by 1.00 mm and 0.00°.")
  expect tab.count(css(".loose-end")) == 2 and tab.count(css(".closure button")) == 0

  enter(tab, "Gap allowed", "1")
  tab.click("Join suggestion 1")
  expect tab.count(css(".loose-end")) == 0
}

test "a box that can't close the gap says so" {
  var layout = unfinished_oval()
  expect layout.set_owned(long, 1) and layout.set_owned(fork, 0) and layout.set_owned(short, 1)
  tab = search(layout)
  expect tab.has_text(css(".alert"), "No run of up to 6 spare pieces joins them.")
}

test "a tolerance that's out of range isn't taken" {
  set_time_limit(120s)
  tab = search(unfinished_oval())
  enter(tab, "Gap allowed", each("-1", "21", "", "wide"))
  tab.reload()
  expect tab.value("Gap allowed") == "2.00"
}

test "a first visit opens on the example's gap" {
  tab = open_tab("/")
  tab.click("Lay suggestion 1")
  expect tab.has_text(css(".toast"), "The loop is closed")
}

test "a kink is judged by the angle allowed, and its bar shows how much of that it uses" {
  var layout = empty_table()
  _ = line(edit layout, pose(500.0, 900.0, 0.0), [long])
  _ = line(edit layout, pose(1100.0, 499.5, 271.5), [long])
  tab = open_with(layout)
  tab.click("Loose end 2, on Long")
  tab.click("Loose end 3, on Long")
  best = css(".closure:first-child")
  expect tab.texts(best) == ["1 piece Near miss Lay it Quarter Gap 0.50 mm Angle 1.50°"]
  expect tab.attribute(css(".closure:first-child .step"), "data-tip") == "Quarter to the left"
  expect tab.name_of(css(".closure:first-child .step > span")) == "to the left"
  expect tab.has_text(css(".alert"), "No run of up to 6 spare pieces is within your tolerance.")

  enter(tab, "Angle allowed", "3")
  expect tab.texts(best) == ["1 piece Fits Lay it Quarter Gap 0.50 mm Angle 1.50°"]
  bar = tab.attribute(css(".closure:first-child .meter:last-child .bar div"), "style") else ""
  expect bar.contains("25%")
}

test "a suggestion that has no room says why" {
  (y, verdict) = each((1700.0, "Leaves the table"), (500.0, "Hits other track"))
  var layout = empty_table()
  for x in [500.0, 900.0] { _ = line(edit layout, pose(x, y, 0.0), [long]) }
  for side in [-200.0, 200.0] { _ = line(edit layout, pose(500.0, y + side, 0.0), [long; 3]) }
  tab = open_with(layout)
  tab.click("Loose end 2, on Long")
  tab.click("Loose end 3, on Long")
  expect tab.texts(css(".closure .badge")) == ["Fits", "Fits", verdict]
}

test "a suggestion that would swing a section over the edge says so, and can still be laid" {
  var layout = Layout([
    Kind { name: "Long", shape: :straight(1300.0), owned: 2 },
    Kind { name: "Spare", shape: :straight(200.0), owned: 1 },
  ])
  for start in [pose(50.0, 44.0, -0.9), pose(1550.0, 20.5, 0.0)] { _ = put(edit layout, 0, start) }
  tab = open_with(layout)
  for end in [2, 3] { tab.click("Loose end {end}, on Long") }
  expect tab.texts(css(".closure .badge")) == ["Leaves the table"]
  tab.click("Lay suggestion 1")
  open_checks(tab)
  expect tab.texts(css(".alert")) == ["1 piece hangs over the edge."]
}

test "a straight onto a switch's branch reads Fits from either end, and Checks agrees" {
  shape = Shape.switch(:right, 246.0, Arc { radius: 867.0, sweep: 10.0 })
  var layout = Layout([
    Kind { name: "Long", shape: :straight(200.0), owned: 3 },
    Kind { name: "Switch", shape, owned: 1 },
  ])
  branch = End { piece: put(edit layout, 1, pose(500.0, 500.0, 0.0)), port: :branch }
  expect attach_all(edit layout, branch, [forward(0); 2]) is not none
  take_up(edit layout, layout.neighbors(branch.piece))

  tab = open_with(layout)
  ends = ["Loose end 3, on Switch", "Loose end 4, on Long"]
  for i in each([0, 1], [1, 0]) { tab.click(ends[i]) }
  expect tab.texts(css(".closure")) == ["1 piece Fits Lay it Long Gap 0.00 mm Angle 0.00°"]
  tab.click("Lay suggestion 1")
  open_checks(tab)
  expect tab.is_visible("Nothing hangs over the edge or runs into other track.")
}

test "a straight that's a little long reads Fits, comes first and closes the loop" {
  tab = search_with_longer()
  enter(tab, "Gap allowed", "5")
  expect tab.texts(css(".closure")) == [
    "1 piece Fits Lay it Longer Gap 4.50 mm Angle 0.00°",
    "2 pieces Fits Lay it Short Short Gap 1.00 mm Angle 0.00°",
  ]
  tab.click("Lay suggestion 1")
  expect tab.is_visible("The loop is closed, with 4.50 mm and 0.00° left over.")
  open_checks(tab)
  expect tab.is_visible("Nothing hangs over the edge or runs into other track.")
}

// ## A list that changes during a click

// With 2 mm allowed, two Shorts are first and a Longer is a near miss.
fn search_with_longer() -> BrowserTab {
  var layout = unfinished_oval()
  expect layout.set_owned(long, 1) and layout.set_owned(fork, 0)
  layout.add_kind(Kind { name: "Longer", shape: :straight(204.5), owned: 1 })
  search(layout)
}

// The press takes the focus from a field, so what was typed there counts before the release.
fn press_and_release(tab: BrowserTab, button: Str) {
  tab.point_at(button, 10.0, 10.0)
  tab.pointer_down()
  tab.pointer_up()
}

test "widening the tolerance and then clicking on a near miss doesn't lay another suggestion" {
  tab = search_with_longer()
  tab.type("Gap allowed", "5")
  expect tab.has_text(css(".closure:nth-child(2)"), "Longer")
  press_and_release(tab, "Lay suggestion 2")
  expect tab.texts(css(".spare"))[short] == "×4"
}

test "a click lays what was pressed, or nothing if the list has changed under it" {
  set_time_limit(120s)

  // These keep the order, swap it, and push the list down with a warning.
  allowed = each("3", "5", "0.5")
  (number, if_laid) = each((1, "×0 ×2 ×4 ×0 ×1"), (2, "×0 ×4 ×4 ×0 ×0"))
  tab = search_with_longer()
  untouched = spares(tab)
  tab.type("Gap allowed", allowed)
  press_and_release(tab, "Lay suggestion {number}")
  expect spares(tab) == if allowed == "3" { if_laid } else { untouched }
}

// ## What's said once a suggestion is laid

test "a near miss that lands on some other end isn't said to close the gap" {
  set_time_limit(120s)

  // B is 10 mm to one side of the end that a Long would meet, which may be the oval's own.
  var layout = unfinished_oval()
  if each(false, true) { take_up(edit layout, [layout.pieces.keys()[2]]) }
  _ = put(edit layout, short, pose(1000.0, 110.0, 0.0))
  count = layout.loose_ends().size
  tab = open_with(layout)
  tab.click("Loose end {count - 2}, on Quarter")
  tab.press_in("Loose end {count - 1}, on Short", "enter")
  expect tab.texts(css(".closure"))[0] == "1 piece Near miss Lay it Long Gap 10.00 mm Angle 0.00°"
  tab.click("Lay suggestion 1")
  expect tab.is_visible("Laid, but it joined up at a different end.")
}

test "joining two lines isn't called closing a loop, even beside one that's closed" {
  var layout = closed_oval()
  for x in [500.0, 900.0] { _ = put(edit layout, long, pose(x, 1200.0, 0.0)) }
  tab = open_with(layout)
  tab.click("Loose end 2, on Long")
  tab.click("Loose end 3, on Long")
  tab.click("Lay suggestion 1")
  expect tab.is_visible("The two ends are joined.")
}

test "a loop that a switch's other leg closes is reported with its own error" {
  // A Fork from its branch fits exactly, and its straight leg is a millimeter too long for the
  // oval.
  var layout = empty_table()
  _ = line(edit layout, pose(1000.0, 900.0, 0.0), [
    quarter,
    quarter,
    short,
    short,
    quarter,
    quarter,
  ])
  _ = put(edit layout, long, pose(600.0, 300.0, 90.0))
  expect layout.set_owned(quarter, 4)
  tab = open_with(layout)
  ends = ["Loose end 4, on Long", "Loose end 1, on Quarter"]
  for i in each([0, 1], [1, 0]) { tab.click(ends[i]) }
  expect tab.texts(css(".closure"))[0]
    == "1 piece Fits Lay it Fork Gap 0.00 mm Angle 0.00° Whole circuit Closed Gap 1.00 mm Angle 0.00°"
  tab.click("Lay suggestion 1")
  expect tab.is_visible("The loop is closed, with 1.00 mm and 0.00° left over.")
}
