import test_tabs { BrowserTab, css }
import ../page_helpers { drawn_at, enter, open_checks, open_saved, open_with, spares }
import ../rules/geometry { pose }
import ../rules/helpers { empty_table, lay_line, line, long, on_large_table, unfinished_oval }
import ../rules/layout { Layout }

with test_tabs

fn open_setup(layout: Layout) -> BrowserTab {
  tab = open_with(layout)
  tab.click("Table and box")
  tab
}

test "the list shows what's laid and what's left" {
  tab = open_setup(unfinished_oval())
  enter(tab, "Long owned", "3")
  expect tab.texts(css("tbody tr:has(input)")) == [
    "Long Straight, 200 mm 1 2",
    "Short Straight, 99.5 mm 0 4",
    "Quarter Curve, r 400 mm, 90° 4 4",
    "Fork Right switch, 200 mm, r 400 mm, 90° 0 2",
  ]
}

test "pieces on the table can't be disowned or removed, but others can" {
  tab = open_setup(unfinished_oval())
  enter(tab, "Quarter owned", "3")
  expect tab.is_visible("The table has 4 of Quarter. Put some back before you own fewer.")
  expect tab.value("Quarter owned") == "8" and tab.is_disabled("Remove Quarter")
  tab.click("Remove Short")
  tab.click("Done")
  expect spares(tab) == "×9 ×4 ×2"
}

test "a half-filled form says what's missing, and a new switch can then be laid" {
  tab = open_setup(empty_table())
  tab.click("Add to the box")
  expect tab.is_visible("Give it a name of up to 12 letters.")
  tab.type("Another piece", "Left switch")
  enter(tab, "Name", "fork ")
  expect tab.is_visible("There's already a piece called fork.")
  tab.type("Name", "Wye")
  tab.type("Curve radius", "100")
  enter(tab, "Curve angle", "90")
  expect tab.is_visible("Fill in all of its sizes.")
  enter(tab, "Straight length", "150")
  tab.click("Add to the box")
  tab.click("Done")

  tab.click("Add Wye switch, taking its branch")
  tab.click("Add Long")
  expect drawn_at(tab, 1300, 150, 270) and spares(tab) == "×9 ×4 ×8 ×2 ×3"
}

test "a smaller table keeps stranded track within reach" {
  var layout = unfinished_oval()
  _ = line(edit layout, pose(2500.0, 500.0, 0.0), [long])
  tab = open_setup(layout)
  enter(tab, "Table width", "1800")
  enter(tab, "Table depth", "700")
  tab.click("Done")
  expect tab.is_visible("1,800 × 700 mm, in 100 mm squares")
  expect drawn_at(tab, 1700, 500, 0) and drawn_at(tab, 1000, 100, 0)
}

test "a narrower gauge clears an overlap, and one Undo brings it back" {
  var layout = Layout([])
  for y in [1000.0, 1020.0] { _ = lay_line(edit layout, pose(1000.0, y, 0.0), "S200") }
  tab = open_saved(on_large_table(layout))
  open_checks(tab)
  expect tab.is_visible("Track runs into other track in 1 place.")

  tab.click("Table and box")
  tab.type("Gauge", "N")
  tab.click("Done")
  expect tab.is_visible("Nothing hangs over the edge or runs into other track.")
  tab.click("Undo")
  expect tab.is_visible("Track runs into other track in 1 place.")
}
