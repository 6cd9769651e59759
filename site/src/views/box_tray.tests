import test_tabs { css, open_tab }
import ../page_helpers { drawn_at, open_with, spares }
import ../rules/helpers { empty_table, unfinished_oval }

with test_tabs

test "pieces snap end to end, and come out of the box" {
  tab = open_with(empty_table())
  expect spares(tab) == "×10 ×4 ×8 ×2"
  for piece in ["Long", "Quarter to the right", "Quarter to the left", "Long"] {
    tab.click("Add {piece}")
  }

  expect drawn_at(tab, 1200, 250, 0)
    and drawn_at(tab, 1400, 250, 0)
    and drawn_at(tab, 2200, 1050, 0)
  expect spares(tab) == "×8 ×4 ×6 ×2"
  expect tab.count(css(".loose-end")) == 2
}

test "a piece that has run out can't be added" {
  tab = open_with(empty_table())
  tab.click("Add Fork switch, taking its branch")
  tab.click("Add Fork switch, going straight on")
  expect drawn_at(tab, 1600, 650, 90)
  expect tab.is_disabled("Add Fork switch, from its branch")
}

test "a piece goes on the end that was chosen last, and joins what it meets" {
  tab = open_with(unfinished_oval())
  tab.click("Loose end 1, on Quarter")
  tab.press_in("Loose end 2, on Quarter", "enter")
  expect tab.is_visible("Click a piece to snap it onto end B.")
  tab.click("Add Long")
  expect drawn_at(tab, 800, 100, 0) and tab.count(css(".loose-end")) == 0
}

test "with no end chosen, a new line starts in a clear place" {
  tab = open_with(empty_table())
  tab.click("Add Long")
  tab.click("Loose end 2, on Long")
  tab.click("Add Long")
  expect drawn_at(tab, 1200, 375, 0) and tab.count(css(".loose-end")) == 4
}

test "after Undo, building goes on from the same end" {
  tab = open_with(empty_table())
  tab.click("Add Long")
  tab.click("Add Short")
  tab.click("Undo")
  tab.click("Redo")
  expect spares(tab) == "×9 ×3 ×8 ×2"
  tab.click("Undo")
  tab.click("Add Long")
  expect drawn_at(tab, 1400, 250, 0) and spares(tab) == "×8 ×4 ×8 ×2" and tab.is_disabled("Redo")
}

test "the plan outlasts a reload, and Undo can't erase another tab's work" {
  tab = open_with(empty_table())
  tab.click("Add Long")
  open_tab("/").click("Add Short")
  expect spares(tab) == "×9 ×3 ×8 ×2" and tab.is_disabled("Undo")
  tab.reload()
  expect tab.count(css(".piece")) == 2
}
