import test_tabs { css, open_blank_tab }
import ../page_helpers { drawn_at, open_file, open_with, pick_new, spares }
import ../rules/helpers { unfinished_oval }

with test_tabs

test "clearing the table keeps the box, and can be undone" {
  tab = open_with(unfinished_oval())
  pick_new(tab, "Clear the table, and keep my box")
  expect spares(tab) == "×10 ×4 ×8 ×2"
  expect tab.is_visible("The table is bare. Pick a first piece from your box.")
  tab.click("Undo")
  expect tab.count(css(".piece")) == 5
}

test "each starter box has a circle in it" {
  (starter, curve, count) =
    each(("HO:", "R1", 12), ("OO:", "R2", 8), ("inches:", "18 in", 12), ("N:", "R282", 8))
  tab = open_with(unfinished_oval())
  pick_new(tab, starter)
  for _ in 0..count { tab.click("Add {curve} to the right") }
  tab.click("Checks")
  expect tab.texts(css(".badge")) == ["Closed"]
}

test "a saved file opens again, unless it's damaged or breaks a rule" {
  tab = open_with(unfinished_oval())
  tab.click("Save")
  saved = tab.downloads()[0].text()
  pick_new(tab, "Show the example")

  damaged = each(
    "hello",
    saved.replace(`"owned":8`, `"owned":3`),
    saved.replace(`"heading":90`, `"heading":1e300`),
  )
  open_file(tab, damaged)
  expect tab.is_visible("That file isn't a track plan that this page can read.")
  expect tab.is_visible("From A to B")

  open_file(tab, saved)
  expect drawn_at(tab, 1000, 100, 0) and spares(tab) == "×9 ×4 ×4 ×2"
}

test "a saved plan that can't be read is reported" {
  tab = open_blank_tab()
  tab.store(:local, "plan", "[1, 2")
  tab.visit("/")
  expect tab.is_visible("Your saved plan couldn't be read, so this is the example.")
}
