import test_tabs { becomes_true, css, open_tab }
import ./page_helpers { drawn_at, enter, open_checks, open_with }
import ./rules/helpers { empty_table, unfinished_oval }

with test_tabs

test "a first visit shows the example on its table" {
  tab = open_tab("/")
  expect tab.is_visible("2,400 × 1,200 mm, in 100 mm squares")
  expect tab.count(css(".piece")) == 51
  expect tab.count(css(`.piece[transform="translate(939.07 180) rotate(0)"]`)) == 1
}

test "the example in README.md runs as it's shown" {
  set_time_limit(120s)
  tab = open_tab("/")
  expect tab.value("Gap allowed") == "2.00" and tab.value("Angle allowed") == "1.00"
  expect tab.is_visible("They're 533.51 mm and 75.00° apart.")
  expect tab.texts(css(".closure"))[0]
    == "5 pieces Fits Lay it R2 R1 R2 ¼ R2 ¼ S62 Gap 1.61 mm Angle 0.00°"
  expect tab.count(css(".suggested")) == 5
  tab.click("Lay suggestion 1")
  expect tab.is_visible("The loop is closed, with 1.61 mm and 0.00° left over.")

  tab.click("Undo")
  enter(tab, "Gap allowed", "1")
  expect tab.texts(css(".closure .badge")) == List.filled(4, "Near miss")
  tab.click("Try swapping track")
  expect becomes_true(1s, () => tab.count(css(".swap")) > 0)
  expect tab.texts(css(".swap:first-child strong, .swap:first-child b"))
    == ["Take up 2, lay 5", "0.01 mm", "0.00°"]
  tab.click("Swap it, choice 1")
  expect tab.is_visible("The loop is closed, with 0.01 mm and 0.00° left over.")

  open_checks(tab)
  expect tab.texts(css("article strong")) == ["Circuit 1", "Circuit 2", "Scrape 1"]
  expect tab.texts(css("article .badge")) == ["Closed", "Closed", "2.2 mm too close"]
  tab.click("Run trains")
  expect tab.count(css(".train")) == 2
}

test "the keyboard selects, moves, turns and puts back" {
  tab = open_with(empty_table())
  for key in ["d", "e", "u", "n", "t", "delete"] { tab.press(key) }
  expect tab.is_disabled("Undo")

  tab.click("Add Long")
  for key in ["n", "d", "d", "s", "e"] { tab.press(key) }
  expect not drawn_at(tab, 1220, 260, 0)
  tab.press("q")
  expect drawn_at(tab, 1220, 260, 0)
  tab.press(each("delete", "backspace"))
  expect tab.count(css(".piece")) == 0
  tab.press("ctrl+z")
  expect drawn_at(tab, 1220, 260, 0)
}

test "keys in a field or a dialog leave the track alone" {
  tab = open_with(unfinished_oval())
  tab.press("p")
  tab.press_in("Gap allowed", "delete")
  tab.click("Help")
  tab.press("delete")
  tab.click("Done")
  expect tab.count(css(".piece")) == 5 and tab.count(css(".selected")) == 1
}

test "the page fits a phone and a tablet" {
  tab = open_tab("/")
  for width in [360, 600, 820, 980] {
    tab.resize(width, 800)
    expect not tab.overflows_horizontally(css("html"))
  }
}

test "random clicking and typing doesn't break the page" {
  set_time_limit(120s)
  open_tab("/").run_random_steps(60)
}
