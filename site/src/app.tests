import test_tabs { css, open_tab }
import ./page_helpers { drawn_at, open_with }
import ./rules/helpers { empty_table, unfinished_oval }

with test_tabs

test "a first visit shows the example on its table" {
  tab = open_tab("/")
  expect tab.is_visible("2,400 × 1,200 mm, in 100 mm squares")
  expect tab.count(css(".piece")) == 51
  expect tab.count(css(`.piece[transform="translate(939.07 180) rotate(0)"]`)) == 1
}

test "the keyboard selects, moves, turns and puts back" {
  tab = open_with(empty_table())
  for key in ["d", "e", "u", "n", "t", "delete"] { tab.press(key) }
  expect tab.is_disabled("Undo")

  tab.click("Add Long")
  for key in ["n", "d", "d", "s", "e"] { tab.press(key) }
  expect not drawn_at(tab, 1220, 260, 0)
  tab.press("q")
  expect drawn_at(tab, 1220, 260, 0)
  tab.press(each("delete", "backspace"))
  expect tab.count(css(".piece")) == 0
  tab.press("ctrl+z")
  expect drawn_at(tab, 1220, 260, 0)
}

test "keys in a field or a dialog leave the track alone" {
  tab = open_with(unfinished_oval())
  tab.press("p")
  tab.press_in("Gap allowed", "delete")
  tab.click("Help")
  tab.press("delete")
  tab.click("Done")
  expect tab.count(css(".piece")) == 5 and tab.count(css(".selected")) == 1
}

test "the page fits a phone and a tablet" {
  tab = open_tab("/")
  for width in [360, 600, 820, 980] {
    tab.resize(width, 800)
    expect not tab.overflows_horizontally(css("html"))
  }
}

test "random clicking and typing doesn't break the page" {
  set_time_limit(120s)
  open_tab("/").run_random_steps(60)
}
