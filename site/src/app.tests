import test_tabs { css, open_tab }

with test_tabs

test "a first visit shows the example on its table" {
  tab = open_tab("/")
  expect tab.is_visible("2,400 × 1,200 mm, in 100 mm squares")
  expect tab.count(css(".piece")) == 51
  expect tab.count(css(`.piece[transform="translate(939.07 180) rotate(0)"]`)) == 1
}
