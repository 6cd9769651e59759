import test_tabs { css, wait }
import ../page_helpers { enter, open_with }
import ../rules/helpers { closed_oval }

test "a train runs only while its loop is closed" with test_tabs {
  tab = open_with(closed_oval())
  tab.click("Run trains")
  leader = css(".car:first-child")
  before = tab.attribute(leader, "transform")
  wait(200ms)
  expect tab.count(css(".car")) == 3 and tab.attribute(leader, "transform") != before

  enter(tab, "Gap allowed", "0.5")
  expect tab.count(css(".car")) == 0 and tab.is_disabled("Run trains")
}
