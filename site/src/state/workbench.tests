import test_tabs
import ../page_helpers { drawn_at, open_saved }
import ../rules/geometry { pose }
import ../rules/helpers { lay_line, on_large_table }
import ../rules/layout { Layout }

test "Undo goes back 200 changes, and no further" with test_tabs {
  set_time_limit(120s)
  var track = Layout([])
  _ = lay_line(edit track, pose(1000.0, 1000.0, 0.0), "S200")
  tab = open_saved(on_large_table(track))
  tab.press("n")
  for _ in 0..201 { tab.press("shift+d") }
  expect drawn_at(tab, 1201, 1000, 0)
  for _ in 0..200 { tab.click("Undo") }
  expect drawn_at(tab, 1001, 1000, 0) and tab.is_disabled("Undo")
}
