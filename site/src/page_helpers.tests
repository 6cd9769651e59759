import json
import test_tabs { BrowserTab, css, open_blank_tab }
import ./rules/geometry { pose }
import ./rules/helpers { empty_table, line, long, plan_of, quarter }
import ./rules/layout { Layout }

pub fn open_with(layout: Layout) -> BrowserTab {
  tab = open_blank_tab()
  tab.store(:local, "plan", json.encode(plan_of(layout)))
  tab.visit("/")
  tab
}

// An oval whose back straight is missing, from (800, 100) to (1000, 100).
pub fn open_oval() -> Layout {
  var layout = empty_table()
  _ = line(edit layout, pose(1000.0, 100.0, 0.0), [quarter, quarter, long, quarter, quarter])
  layout
}

// Whether a piece is drawn with its entry there.
pub fn drawn_at(tab: BrowserTab, x: Int, y: Int, heading: Int) -> Bool {
  tab.count(css(`.piece[transform="` + "translate({x} {y}) rotate({heading})" + `"]`)) == 1
}

pub fn spares(tab: BrowserTab) -> Text { tab.texts(css(".spare")).join(" ") }
