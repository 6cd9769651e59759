import test_tabs { BrowserTab, css, open_tab }
import ../page_helpers { open_file, pick_new, plan_in }
import ../rules/clearance { Car }
import ../rules/fit { Tolerance }
import ../rules/geometry { pose }
import ../rules/helpers { put }
import ../rules/layout { Kind, Layout }
import ../rules/tabletop { Tabletop }

with test_tabs

const bring_back = "Bring back the previous plan"

// Nothing in it is as a starter box has it.
fn own_plan() -> Plan {
  var layout = Layout([
    Kind { name: "Long", shape: :straight(2000.0), owned: 2 },
    Kind { name: "Spare", shape: :straight(200.0), owned: 1 },
  ])
  for start in [pose(50.0, 55.0, -0.9), pose(2250.0, 20.0, 0.0)] { _ = put(edit layout, 0, start) }
  Plan {
    table: Tabletop { width: 4400, depth: 1000 },
    scale: :ho,
    tolerance: Tolerance { gap: 3, angle: 2 },
    car: Car { length: 280.0, width: 35.0, trucks: 200.0 },
    layout,
  }
}

fn open_own_plan() -> BrowserTab {
  tab = open_tab("/")
  open_file(tab, json.encode(own_plan()))
  tab
}

fn offers_previous(tab: BrowserTab) -> Bool {
  tab.click("New")
  is_offered = tab.is_visible(bring_back)
  tab.press("escape")
  is_offered
}

test "a plan comes back whole after looking through the boxes and reloading" {
  expect not offers_previous(open_tab("/", browser: "another"))

  tab = open_own_plan()
  for item in ["OO:", "N:", "Show the example"] { pick_new(tab, item) }
  tab.reload()
  expect offers_previous(tab)
  pick_new(tab, bring_back)
  expect plan_in(tab) == own_plan() and tab.count(css(".piece")) == 2
  tab.click("Undo")
  expect plan_in(tab) == workbench.first_visit.plan
}

test "bringing back a plan keeps the one that it replaces, and a damaged file changes neither" {
  tab = open_own_plan()
  pick_new(tab, "OO:")
  tab.click("Add S335")
  started = plan_in(tab)
  tab.reload()
  pick_new(tab, bring_back)
  open_file(tab, "hello")
  expect plan_in(tab) == own_plan()
  pick_new(tab, bring_back)
  expect plan_in(tab) == started and tab.count(css(".piece")) == 1
}
