import test_tabs { BrowserTab, css, open_blank_tab, open_tab }
import ../page_helpers { open_file, open_saved, pick_new, plan_in }
import ../rules/cars { Car }
import ../rules/fit { Tolerance }
import ../rules/geometry { point, pose }
import ../rules/helpers { put }
import ../rules/layout { Kind, Layout }
import ../rules/sections { slide }
import ../rules/tabletop { Tabletop }

with test_tabs

const bring_back = "Bring back the previous plan"

// Nothing in it is as a starter box has it.
fn own_plan() -> Plan {
  var layout = Layout([
    Kind { name: "Long", shape: :straight(2000.0), owned: 2 },
    Kind { name: "Spare", shape: :straight(200.0), owned: 1 },
  ])
  for start in [pose(50.0, 55.0, -0.9), pose(2250.0, 20.0, 0.0)] { _ = put(edit layout, 0, start) }
  Plan {
    table: Tabletop { width: 4400, depth: 1000 },
    scale: :ho,
    tolerance: Tolerance { gap: 3, angle: 2 },
    car: Car { length: 280.0, width: 35.0, trucks: 200.0 },
    layout,
  }
}

fn open_own_plan() -> BrowserTab {
  tab = open_tab("/")
  open_file(tab, json.encode(own_plan()))
  tab
}

fn offers_previous(tab: BrowserTab) -> Bool {
  tab.click("New")
  is_offered = tab.is_visible(bring_back)
  tab.press("escape")
  is_offered
}

test "a plan comes back whole after looking through the boxes and reloading" {
  set_time_limit(120s)
  expect not offers_previous(open_tab("/", browser: "another"))

  tab = open_own_plan()
  for item in ["OO:", "N:", "Show the example"] { pick_new(tab, item) }
  tab.reload()
  expect offers_previous(tab)
  pick_new(tab, bring_back)
  expect plan_in(tab) == own_plan() and tab.count(css(".piece")) == 2
  tab.click("Undo")
  expect plan_in(tab) == workbench.first_visit.plan
}

test "bringing back a plan keeps the one that it replaces, and a damaged file changes neither" {
  tab = open_own_plan()
  pick_new(tab, "OO:")
  tab.click("Add S335")
  started = plan_in(tab)
  tab.reload()
  pick_new(tab, bring_back)
  open_file(tab, "hello")
  expect plan_in(tab) == own_plan()
  pick_new(tab, bring_back)
  expect plan_in(tab) == started and tab.count(css(".piece")) == 1
}

// ## Whatever replaces a plan

// A starter box or the example, with just one thing changed.
fn barely_touched(change: Int) -> Plan {
  var plan = if change < 6 { StarterBox.oo.plan() } else { workbench.first_visit.plan }
  match change {
    0 => plan.table.depth += 1
    1 => plan.scale = :n
    2 => plan.tolerance.angle = 1.01
    3 => plan.car.width = 36.1
    4 => expect plan.layout.set_owned(0, 9)
    5 => _ = put(edit plan.layout, 0, pose(500.0, 500.0, 0.0))
    6 => slide(edit plan.layout, plan.layout.pieces.keys(), point(0.0, 0.01))
    7 => plan.layout.set_kept(plan.layout.pieces.keys()[0], true)
    else => plan.layout.uncouple(plan.layout.pieces.keys()[0])
  }

  plan
}

fn expect_kept_after_reload(tab: BrowserTab, plan: Plan) {
  tab.reload()
  if plan_in(tab) == plan { return }
  expect offers_previous(tab)
  pick_new(tab, bring_back)
  expect plan_in(tab) == plan
}

test "Open and a reload never lose a plan, however little it has been worked on" {
  set_time_limit(120s)
  plan = barely_touched(each(0..9))
  tab = open_saved(plan)
  open_file(tab, json.encode(own_plan()))
  expect_kept_after_reload(tab, plan)
}

// The items are read from the page, so this covers any that's added later.
test "nor does any item under New" {
  set_time_limit(120s)
  tab = open_saved(barely_touched(0))
  open_file(tab, json.encode(own_plan()))
  tab.click("New")
  items = tab.texts(css("[role=menuitem]"))
  tab.press("escape")

  pick_new(tab, items[each(0..items.size)])
  expect_kept_after_reload(tab, own_plan())
}

// ## What isn't kept

test "an untouched box or example never pushes out the previous plan" {
  set_time_limit(120s)
  tab = open_own_plan()
  pick_new(tab, each("HO:", "OO:", "inches:", "N:", "Show the example"))
  tab.reload()

  // A cleared example is the HO box.
  pick_new(tab, "Clear the table")
  pick_new(tab, "N:")
  pick_new(tab, bring_back)
  expect plan_in(tab) == own_plan()
}

test "nor does opening a file of the example, or of the plan that's already there" {
  set_time_limit(120s)
  tab = open_own_plan()
  pick_new(tab, "Show the example")
  is_worked_on = each(false, true)
  if is_worked_on {
    for key in ["n", "e"] { tab.press(key) }
  }

  open_file(tab, json.encode(plan_in(tab)))
  if not is_worked_on { pick_new(tab, "N:") }
  pick_new(tab, bring_back)
  expect plan_in(tab) == own_plan()
}

// ## Undo, other tabs and a full browser

test "Undo and Redo take the previous plan with them, so a reload then loses neither" {
  set_time_limit(120s)
  tab = open_saved(barely_touched(0))
  open_file(tab, json.encode(own_plan()))
  pick_new(tab, bring_back)
  tab.click("Undo")
  is_redone = each(false, true)
  if is_redone { tab.click("Redo") }

  tab.reload()
  shown = plan_in(tab)
  pick_new(tab, bring_back)
  both = [own_plan(), barely_touched(0)]
  expect [shown, plan_in(tab)] == if is_redone { [both[1], both[0]] } else { both }
}

test "two tabs share the previous plan, and Undo in one can't erase what the other kept" {
  first = open_own_plan()
  second = open_tab("/")
  pick_new(second, "OO:")
  expect first.is_disabled("Undo")
  first.click("Add S335")
  started = plan_in(first)
  pick_new(first, bring_back)
  expect plan_in(second) == own_plan()
  pick_new(second, bring_back)
  expect plan_in(first) == started
}

test "a plan that there's no room to keep isn't replaced" {
  tab = open_saved(barely_touched(0))
  open_file(tab, json.encode(own_plan()))
  tab.set_storage_full(true)
  pick_new(tab, "N:")
  expect tab.is_visible("The browser has no room to keep your plan, so it wasn't replaced.")
  expect plan_in(tab) == own_plan()

  tab.set_storage_full(false)
  pick_new(tab, bring_back)
  expect plan_in(tab) == barely_touched(0)
}

test "a browser that has never had room still replaces plans, and brings them back" {
  tab = open_blank_tab()
  tab.set_storage_full(true)
  tab.visit("/")
  open_file(tab, json.encode(own_plan()))
  pick_new(tab, "N:")
  expect tab.count(css(".piece")) == 0
  pick_new(tab, bring_back)
  expect plan_in(tab) == own_plan()
}
