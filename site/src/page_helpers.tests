import json
import test_tabs { BrowserTab, css, open_blank_tab }
import ./rules/geometry { Point, point, pose }
import ./rules/helpers { empty_table, line, long, plan_of, quarter, short }
import ./rules/layout { Layout }
import ./rules/plan { Plan }

pub fn open_with(layout: Layout) -> BrowserTab { open_saved(plan_of(layout)) }

pub fn open_saved(plan: Plan) -> BrowserTab {
  tab = open_blank_tab()
  tab.store(:local, "plan", json.encode(plan))
  tab.visit("/")
  tab
}

// An oval whose back straight is missing, from (800, 100) to (1000, 100).
pub fn open_oval() -> Layout {
  var layout = empty_table()
  _ = line(edit layout, pose(1000.0, 100.0, 0.0), [quarter, quarter, long, quarter, quarter])
  layout
}

// Its front is a millimeter shorter than its back.
pub fn closed_oval() -> Layout {
  var layout = empty_table()
  pieces = [long, quarter, quarter, short, short, quarter, quarter]
  (first, last) = line(edit layout, pose(800.0, 100.0, 0.0), pieces)
  expect layout.join(first, last)
  layout
}

pub fn enter(tab: BrowserTab, field: Str, text: Str) {
  tab.type(field, text)
  tab.press("enter")
}

pub fn open_checks(tab: BrowserTab) { tab.click(css("[role=tab]", showing: "Checks")) }

// Whether a piece is drawn with its entry there.
pub fn drawn_at(tab: BrowserTab, x: Int, y: Int, heading: Int) -> Bool {
  tab.count(css(`.piece[transform="` + "translate({x} {y}) rotate({heading})" + `"]`)) == 1
}

// Where on the table something is drawn.
pub fn place_of(tab: BrowserTab, selector: Str) -> Point {
  transform = tab.attribute(css(selector), "transform") else panic("it has no transform")
  words = transform.replace("(", " ").replace(")", " ")
  numbers = words.split(' ').list().filter_map(word => word.to_float())
  point(numbers[0], numbers[1])
}

pub fn spares(tab: BrowserTab) -> Text { tab.texts(css(".spare")).join(" ") }

// Picks the item under New that shows these words.
pub fn pick_new(tab: BrowserTab, words: Str) {
  tab.click("New")
  tab.click(css("[role=menuitem]", showing: words))
}

pub fn open_file(tab: BrowserTab, text: Str) {
  tab.add_file("plan.json", "application/json", text.bytes)
  tab.type(css("input[type=file]"), "plan.json")
}

// The whole of the plan that the page is working on, as Save gives it.
pub fn plan_in(tab: BrowserTab) -> Plan {
  tab.click("Save")
  file = tab.downloads().last() else panic("nothing was saved")
  json.try_decode<Plan>(file.text()) else panic("it isn't a plan")
}

// With `is_phone`, it's 390 × 844 pixels, with touch.
pub fn open_on(is_phone: Bool, plan: Plan) -> BrowserTab {
  tab = open_blank_tab()
  if is_phone {
    tab.add_touch_screen()
    tab.resize(390, 844)
  }

  tab.store(:local, "plan", json.encode(plan))
  tab.visit("/")
  tab
}

// Adds pieces from the HO box, for an oval whose ends miss by 8.14 mm.
pub fn build_oval(tab: BrowserTab, first_straight: Str, second_straight: Str) {
  for straight in [first_straight, second_straight] {
    tab.click("Add {straight}")
    for _ in 0..6 { tab.click("Add R1 to the right") }
  }
}
