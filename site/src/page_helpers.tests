import json
import test_tabs { BrowserTab, css, open_blank_tab }
import ./rules/geometry { Point, point }
import ./rules/helpers { Gap, plan_of }
import ./rules/layout { Layout }
import ./rules/plan { Plan }

// A phone is 390 × 844 pixels, with touch. With no `saved` plan, it's a first visit.
pub fn open_on(is_phone: Bool, saved: Plan? = none) -> BrowserTab {
  tab = open_blank_tab()
  if is_phone {
    tab.add_touch_screen()
    tab.resize(390, 844)
  }

  if saved is some(plan) { tab.store(:local, "plan", json.encode(plan)) }
  tab.visit("/")
  tab
}

pub fn open_saved(plan: Plan) -> BrowserTab { open_on(is_phone: false, saved: plan) }

pub fn open_with(layout: Layout) -> BrowserTab { open_saved(plan_of(layout)) }

pub fn enter(tab: BrowserTab, field: Str, text: Str) {
  tab.type(field, text)
  tab.press("enter")
}

pub fn choose_ends(tab: BrowserTab, gap: Gap) {
  layout = gap.plan.layout
  for end in [gap.from, gap.to] {
    number = 1 + (layout.loose_ends().find(end) else panic("it isn't loose"))
    tab.press_in("Loose end {number}, on {layout.kind_of(end.piece).name}", "enter")
  }
}

pub fn open_checks(tab: BrowserTab) { tab.click(css("[role=tab]", showing: "Checks")) }

// Whether a piece is drawn with its entry there.
pub fn drawn_at(tab: BrowserTab, x: Int, y: Int, heading: Int) -> Bool {
  tab.count(css(`.piece[transform="` + "translate({x} {y}) rotate({heading})" + `"]`)) == 1
}

// Where on the table something is drawn.
pub fn place_of(tab: BrowserTab, selector: Str) -> Point {
  transform = tab.attribute(css(selector), "transform") else panic("it has no transform")
  words = transform.replace("(", " ").replace(")", " ")
  numbers = words.split(' ').list().filter_map(word => word.to_float())
  point(numbers[0], numbers[1])
}

pub fn spares(tab: BrowserTab) -> Text { tab.texts(css(".spare")).join(" ") }

// Picks the item under New that shows these words.
pub fn pick_new(tab: BrowserTab, words: Str) {
  tab.click("New")
  tab.click(css("[role=menuitem]", showing: words))
}

pub fn open_file(tab: BrowserTab, text: Str) {
  tab.add_file("plan.json", "application/json", text.bytes)
  tab.type(css("input[type=file]"), "plan.json")
}

// The whole of the plan that the page is working on, as Save gives it.
pub fn plan_in(tab: BrowserTab) -> Plan {
  tab.click("Save")
  file = tab.downloads().last() else panic("nothing was saved")
  json.try_decode<Plan>(file.text()) else panic("it isn't a plan")
}

// Adds pieces from the HO box, for an oval whose ends miss by 8.14 mm.
pub fn build_oval(tab: BrowserTab, first_straight: Str, second_straight: Str) {
  for straight in [first_straight, second_straight] {
    tab.click("Add {straight}")
    for _ in 0..6 { tab.click("Add R1 to the right") }
  }
}
