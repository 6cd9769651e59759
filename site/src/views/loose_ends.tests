import test_tabs { BrowserTab, css }
import ../page_helpers { build_oval, open_on, place_of, plan_in }
import ../rules/starter_boxes { StarterBox }

with test_tabs

// Dots are numbered from 1, as their labels are.
fn dot(number: Int) -> Text { `[aria-label^="` + "Loose end {number}," + `"]` }

fn click_at(tab: BrowserTab, is_phone: Bool, spot: Point) {
  if is_phone {
    tab.finger_down(css("#table"), spot.x, spot.y)
    tab.finger_up()
  } else {
    tab.point_at(css("#table"), spot.x, spot.y)
    tab.pointer_down()
    tab.pointer_up()
  }
}

fn click_middle(tab: BrowserTab, is_phone: Bool, number: Int) {
  click_at(tab, is_phone, place_of(tab, dot(number)))
}

// The numbers of A and B.
fn chosen(tab: BrowserTab) -> List<Int> {
  letters = tab.texts(css(".loose-end"))
  ["A", "B"].filter_map(letter => letters.find_where(it => it == letter).map(at => at + 1))
}

test "each leg of a switch is chosen by its own dot, and gets the next piece" {
  set_time_limit(120s)
  is_phone = each(false, true)
  plan = StarterBox.all[each(0..4)].plan()
  tab = open_on(is_phone, plan)
  for hand in ["Left", "Right"] {
    tab.click("Add {hand} switch, going straight on")
    for (number, port) in [(2, "exit"), (3, "branch")] {
      tab.press("escape")
      click_middle(tab, is_phone, number)
      expect chosen(tab) == [number]
      tab.click("Add {plan.layout.kinds[0].name}")
      expect plan_in(tab).layout.partners.keys().map(end => end.port.name) == [port, "entry"]
      tab.click("Undo")
    }

    tab.click("Undo")
  }
}

test "both ends of a nearly closed oval can be chosen, in either order" {
  set_time_limit(120s)
  is_phone = each(false, true)
  (first, second) = each(("S239", "S231"), ("S231", "S239"))
  tab = open_on(is_phone, StarterBox.ho.plan())
  build_oval(tab, first, second)
  for order in [[1, 2], [2, 1]] {
    tab.press("escape")
    for number in order { click_middle(tab, is_phone, number) }
    expect chosen(tab) == order and tab.is_visible("They're 8.14 mm and 0.00° apart.")
  }
}
