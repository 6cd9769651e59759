import random { Rng }
import test_tabs { BrowserTab, css, wait }
import ../page_helpers { build_oval, open_on, place_of, plan_in }
import ../rules/geometry { Point, direction, distance, point }
import ../rules/helpers { empty_table, long, plan_of, put }
import ../rules/starter_boxes { StarterBox }

with test_tabs

// Dots are numbered from 1, as their labels are.
fn dot(number: Int) -> Text { `[aria-label^="` + "Loose end {number}," + `"]` }

fn click_at(tab: BrowserTab, is_phone: Bool, spot: Point) {
  if is_phone {
    tab.finger_down(css("#table"), spot.x, spot.y)
    tab.finger_up()
  } else {
    tab.point_at(css("#table"), spot.x, spot.y)
    tab.pointer_down()
    tab.pointer_up()
  }
}

fn click_middle(tab: BrowserTab, is_phone: Bool, number: Int) {
  click_at(tab, is_phone, place_of(tab, dot(number)))
}

// The numbers of A and B.
fn chosen(tab: BrowserTab) -> List<Int> {
  letters = tab.texts(css(".loose-end"))
  ["A", "B"].filter_map(letter => letters.find_where(it => it == letter).map(at => at + 1))
}

test "each leg of a switch is chosen by its own dot, and gets the next piece" {
  set_time_limit(120s)
  is_phone = each(false, true)
  plan = StarterBox.all[each(0..4)].plan()
  tab = open_on(is_phone, plan)
  for hand in ["Left", "Right"] {
    tab.click("Add {hand} switch, going straight on")
    for (number, port) in [(2, "exit"), (3, "branch")] {
      tab.press("escape")
      click_middle(tab, is_phone, number)
      expect chosen(tab) == [number]
      tab.click("Add {plan.layout.kinds[0].name}")
      expect plan_in(tab).layout.partners.keys().map(end => end.port.name) == [port, "entry"]
      tab.click("Undo")
    }

    tab.click("Undo")
  }
}

test "both ends of a nearly closed oval can be chosen, in either order" {
  set_time_limit(120s)
  is_phone = each(false, true)
  (first, second) = each(("S239", "S231"), ("S231", "S239"))
  tab = open_on(is_phone, StarterBox.ho.plan())
  build_oval(tab, first, second)
  for order in [[1, 2], [2, 1]] {
    tab.press("escape")
    for number in order { click_middle(tab, is_phone, number) }
    expect chosen(tab) == order and tab.is_visible("They're 8.14 mm and 0.00° apart.")
  }
}

// ## Crowds of dots, at any zoom

const crowd_size = 5

// Straights that start near the middle of the table, where zooming keeps them in view. Some lie
// right on top of others. Their near ends are the odd-numbered ones.
fn open_crowd(edit rng: Rng, is_phone: Bool, doublings: Int) -> BrowserTab {
  var layout = empty_table(), start = geometry.origin
  for i in 0..crowd_size {
    if i == 0 or rng.chance(0.6) {
      start.at = point(1500.0, 1000.0) + direction(360.0 * rng.float()) * 30.0 * rng.float()
      start.heading = 360.0 * rng.float()
    }

    _ = put(edit layout, long, start)
  }

  tab = open_on(is_phone, plan_of(layout))
  for _ in 0..doublings { tab.click("Zoom in") }
  wait(1s)
  tab
}

test "a click goes to the nearest dot, and every end can be chosen" {
  set_time_limit(120s)
  (is_phone, doublings) = (each(false, true), each(0, 2, 4))
  var rng = random.new(u32(doublings))
  tab = open_crowd(edit rng, is_phone, doublings)
  pixel = 3000.0 / tab.bounding_box(css(".baize")).width
  radius = tab.bounding_box(css("{dot(1)} .reach")).width / 2.0

  // A finger is wide, so at a dot's rim the browser may give it to the track beside that.
  reach = if is_phone { radius / 2.0 } else { radius - 2.0 }
  middles = List.filled_by(2 * crowd_size, i => place_of(tab, dot(i + 1)))

  for number in 1..2 * crowd_size by 2 {
    // A pointer lands on a whole pixel, so near a tie either dot may be the nearest.
    spot = middles[number - 1] + direction(360.0 * rng.float()) * reach * pixel * rng.float()
    tab.press("escape")
    click_at(tab, is_phone, spot)
    expect chosen(tab) is [hit]
      and middles.all(it => distance(spot, middles[hit - 1]) < distance(spot, it) + 1.5 * pixel)

    tab.press("escape")
    sharing = middles.count(it => distance(it, middles[number - 1]) < 3.0 * pixel)
    for _ in 0..sharing {
      if not chosen(tab).has(number) { click_middle(tab, is_phone, number) }
    }

    expect chosen(tab).has(number)
  }
}
