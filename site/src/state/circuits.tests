// Ovals that share track with a second loop, where cards, messages and Checks have to agree.
import json
import test_tabs { BrowserTab, css, wait }
import ../page_helpers { choose_ends, enter, open_checks, open_file, open_saved, pick_new, plan_in }
import ../rules/geometry { pose }
import ../rules/helpers {
  Gap, backward, build_on, entry_of, exit_of, forward, on_large_table, plan_of, put, stock,
}
import ../rules/layout { End, Kind, Layout, Quantity }
import ../rules/shapes { Arc, Hand }

with test_tabs

// V is a left switch and W a right one. Each has the same bend as Q.
fn switches(hand: Hand, owned: Quantity) -> Kind {
  name = if hand == :left { "V" } else { "W" }
  Kind { name, shape: :switch(hand, 400.0, Arc { radius: 400.0, sweep: 90.0 }), owned }
}

// An oval with a reversing loop across it, which share a joint that's 1.5 mm out. It has all but
// one straight, with the first W's straight leg chosen.
fn build(straights: Str) -> BrowserTab {
  var layout = Layout([switches(:right, 2)])
  _ = stock(edit layout, "Q Q Q Q {straights}")
  tab = open_saved(plan_of(layout))
  for way in ["taking its branch", "from its branch"] { tab.click("Add W switch, {way}") }
  for _ in 0..2 { tab.click("Add Q to the left") }
  tab.press("escape")
  tab.click("Loose end 3, on W")
  tab.click("Add S401.5")
  for _ in 0..2 { tab.click("Add Q to the right") }
  tab.click("Loose end 1, on W")
  tab
}

// What Checks says of each loop of one form, without its number and length.
fn listed(tab: BrowserTab, form: Str) -> List<Text> {
  open_checks(tab)
  tab.texts(css(".loop")).filter(it => it.starts_with(form)).map(it => it.cut_text(" m ").1 else "")
}

const closed = "The loop is closed, with"
const not_closed = "The two ends are joined, but the circuit isn't closed, with"

test "a card, its message and Checks all give the oval's own figures" {
  set_time_limit(120s)
  (number, run, at_b, gap, is_closed) = each(
    (1, "S400", "0.00", "1.50", true),
    (2, "S398.5", "1.50", "3.00", false),
    (3, "S401.5", "1.50", "0.00", true),
  )

  circuit = "{if is_closed { "Closed" } else { "Not closed" }} Gap {gap} mm Angle 0.00°"
  tab = build("S400 S398.5 S401.5 S401.5")
  tab.click("Loose end 2, on Q")
  cards = tab.texts(css(".closure"))
  expect cards.size == 3
    and cards[number - 1]
      == "1 piece Fits Lay it {run} Gap {at_b} mm Angle 0.00° Whole circuit {circuit}"

  tab.click("Lay suggestion {number}")
  expect tab.is_visible(
    "{if is_closed { closed } else { not_closed }} {gap} mm and 0.00° left over."
  )
  for visit in 0..3 {
    if visit == 1 { tab.reload() }
    if visit == 2 {
      file = json.encode(plan_in(tab))
      pick_new(tab, "N:")
      open_file(tab, file)
    }

    expect listed(tab, "Circuit") == [circuit] and tab.is_enabled("Run trains") == is_closed
    for ring in listed(tab, "Reversing loop") {
      expect ring.starts_with("Closed Gap 1.50 mm Angle 0.00°")
        or (run == "S400" and ring.starts_with("Closed Gap 0.00 mm Angle 0.00°"))
    }
  }
}

test "so do a swap's" {
  set_time_limit(120s)
  tab = build("S300 S401.5 S401.5")
  tab.click("Add S300")
  tab.click("Loose end 1, on Q")
  tab.click("Try swapping track")
  wait(1s)
  circuit = "Closed Gap 0.00 mm Angle 0.00°"
  expect tab.texts(css(".swap")) == [
    "Take up 1, lay 1 Swap it Take up at A S300 Lay from A S401.5 Gap 1.50 mm Angle 0.00° Whole circuit {circuit}",
  ]

  tab.click("Swap it, choice 1")
  expect tab.is_visible("{closed} 0.00 mm and 0.00° left over.")
  expect listed(tab, "Circuit") == [circuit] and tab.is_enabled("Run trains")
}

test "an exact oval isn't closed if one of its joints is beyond the tolerance, and says so" {
  set_time_limit(120s)
  tab = build("S401.5 S401.5")
  tab.click("Loose end 2, on Q")
  tab.click("Lay suggestion 1")
  enter(tab, "Gap allowed", "1")
  expect listed(tab, "Circuit") == [
    "Not closed Gap 0.00 mm Angle 0.00° One of its joints is out by 1.50 mm and 0.00°, which is more than you allow.",
  ]

  expect listed(tab, "Reversing loop").count(it => it.starts_with("Not closed Gap 1.50 mm")) == 2
  expect tab.is_disabled("Run trains")
}

test "so do a card and its message" {
  set_time_limit(120s)
  tab = build("S401.5 S401")
  tab.click("Loose end 2, on Q")
  enter(tab, "Gap allowed", "1")
  reason = "One of its joints is out by 1.50 mm and 0.00°, which is more than you allow."
  expect tab.texts(css(".closure")) == [
    "1 piece Fits Lay it S401 Gap 1.00 mm Angle 0.00° Whole circuit Not closed Gap 0.50 mm Angle 0.00° {reason}",
  ]

  tab.click("Lay suggestion 1")
  expect tab.is_visible("{not_closed} 0.50 mm and 0.00° left over. {reason}")
}

// ## A second loop on a closed oval

test "a passing loop can be closed, though the circuit by way of it isn't" {
  set_time_limit(120s)
  var layout = Layout([switches(:left, 1), switches(:right, 1)])
  (v, w) = (0, 1)
  first = put(edit layout, v, pose(1000.0, 1200.0, 0.0))
  side = stock(edit layout, "S1000").map(forward) + [backward(w)]
  w_entry = build_on(edit layout, exit_of(first), side)
  rest = stock(edit layout, "Q Q S1798.5 Q Q").map(forward)
  last = build_on(edit layout, w_entry, rest)
  expect layout.join(last, entry_of(first))
  siding = stock(edit layout, "Q S201.5").map(forward)
  from = build_on(edit layout, End { piece: first, port: :branch }, siding)
  _ = stock(edit layout, "Q")

  gap = Gap { plan: on_large_table(layout), from, to: End { ..w_entry, port: :branch } }
  tab = open_saved(gap.plan)
  choose_ends(tab, gap)
  expect tab.texts(css(".closure")) == [
    "1 piece Fits Lay it Q Gap 1.50 mm Angle 0.00° Whole circuit Not closed Gap 3.00 mm Angle 0.00°",
  ]

  tab.click("Lay suggestion 1")
  expect tab.is_visible("{not_closed} 3.00 mm and 0.00° left over.")
  verdict = "Closed Gap 1.50 mm Angle 0.00°"
  expect listed(tab, "Circuit 1") == [verdict] and listed(tab, "Passing loop 2") == [verdict]
  expect tab.count(css(".loop")) == 2 and tab.is_enabled("Run trains")
}

test "a card gives the whole loop, where its run completes no circuit" {
  set_time_limit(120s)
  var layout = Layout([switches(:right, 2)])
  _ = stock(edit layout, "S400 S401.5 S200 S200 S200 Q Q Q Q")
  tab = open_saved(on_large_table(layout))
  for straight in ["S400", "S401.5"] {
    tab.click("Add W switch, going straight on")
    for way in [straight, "Q to the right", "S200", "Q to the right"] { tab.click("Add {way}") }
  }

  for number in each([1, 2], [2, 1]) { tab.press_in("Loose end {number}, on W", "enter") }
  verdict = "Closed Gap 1.50 mm Angle 0.00°"
  expect tab.texts(css(".closure"))
    == ["1 piece Fits Lay it S200 Gap 0.00 mm Angle 0.00° Whole loop {verdict}"]

  tab.click("Lay suggestion 1")
  expect tab.is_visible("{closed} 1.50 mm and 0.00° left over.")
  expect listed(tab, "Circuit 1") == [verdict] and tab.count(css(".loop")) == 2
  expect listed(tab, "Reversing loop 2")
    == ["{verdict} On two-rail track, this needs insulated joints or it will short."]
}
