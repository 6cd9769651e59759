import json
import test_tabs { BrowserTab, becomes_true, css, open_tab, wait }
import ../page_helpers {
  choose_ends, enter, open_checks, open_file, open_saved, pick_new, place_of, plan_in, spares,
}
import ../rules/fit { Tolerance }
import ../rules/geometry { point, pose }
import ../rules/helpers { Gap, lay_line, on_large_table, stock }
import ../rules/layout { Layout }
import ../rules/swap_cases { by_the_edge, one_line, two_lines, walled_off }

with test_tabs

const ask = "Try swapping track"
const no_swap = "No swap of up to three pieces closes this gap."
const first_swap = "Swap it, choice 1"

fn short_oval() -> Gap { one_line("Q Q S300 Q Q S200", "S150 S150") }

const short_oval_card =
  "Take up 1, lay 2 Swap it Take up at A S200 Lay from A S150 S150 Gap 0.00 mm Angle 0.00°"

fn try_swapping(tab: BrowserTab) {
  tab.click(ask)
  expect tab.is_visible("Looking for swaps…")
  expect becomes_true(1s, () => not tab.is_visible("Looking for swaps…"))
}

fn asked(gap: Gap) -> BrowserTab {
  tab = open_saved(gap.plan)
  choose_ends(tab, gap)
  try_swapping(tab)
  tab
}

fn cards(tab: BrowserTab) -> List<Text> { tab.texts(css(".swap")) }

test "asking changes nothing, a swap closes the loop, and one Undo takes it all back" {
  tab = asked(short_oval())
  expect tab.texts(css(".alert")) == ["No run of up to 6 spare pieces joins them."]
  expect cards(tab) == [short_oval_card] and tab.count(css(".closure")) == 0
  expect tab.is_disabled("Undo") and plan_in(tab) == short_oval().plan

  tab.click(first_swap)
  expect tab.is_visible("The loop is closed, with 0.00 mm and 0.00° left over.")
  expect spares(tab) == "×0 ×0 ×1 ×0" and tab.count(css(".loose-end")) == 0

  tab.click("Undo")
  expect tab.is_disabled("Undo") and plan_in(tab) == short_oval().plan
  expect tab.texts(css(".loose-end")) == ["B", "A"] and cards(tab) == []
}

test "a card names the pieces at each end, nearest the gap first" {
  tab = asked(one_line("S100 Q Q S500 Q Q S120 S110", "S501"))
  expect cards(tab) == [
    "Take up 3, lay 1 Swap it Take up at A S110 S120 Take up at B S100 Lay from A S501 Gap 1.00 mm Angle 0.00°",
  ]
}

// As `one_line`, but from (1500, 500) on a table of 4,000 × 3,000 mm.
fn line_on_large_table(names: Str, in_box: Str) -> Gap {
  var layout = Layout([])
  (to, from) = lay_line(edit layout, pose(1500.0, 500.0, 0.0), names)
  _ = stock(edit layout, in_box)
  Gap { plan: on_large_table(layout), from, to }
}

test "a swap that lays nothing says so, and closes the loop" {
  tab = asked(line_on_large_table("Q Q S200 Q Q S200 S50", ""))
  expect cards(tab) == [
    "Take up 1, lay 0 Swap it Take up at A S50 Lay from A Nothing, since the ends meet Gap 0.00 mm Angle 0.00°",
  ]

  tab.click(first_swap)
  expect tab.is_visible("The loop is closed, with 0.00 mm and 0.00° left over.")
  expect tab.texts(css(".compartment .label")) == ["Q ×0", "S200 ×0", "S50 ×1"]
  expect tab.is_visible("There's no gap to close. It takes two loose ends.")
}

test "near misses get a heading only once there are swaps above them" {
  gap = line_on_large_table("Q Q S300 Q Q S200", "S95 S150 S150")
  near_miss = "1 piece Near miss Lay it S95 Gap 5.00 mm Angle 0.00°"
  listing = css(".swap, aside h3, .closure")
  tab = open_saved(gap.plan)
  choose_ends(tab, gap)
  expect tab.texts(listing) == [near_miss]
  try_swapping(tab)
  expect tab.texts(listing) == [short_oval_card, "With spare pieces alone", near_miss]
}

test "each of four cards makes its own swap" {
  (number, left) =
    each((1, "×1 ×0 ×0 ×0 ×1"), (2, "×1 ×0 ×0 ×0 ×1"), (3, "×1 ×0 ×0 ×1 ×0"), (4, "×1 ×0 ×0 ×1 ×0"))
  gap = one_line("S100 Q Q S500 Q Q S100", "S400 S401")
  tab = asked(gap)
  expect tab.texts(css(".swap dl")) == [
    "Take up at A S100 Lay from A S400",
    "Take up at B S100 Lay from A S400",
    "Take up at A S100 Lay from A S401",
    "Take up at B S100 Lay from A S401",
  ]

  tab.click("Swap it, choice {number}")
  expect spares(tab) == left
  expect plan_in(tab).layout.pieces.has(gap.to.piece) == (number is 1 | 3)
}

test "a swap between two lines says that they're joined" {
  var gap = by_the_edge()
  _ = lay_line(edit gap.plan.layout, pose(1550.0, 165.0, 0.0), "S300")
  tab = asked(gap)
  tab.click(first_swap)
  expect tab.is_visible("The two ends are joined.")
}

test "it's offered where every run that's within the tolerance is blocked" {
  var gap = two_lines(
    (pose(1000.0, 60.0, 0.0), "S300 S100"),
    (pose(2200.0, 60.0, 0.0), "S200"),
    "S900 R R R R",
  )
  _ = lay_line(edit gap.plan.layout, pose(1650.0, 165.0, 0.0), "S300")
  tab = asked(gap)
  expect tab.texts(css(".closure .badge")) == ["Leaves the table"]
  expect tab.texts(css(".swap dl")) == ["Take up at A S100 Lay from A S900"]
}

test "the answer goes when the plan or the ends change, and doesn't come back with them" {
  set_time_limit(120s)
  tab = asked(short_oval())
  tab.press("n")
  expect cards(tab) == [short_oval_card]

  change = each(0..4)
  match change {
    0 => tab.press("d")
    1 => enter(tab, "Gap allowed", "3")
    2 => tab.click("Loose end 1, on Q")
    else => tab.store(:local, "plan", json.encode(one_line("Q Q S300 Q Q S200", "").plan))
  }

  expect cards(tab) == []
  if change < 2 { tab.click("Undo") }
  if change == 2 { tab.click("Loose end 1, on Q") }
  expect cards(tab) == [] and tab.is_visible(ask) == (change < 3)
}

test "a kept piece stops a swap, after a reload or Open too, until it has been in the box" {
  set_time_limit(120s)
  tab = asked(short_oval())
  tab.press("p")
  tab.click("Keep this piece")
  expect cards(tab) == [] and not tab.is_visible(no_swap)
  try_swapping(tab)
  expect tab.is_visible(no_swap)

  if each(false, true) {
    tab.reload()
  } else {
    file = json.encode(plan_in(tab))
    pick_new(tab, "N:")
    open_file(tab, file)
  }

  choose_ends(tab, short_oval())
  try_swapping(tab)
  expect tab.is_visible(no_swap)

  for key in ["escape", "p", "delete"] { tab.press(key) }
  tab.click("Add S200")
  tab.click("Loose end 1, on Q")
  try_swapping(tab)
  expect cards(tab) == [short_oval_card]
}

test "the example needs a swap only once the gap allowed is a millimeter" {
  set_time_limit(120s)
  tab = open_tab("/")
  expect not tab.is_visible(ask)
  enter(tab, "Gap allowed", "1")
  suggested = tab.texts(css(".closure"))
  try_swapping(tab)
  expect tab.texts(css(".closure")) == suggested
  expect cards(tab)[0]
    == "Take up 2, lay 5 Swap it Take up at B R2 R9 Lay from A R2 R2 R3 R3 S107 Gap 0.01 mm Angle 0.00°"
  expect tab.count(css(`.swap:first-child [aria-label="to the right"]`)) == 4

  tab.click(first_swap)
  open_checks(tab)
  expect tab.texts(css(".badge.success")) == ["Closed", "Closed"]
}

// ## Stopping

const stop = "Stop looking"

const stopped_empty =
  "The search was stopped before it had tried everything, and had found no swap."

test "a long search can be stopped, and then says that it didn't try everything" {
  set_time_limit(120s)
  var gap = walled_off()
  gap.plan.tolerance = each(Tolerance { gap: 2, angle: 1 }, Tolerance { gap: 20, angle: 10 })
  tab = open_saved(gap.plan)
  choose_ends(tab, gap)
  tab.click(ask)
  wait(100ms)
  expect tab.is_visible("Looking for swaps…")
  tab.click(stop)
  wait(10s)
  expect tab.texts(css(".swaps")) == [stopped_empty] and tab.is_focused(ask)
  expect tab.is_disabled("Undo") and plan_in(tab) == gap.plan
}

test "wherever it's stopped, it lists what it had found, and never says that there's no swap" {
  set_time_limit(120s)
  tab = open_saved(short_oval().plan)
  choose_ends(tab, short_oval())
  stopped_with_one =
    "The search was stopped before it had tried everything, so there may be better swaps."

  // In a test, each step of the search takes 10 ms.
  var seen = List<Text>()
  for steps in 0..100 {
    tab.click(ask)
    wait(10ms * steps)
    if not tab.is_visible(stop) { break }
    expect cards(tab) == []
    tab.click(stop)
    wait(1s)
    seen.push(tab.texts(css(".swaps"))[0])
  }

  expect Set.of(seen).keys() == [stopped_empty, "{stopped_with_one} {short_oval_card}"]
  expect tab.texts(css(".swaps")) == [short_oval_card]
}

test "a change to the plan ends a search, and nothing comes of it later" {
  tab = open_saved(short_oval().plan)
  choose_ends(tab, short_oval())
  tab.click(ask)
  wait(30ms)
  for key in ["n", "d", "ctrl+z"] { tab.press(key) }
  wait(1s)
  expect tab.count(css(".swaps > *")) == 0
  try_swapping(tab)
  expect cards(tab) == [short_oval_card]
}

// ## On the table

test "the swap that's pointed at or focused on is drawn, with a cross on what would go" {
  tab = asked(one_line("S100 Q Q S500 Q Q S100", "S400 S401"))
  expect tab.count(css(".going")) == 0 and tab.count(css(".suggested")) == 0

  by_pointer = each(true, false)
  for (number, run_starts, cross) in [(1, 2600.0, 2650.0), (4, 2700.0, 3050.0)] {
    button = "Swap it, choice {number}"
    if by_pointer { tab.hover(button) } else { tab.focus(button) }
    expect place_of(tab, ".suggested") == point(run_starts, 1000.0)
    expect (place_of(tab, ".going") - point(cross, 1000.0)).length() < 0.001
    expect tab.count(css(".faded")) == 1 and tab.count(css(".previewed")) == 1
  }

  expect tab.name_of(css(".going")) == "Would be taken up: S100"
  tab.click(first_swap)
  expect tab.count(css(".going, .faded, .suggested")) == 0
}

test "a swap and a suggestion take turns on the table" {
  set_time_limit(120s)
  tab = open_tab("/")
  enter(tab, "Gap allowed", "1")
  try_swapping(tab)
  tab.hover(first_swap)
  expect tab.count(css(".going")) == 2 and tab.count(css(".suggested")) == 5
  expect tab.count(css(".misses, .closure.previewed")) == 0
  tab.hover("Lay suggestion 2")
  expect tab.count(css(".going, .swap.previewed")) == 0 and tab.count(css(".misses")) == 4
}

test "when the swaps go, the suggestion that was last pointed at is drawn again" {
  set_time_limit(120s)
  gap = one_line("Q Q S300 Q Q S200", "S95 S90 S150 S150")
  tab = asked(gap)
  tab.focus("Lay suggestion 2")
  tab.focus(first_swap)
  expect tab.texts(css(".previewed .step")) == ["S200", "S150", "S150"]

  // The same swap is listed again, and isn't drawn until it's pointed at again.
  if each(true, false) { enter(tab, "Gap allowed", "3") }
  try_swapping(tab)
  expect cards(tab) == [short_oval_card] and tab.texts(css(".previewed .step")) == ["S90"]
  expect tab.count(css(".going")) == 0 and tab.count(css(".suggested")) == 1
}

test "a cross on a short piece isn't hidden by the marker on its loose end" {
  set_time_limit(120s)
  tab = asked(one_line("Q Q S500 Q Q S100", "S500"))
  tab.resize(each(1280, 390), 800)
  tab.focus(first_swap)
  cross = tab.bounding_box(css(".going circle"))
  marker = tab.bounding_box(css(`[aria-label="Loose end 2, on S100"] .disc`))
  expect cross.y >= marker.y + marker.height
}

test "the cards fit a phone" {
  set_time_limit(120s)
  tab = asked(one_line("S50 Q Q S1200 Q Q S120 S110", "W W W W W W"))
  tab.resize(320, 700)
  expect tab.count(css(".swap .step")) == 9
  expect not tab.overflows_horizontally(css("html"))
}
