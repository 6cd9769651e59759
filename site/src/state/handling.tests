import test_tabs { BrowserTab, css, open_tab }
import ../page_helpers { drawn_at, enter, open_checks, open_saved, place_of, plan_in, spares }
import ../rules/geometry { Point, point, pose }
import ../rules/helpers { forward, lay_line, plan_of, stock }
import ../rules/layout { Kind }
import ../rules/plan { Plan }
import ../rules/sections { Joint }
import ../rules/shapes { Arc }
import ../rules/tabletop { Tabletop }

with test_tabs

fn plan_with(names: Str, spares: Str = "") -> Plan {
  var layout = Layout([])
  (first, last) = lay_line(edit layout, pose(1000.0, 1000.0, 0.0), names)
  _ = stock(edit layout, spares)
  if (Joint { near: first, far: last }).misfit(layout).gap <= 2 { expect layout.join(first, last) }
  Plan { ..plan_of(layout), table: Tabletop { width: 6000, depth: 6000 } }
}

// The oldest piece is selected.
fn open_selected(plan: Plan) -> BrowserTab {
  tab = open_saved(plan)
  tab.press("n")
  tab
}

// Where the ends that have these letters are, to the nearest millimeter.
fn lettered_ends(tab: BrowserTab) -> List<Point> {
  (layout, letters) = (plan_in(tab).layout, tab.texts(css(".loose-end")))
  ["A", "B"].map(letter => {
    at = layout.end_pose(layout.loose_ends()[letters.find(letter) else panic("it isn't chosen")]).at
    point(at.x.round(), at.y.round())
  })
}

test "Mirror keeps the piece selected, and either Undo or M brings the first line back" {
  tab = open_selected(plan_with("S200 Q"))
  tab.click("Mirror")
  expect drawn_at(tab, 1600, 1000, 180) and drawn_at(tab, 1000, 1400, 270)
  expect place_of(tab, ".piece.selected") == point(1600.0, 1000.0)
  if each(true, false) {
    tab.click("Undo")
    expect tab.is_disabled("Undo")
  } else {
    tab.press("m")
  }

  expect drawn_at(tab, 1000, 1000, 0) and drawn_at(tab, 1200, 1000, 0)
  expect place_of(tab, ".piece.selected") == point(1000.0, 1000.0)
}

test "with nothing selected, M does nothing" {
  tab = open_tab("/")
  tab.press("m")
  expect tab.is_disabled("Undo") and tab.stored(:local, "plan") is none
}

test "a mirrored loop has the same figures, and stays joined though it isn't closed" {
  tab = open_selected(plan_with("Q Q S300 Q Q S301"))
  open_checks(tab)
  expect tab.texts(css(".loop")) == ["Circuit 1 3.11 m Closed Gap 1.00 mm Angle 0.00°"]
  tab.click("Mirror")
  expect tab.texts(css(".loop")) == ["Circuit 1 3.11 m Closed Gap 1.00 mm Angle 0.00°"]

  tab.click("Close a gap")
  enter(tab, "Gap allowed", "0.5")
  tab.click("Mirror")
  open_checks(tab)
  expect tab.texts(css(".loop")) == ["Circuit 1 3.11 m Not closed Gap 1.00 mm Angle 0.00°"]
  expect tab.count(css(".loose-end")) == 0
}

test "A, B and the padlock go with their track, and the suggestion bends the other way" {
  tab = open_selected(plan_with("S300 Q Q S300 Q", spares: "Q"))
  tab.click("Keep this piece")
  for end in ["Loose end 2, on Q", "Loose end 1, on S300"] { tab.press_in(end, "enter") }
  tab.click("Mirror")
  expect lettered_ends(tab) == [point(1700.0, 1400.0), point(1300.0, 1000.0)]
  tab.click("Undo")
  expect lettered_ends(tab) == [point(600.0, 1400.0), point(1000.0, 1000.0)]
  tab.click("Redo")
  expect lettered_ends(tab) == [point(1700.0, 1400.0), point(1300.0, 1000.0)]

  expect tab.count(css(".kept")) == 1 and place_of(tab, ".kept") == point(1150.0, 1000.0)
  expect tab.texts(css(".closure")) == ["1 piece Fits Lay it Q Gap 0.00 mm Angle 0.00°"]
  expect tab.name_of(css(".step [role=img]")) == "to the left"
  tab.click("Lay suggestion 1")
  expect tab.is_visible("The loop is closed, with 0.00 mm and 0.00° left over.")
}

test "A and B change places on an arch that's its own mirror image, as a step to undo" {
  var layout = Layout([])
  _ = lay_line(edit layout, pose(1000.0, 1000.0, 315.0), "Q")
  tab = open_selected(plan_of(layout))
  for end in ["Loose end 1, on Q", "Loose end 2, on Q"] { tab.press_in(end, "enter") }
  tab.press("m")
  expect lettered_ends(tab) == [point(1566.0, 1000.0), point(1000.0, 1000.0)]
  tab.click("Undo")
  expect lettered_ends(tab) == [point(1000.0, 1000.0), point(1566.0, 1000.0)]
}

fn beside_lone_straight(x: F64) -> BrowserTab {
  var plan = plan_with("S200 Q")
  _ = lay_line(edit plan.layout, pose(x, 1000.0, 0.0), "S200")
  open_selected(plan)
}

test "ends that meet after mirroring stay loose, and can then be joined" {
  tab = beside_lone_straight(1600.0)
  tab.click("Mirror")
  expect tab.count(css(".loose-end")) == 4 and drawn_at(tab, 1600, 1000, 0)
  for end in ["Loose end 1, on S200", "Loose end 3, on S200"] { tab.press_in(end, "enter") }
  expect lettered_ends(tab) == [point(1600.0, 1000.0), point(1600.0, 1000.0)]
  expect tab.texts(css(".closure button")) == ["Join it"]
}

test "mirroring may run into other track, which stays where it is" {
  tab = beside_lone_straight(1450.0)
  open_checks(tab)
  expect tab.count(css(".alert, .scrape")) == 0
  tab.click("Mirror")
  expect tab.texts(css(".alert")) == ["Track runs into other track in 1 place."]
  expect drawn_at(tab, 1450, 1000, 0)
}

test "the example is mirrored with its gap and its findings, and stays so after a reload" {
  set_time_limit(120s)
  tab = open_tab("/")
  box = spares(tab)
  tab.press(each("n", "p"))
  tab.click("Mirror")
  expect lettered_ends(tab) == [point(2301.0, 782.0), point(2199.0, 258.0)]
  expect tab.is_visible("They're 533.51 mm and 75.00° apart.") and spares(tab) == box
  expect tab.texts(css(".closure"))[0]
    == "5 pieces Fits Lay it R2 R1 R2 ¼ R2 ¼ S62 Gap 1.61 mm Angle 0.00°"
  expect tab.count(css(`.closure:first-child [aria-label="to the left"]`)) == 4

  open_checks(tab)
  expect tab.texts(css(".loop .badge")) == ["Closed"] and tab.count(css(".scrape")) == 1
  expect tab.is_visible("Nothing hangs over the edge or runs into other track.")

  mirrored = plan_in(tab)
  tab.reload()
  expect plan_in(tab) == mirrored and mirrored != workbench.first_visit.plan
}

test "a section isn't mirrored until the box has its switches, and the page says what's needed" {
  var plan = plan_with("W S200 W")
  plan.layout.add_kind(Kind { name: "V", shape: plan.layout.kinds[0].shape.mirrored(), owned: 1 })
  tab = open_selected(plan)
  tab.click("Mirror")
  expect tab.is_visible(
    "This section can't be mirrored. Your box needs 1 more left switch of the same size as “W”."
  )
  expect tab.is_disabled("Undo") and plan_in(tab) == plan

  tab.click("Table and box")
  enter(tab, "V owned", "2")
  tab.click("Done")
  tab.click("Mirror")
  expect spares(tab) == "×2 ×0 ×0" and tab.texts(css(".piece-tools strong")) == ["V"]
}

test "every kind of switch that's lacking is named" {
  var plan = plan_with("W W")
  arc = Arc { radius: 900.0, sweep: 15.0 }
  plan.layout.add_kind(Kind { name: "Long", shape: :switch(:left, 240.0, arc), owned: 1 })
  long = plan.layout.kinds.keys()[1]
  expect plan.extend(plan.layout.loose_ends()[0], forward(long)) is not none
  tab = open_selected(plan)
  tab.press("m")
  expect tab.is_visible(
    "This section can't be mirrored. Your box needs 2 more left switches of the same size as “W”, and 1 more right switch of the same size as “Long”."
  )
}

test "Help explains Mirror, and lists its key" {
  tab = open_tab("/")
  tab.click("Help")
  expect tab.has_text(css("dialog ol"), "press “Mirror”")
  expect tab.is_visible("Mirror it, left for right")
}
