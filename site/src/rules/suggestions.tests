import random
import ./building { take_up }
import ./drawn_gaps {
  gap_by_edge, gap_with_long_arms, hemmed_in_gap, random_gap, random_gap_in_loop, shallow_switch,
  sharper_switch,
}
import ./fit { Tolerance }
import ./geometry { Pose, pose }
import ./helpers {
  Gap, backward, build_on, empty_table, entry_of, exit_of, fork, forward, found_by_checks, line,
  long, plan_of, put, quarter, short, unfinished_oval,
}
import ./layout { Kind, Layout, Quantity }
import ./loops { find_loops }
import ./obstacles { Obstacle }
import ./outcome { outcome_of }
import ./overlaps { find_overlaps }
import ./sections { Joint }
import ./shapes { Arc, Length, Shape }
import ./starter_boxes { StarterBox }
import ./tabletop { Tabletop, overhanging }

fn gap_in_oval() -> (Plan, End, End) {
  layout = unfinished_oval()
  [first, last] = layout.loose_ends() else panic("it has two loose ends")
  (plan_of(layout), last, first)
}

// Two straights, with the second `gap` beyond the first and turned by `angle`.
fn two_straights(gap: F64, angle: F64) -> (Plan, End, End) {
  var layout = empty_table()
  a = put(edit layout, long, pose(100.0, 500.0, 0.0))
  b = put(edit layout, long, pose(300.0 + gap, 500.0, angle))
  (plan_of(layout), exit_of(a), entry_of(b))
}

fn summary(plan: Plan, from: End, to: End) -> List<Text> {
  suggest(plan, from, to).closures.map(it => {
    names = it.parts().map(kind => plan.layout.kinds[kind].name).join(" ")
    "{names}: {it.misfit.gap} {it.misfit.angle} {if it.fits { "fits" } else { "misses" }}"
  })
}

test "the shortest come first, and plain track before a switch" {
  (plan, from, to) = gap_in_oval()
  expect summary(plan, from, to)
    == ["Long: 0.00 0.00 fits", "Fork: 0.00 0.00 fits", "Short Short: 1.00 0.00 fits"]
}

test "pieces that are already on the table aren't offered" {
  var (plan, from, to) = gap_in_oval()
  expect plan.layout.set_owned(long, 1) and plan.layout.set_owned(fork, 0)
  expect summary(plan, from, to) == ["Short Short: 1.00 0.00 fits"]
  expect plan.layout.set_owned(short, 1)
  expect summary(plan, from, to) == []
}

test "laying a closure that fits closes the loop, with the error that it showed" {
  var (plan, from, to) = gap_in_oval()
  closure = suggest(plan, from, to).closures[each(0..3)]
  expect closure.lay(edit plan.layout, plan.tolerance) is not none
  expect find_loops(plan.layout, plan.tolerance).map(it => (it.is_closed, it.misfit))
    == [(true, closure.misfit)]
}

test "a near miss is laid, but isn't joined" {
  var (plan, from, to) = two_straights(99.5, 3.0)
  expect summary(plan, from, to) == ["Short: 0.00 3.00 misses"]
  closure = suggest(plan, from, to).closures[0]
  expect closure.lay(edit plan.layout, plan.tolerance) is some(tip) and plan.layout.is_loose(tip)
  expect plan.layout.is_loose(to) and plan.layout.spare(short) == 3
}

test "ends that already meet need no pieces, right up to the widest tolerance" {
  var (plan, from, to) = two_straights(20.0, 10.0)
  plan.tolerance = Tolerance { gap: 20, angle: 10 }
  expect summary(plan, from, to) == [": 20.00 10.00 fits"]
}

test "the two ends of one tiny piece aren't offered to each other" {
  var layout = Layout([Kind { name: "Tiny", shape: :straight(1.0), owned: 1 }])
  tiny = put(edit layout, 0, pose(100.0, 100.0, 0.0))
  expect summary(plan_of(layout), exit_of(tiny), entry_of(tiny)) == []
}

test "a closure that's in trouble says why, and comes after those that aren't" {
  var (plan, from, to) = two_straights(200.0, 0.0)
  obstacle = each(Obstacle.table_edge, :other_track)
  match obstacle {
    :table_edge => {
      plan.table.depth = 600
      sections.slide(edit plan.layout, [from.piece, to.piece], geometry.point(0.0, -200.0))
    }
    :other_track => for y in [300.0, 700.0] {
      _ = line(edit plan.layout, pose(100.0, y, 0.0), [long; 3])
    }
  }

  found = suggest(plan, from, to).closures.map(it => (it.parts()[0], it.obstacle))
  expect found == [(long, none), (short, none), (fork, some(obstacle))]
}

test "a crowded box still yields a closure of six at the very edge of the tolerance" {
  var (plan, from, to) = two_straights(1202.0, 1.0)
  for i in 0..50 {
    plan.layout.add_kind(Kind { name: "Filler", shape: :straight(F64(i + 20)), owned: 6 })
  }

  expect plan.layout.set_owned(fork, 0) and Chains(plan.layout).is_crowded(6)
  expect summary(plan, from, to) == ["Long Long Long Long Long Long: 2.00 1.00 fits"]
}

test "a longer closure is listed after four short ones only if it fits better" {
  var (plan, from, to) = two_straights(199.0, 0.0)
  for extra in [0.2, 0.4, 0.6, 0.8] {
    plan.layout.add_kind(Kind { name: "Near", shape: :straight(199.0 + extra), owned: 1 })
  }

  for length in [100.0, 33.0] {
    plan.layout.add_kind(Kind { name: "Bit", shape: :straight(length), owned: 3 })
  }

  expect plan.layout.set_owned(short, 0)
  gaps = suggest(plan, from, to).closures.map(it => "{it.steps.size}: {it.misfit.gap}")
  expect gaps == ["1: 0.20", "1: 0.40", "1: 0.60", "2: 1.00", "4: 0.00"]
}

test "runs that turn a full circle don't crowd out the only one that doesn't" {
  // In 64 ways, four curves and the two long straights make an oval that ends 200 mm further on.
  curves = [100.0, 100.1].map(radius => Kind {
    name: "Tight",
    shape: :curve(Arc { radius, sweep: 90.0 }),
    owned: 4,
  })

  var layout = Layout([straights(3, 500.0), straights(1, 700.0), straights(6, 33.1)] + curves)
  from = exit_of(put(edit layout, 0, pose(500.0, 500.0, 0.0)))
  to = entry_of(put(edit layout, 0, pose(1200.0, 500.0, 0.0)))
  expect verdicts(plan_of(layout), from, to) == ["6: 1.40 0.00 fits"]
}

test "a run that turns nearly a full circle is offered, to the left or the right" {
  curves = [6.0, 59.0].map(sweep => Kind {
    name: "Curve",
    shape: :curve(Arc { radius: 400.0, sweep }),
    owned: 6,
  })

  var layout = Layout(curves)
  sliver = put(edit layout, 0, pose(1000.0, 100.0, 0.0))
  (from, to) = each((exit_of(sliver), entry_of(sliver)), (entry_of(sliver), exit_of(sliver)))
  expect verdicts(plan_of(layout), from, to) == ["6: 0.00 0.00 fits"]
}

test "the two ends of one straight are joined by the rest of an oval" {
  var layout = empty_table()
  back = put(edit layout, long, pose(800.0, 100.0, 0.0))
  (from, to) = each((exit_of(back), entry_of(back)), (entry_of(back), exit_of(back)))
  expect summary(plan_of(layout), from, to).first()
    == "Long Quarter Quarter Quarter Quarter: 0.00 0.00 fits"
}

// ## Whether a run hits other track

fn straights(owned: Quantity, length: Length) -> Kind {
  Kind { name: "Straight", shape: :straight(length), owned }
}

fn quarters(owned: Quantity) -> Kind {
  Kind { name: "Quarter", shape: :curve(Arc { radius: 400.0, sweep: 90.0 }), owned }
}

// Each suggestion's number of pieces, what it leaves over, and how it's judged.
fn verdicts(plan: Plan, from: End, to: End) -> List<Text> {
  suggest(plan, from, to).closures.map(it => {
    verdict = if it.fits { it.obstacle?.name else "fits" } else { "misses" }
    "{it.steps.size}: {it.misfit.gap} {it.misfit.angle} {verdict}"
  })
}

fn with_best_laid(plan: Plan, from: End, to: End) -> Plan {
  var laid = plan
  expect suggest(plan, from, to).closures[0].lay(edit laid.layout, plan.tolerance) is not none
  laid
}

// How many places Checks would report.
fn overlap_count(plan: Plan) -> Int { find_overlaps(plan.layout, plan.scale).size }

// A switch, with a gap of one 200 mm straight between its branch and the next straight.
fn gap_at_branch(shape: Shape) -> (Plan, End, End) {
  var layout = Layout([straights(3, 200.0), Kind { name: "Switch", shape, owned: 1 }])
  branch = End { piece: put(edit layout, 1, pose(500.0, 500.0, 0.0)), port: :branch }
  beside = build_on(edit layout, branch, [forward(0)])
  beyond = build_on(edit layout, beside, [forward(0)])
  take_up(edit layout, [beside.piece])
  (plan_of(layout), branch, entry_of(beyond.piece))
}

// An oval that lacks 200 mm, with 5 mm allowed and only `spares` left in the box.
fn oval_with(spares: [Kind]) -> (Plan, End, End) {
  var plan = plan_of(Layout([quarters(4), straights(1, 200.0)] + spares))
  plan.tolerance.gap = 5
  (first, last) = line(edit plan.layout, pose(1000.0, 100.0, 0.0), [0, 0, 1, 0, 0])
  (plan, last, first)
}

test "a straight fits onto a switch's branch, whichever end is chosen first" {
  (plan, branch, other) = gap_at_branch(each(shallow_switch, sharper_switch))
  (from, to) = each((branch, other), (other, branch))
  expect verdicts(plan, from, to) == ["1: 0.00 0.00 fits"]
  expect overlap_count(with_best_laid(plan, from, to)) == 0
}

test "a run that's a little long fits, as one that's a little short does" {
  (plan, a, b) = oval_with([straights(1, each(195.5, 204.5))])
  (from, to) = each((a, b), (b, a))
  expect verdicts(plan, from, to) == ["1: 4.50 0.00 fits"]
  laid = with_best_laid(plan, from, to)
  expect find_loops(laid.layout, laid.tolerance).map(it => it.is_closed) == [true]
  expect overlap_count(laid) == 0
}

test "a run that's a little long comes before one of more pieces" {
  (plan, from, to) = oval_with([straights(1, 204.5), straights(2, 100.0)])
  expect verdicts(plan, from, to) == ["1: 4.50 0.00 fits", "2: 0.00 0.00 fits"]
}

test "a full box doesn't crowd out a run that's a little long" {
  (plan, from, to) = oval_with([204.5, 40.0, 50.0, 60.0, 100.0].map(it => straights(6, it)))
  expect verdicts(plan, from, to)
    == ["1: 4.50 0.00 fits", "2: 0.00 0.00 fits", "3: 0.00 0.00 fits", "3: 0.00 0.00 fits"]
}

test "a run that's too long for the tolerance is a near miss, and isn't joined" {
  (plan, from, to) = oval_with([straights(1, 205.5)])
  expect verdicts(plan, from, to) == ["1: 5.50 0.00 misses"]
  expect with_best_laid(plan, from, to).layout.is_loose(to)
}

test "a near miss that overlaps the far end comes after one that stops short" {
  (plan, from, to) = oval_with([straights(1, 205.5), straights(1, 190.0)])
  expect verdicts(plan, from, to) == ["1: 10.00 0.00 misses", "1: 5.50 0.00 misses"]
}

test "a run hits track that lies across the gap" {
  var (plan, a, b) = two_straights(200.0, 0.0)
  _ = put(edit plan.layout, long, pose(400.0, 400.0, 90.0))
  for (kind, owned) in [(long, 4), (short, 0), (quarter, 0), (fork, 0)] {
    expect plan.layout.set_owned(kind, owned)
  }

  (from, to) = each((a, b), (b, a))
  expect verdicts(plan, from, to) == ["1: 0.00 0.00 other_track"]
}

test "a run hits a siding that ends against its side" {
  var (plan, a, b) = two_straights(200.0, 0.0)
  _ = put(edit plan.layout, long, pose(400.0, 510.0, 90.0))
  expect plan.layout.set_owned(short, 0) and plan.layout.set_owned(fork, 0)
  (from, to) = each((a, b), (b, a))
  expect overlap_count(with_best_laid(plan, from, to)) == 1
  expect verdicts(plan, from, to) == ["1: 0.00 0.00 other_track"]
}

test "a run hits the track that laying it would pull it into" {
  // The older section stays where it is, so the run moves 1.5 mm toward the stray piece.
  var layout = Layout([straights(3, 200.0), straights(1, 100.0)])
  older = put(edit layout, 0, pose(500.0, 501.5, 0.0))
  newer = put(edit layout, 0, pose(100.0, 500.0, 0.0))
  _ = put(edit layout, 1, pose(350.0, 530.0, 0.0))
  (plan, from, to) = (plan_of(layout), exit_of(newer), entry_of(older))
  expect overlap_count(with_best_laid(plan, from, to)) == 1
  expect verdicts(plan, from, to) == ["1: 1.50 0.00 other_track"]
}

test "the straight that would finish a figure of eight hits the other one" {
  var layout = Layout([quarters(6), straights(2, 800.0)])
  (first, middle) = line(edit layout, pose(1500.0, 600.0, 270.0), [0, 0, 0, 1])
  last = build_on(edit layout, middle, [backward(0); 3])
  (from, to) = each((first, last), (last, first))
  expect verdicts(plan_of(layout), from, to) == ["1: 0.00 0.00 other_track"]
}

test "a run hits the very piece that it starts from or ends on, if it crosses it" {
  var layout = Layout([quarters(3), straights(2, 800.0), straights(1, 200.0)])
  crossed = exit_of(put(edit layout, 1, pose(500.0, 800.0, 0.0)))
  beyond = entry_of(put(edit layout, 2, pose(900.0, 400.0, 270.0)))
  (from, to) = each((crossed, beyond), (beyond, crossed))
  expect verdicts(plan_of(layout), from, to) == ["4: 0.00 0.00 other_track"]
  expect overlap_count(with_best_laid(plan_of(layout), from, to)) == 1
}

test "a run is said to hit other track just when Checks finds that once it's laid" (seed: u32) {
  var rng = random.new(seed)
  Gap { plan, from, to, .. } = random_gap(edit rng)
  for closure in suggest(plan, from, to).closures {
    if closure.fits { expect closure.obstacle == found_by_checks(plan, closure) }
  }
}

test "so is a run that closes a loop, which is left with the error that was shown" (seed: u32) {
  var rng = random.new(seed)
  Gap { plan, from, to, .. } = random_gap_in_loop(edit rng)
  for closure in suggest(plan, from, to).closures {
    if not closure.fits { continue }
    expect closure.obstacle == found_by_checks(plan, closure)

    var laid = copy plan.layout
    tip = closure.lay(edit laid, plan.tolerance) else panic("it can't be laid")
    expect outcome_of(plan.layout, laid, Joint { near: tip, far: to }, plan.tolerance)
        is :completed(ring)
      and ring.is_closed
      and ring.misfit == closure.misfit
  }
}

// ## Whether a run leaves the table

test "a run is on or off the table by where laying it would pull it" {
  // Sleepers reach 14.5 mm to each side, and the run moves into line with the older piece.
  (older_y, newer_y, verdict) = each((14.0, 15.0, "table_edge"), (15.0, 14.0, "fits"))
  var layout = Layout([straights(3, 200.0)])
  older = put(edit layout, 0, pose(500.0, older_y, 0.0))
  newer = put(edit layout, 0, pose(100.0, newer_y, 0.0))
  expect verdicts(plan_of(layout), exit_of(newer), entry_of(older)) == ["1: 1.00 0.00 {verdict}"]
}

test "a run is said to leave the table just when Checks finds that once it's laid" (seed: u32) {
  var rng = random.new(seed)
  Gap { plan, from, to, .. } = gap_by_edge(edit rng)
  for closure in suggest(plan, from, to).closures {
    if closure.fits { expect closure.obstacle == found_by_checks(plan, closure) }
  }
}

// ## Finding a run that's clear

test "five straights are found along an edge, where all the closer runs are blocked" {
  var plan = StarterBox.ho.plan()
  from = exit_of(put(edit plan.layout, 0, pose(100.0, 40.0, 0.0)))
  to = entry_of(put(edit plan.layout, 0, pose(339.07 + 1189.0, 40.0, 0.0)))
  _ = line(edit plan.layout, pose(100.0, 101.88, 0.0), [1; 7])

  // Four of 239.07 mm and one of 230.93 mm come to 1,187.21 mm.
  expect verdicts(plan, from, to)[0] == "5: 1.79 0.00 fits"
}

test "if a clear run was taken up, the first suggestion is clear and no longer" (seed: u32) {
  set_time_limit(120s)
  var rng = random.new(seed)
  Gap { plan, from, to, missing } = hemmed_in_gap(edit rng)
  first = suggest(plan, from, to).closures[0]
  expect first.is_sound() and first.steps.size <= missing.size
}

test "a full circle is found if laying it would pull it onto the table" {
  // From A, its sleepers would reach 0.5 mm past the back edge. B is older, and 1 mm further in.
  var layout = Layout([straights(2, 100.0), straights(1, 300.0), quarters(4)])
  to = entry_of(put(edit layout, 0, pose(700.0, 15.0, 0.0)))
  from = exit_of(put(edit layout, 0, pose(900.0, 14.0, 0.0)))
  expect verdicts(plan_of(layout), from, to) == ["5: 1.00 0.00 fits"]
}

// ## The older track that laying swings into line

// Two 2,000 mm straights, 0.9° out of line, with one 200 mm straight spare. Laying that swings the
// newer one's far end 31 mm toward the back. `stray` is where a 300 mm straight starts.
fn swinging_gap(y: F64, stray: Pose?) -> (Plan, End, End) {
  var plan = plan_of(Layout([straights(2, 2000.0), straights(1, 200.0), straights(1, 300.0)]))
  plan.table = Tabletop { width: 4400, depth: 1000 }
  older = put(edit plan.layout, 0, pose(50.0, y + 35.0, -0.9))
  newer = put(edit plan.layout, 0, pose(2250.0, y, 0.0))
  if stray is some(start) { _ = put(edit plan.layout, 2, start) }
  (plan, exit_of(older), entry_of(newer))
}

test "a run leaves the table if it swings a section over the edge, and can still be laid" {
  (plan, from, to) = swinging_gap(20.0, none)
  expect verdicts(plan, from, to) == ["1: 0.53 0.90 table_edge"]
  laid = with_best_laid(plan, from, to)
  expect overhanging(laid.layout, laid.layout.pieces.keys(), laid.table, laid.scale) == [to.piece]
}

test "a run hits other track if it swings a section into some" {
  (plan, from, to) = swinging_gap(500.0, pose(3900.0, 450.0, 0.0))
  expect verdicts(plan, from, to) == ["1: 0.53 0.90 other_track"]
  expect overlap_count(plan) == 0 and overlap_count(with_best_laid(plan, from, to)) == 1
}

test "trouble that older track already had doesn't count" {
  // The stray piece overhangs, or crosses the one that moves.
  var (plan, from, to) =
    swinging_gap(500.0, each(pose(500.0, 995.0, 0.0), pose(3900.0, 350.0, 90.0)))
  expect verdicts(plan, from, to) == ["1: 0.53 0.90 fits"]

  // Now the one that moves overhangs too.
  plan.table.width = 4200
  expect verdicts(plan, from, to) == ["1: 0.53 0.90 fits"]
}

test "a run reads Fits just when laying it gives Checks nothing new, on the whole table" (
  seed: u32,
) {
  set_time_limit(120s)
  var rng = random.new(seed)
  Gap { plan, from, to, .. } = gap_with_long_arms(edit rng)
  for closure in suggest(plan, from, to).closures {
    if closure.fits { expect closure.obstacle == found_by_checks(plan, closure) }
  }
}

test "a clear run is found when all the closer ones would push a section over the edge" {
  // The newer section ends flush with the table, and only the shortest spare doesn't push it out.
  too_long = List.filled_by(45, i => straights(1, 200.01 + F64(i) / 100.0))
  var layout = Layout([straights(2, 1000.0), straights(1, 199.2)] + too_long)
  older = exit_of(put(edit layout, 0, pose(800.0, 500.0, 0.0)))
  newer = entry_of(put(edit layout, 0, pose(2000.0, 500.0, 0.0)))
  (from, to) = each((older, newer), (newer, older))
  expect verdicts(plan_of(layout), from, to)[..2]
    == ["1: 0.80 0.00 fits", "1: 0.01 0.00 table_edge"]
}
