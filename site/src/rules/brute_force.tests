// Compares what `suggest` lists with trying every run in a small box. The model has its own
// trigonometry and takes its numbers from README.md, so a slip in the search can't change it too.
import random { Rng }
import ./building { Step, attach_all }
import ./closures { Closure }
import ./drawn_gaps { crowded_gap, full_turn_gap, random_gap, random_gap_in_loop }
import ./fit { Hundredths, Misfit, Tolerance }
import ./geometry { Pose, pose }
import ./helpers { Gap, found_by_checks }
import ./layout { KindId }
import ./obstacles { Obstacle }
import ./overlaps { has_overlap }
import ./shapes { Route, Shape }
import ./suggestions { suggest }
import ./tabletop { overhanging }

// `gap` and `angle` are in hundredths.
pub data Run {
  steps: List<Step>,
  gap: Int,
  angle: Int,
  fits: Bool,
  switches: Int,
  is_circle: Bool,
  obstacle: Obstacle? = none,
}

pub fn Run.strain(self) -> Int { @gap + 2 * @angle }

fn Run.rank(self) -> (Bool, Int, Int) { (not @fits, @switches, @strain()) }

pub fn Run.parts(self) -> List<KindId> { @steps.map(step => step.kind).sorted() }

pub fn Run.misfit(self) -> Misfit {
  Misfit { gap: Hundredths.units(@gap), angle: Hundredths.units(@angle) }
}

// Goes along a piece's chord. The heading isn't wrapped, so it tells how far a run has turned.
fn after(start: Pose, shape: Shape, route: Route) -> Pose {
  (chord, turn) = match shape {
    :curve(arc) => bend(arc.radius, arc.sweep, route.from == :entry)
    :switch(hand, _, arc) if route.to == :branch => bend(arc.radius, arc.sweep, hand == :right)
    :switch(hand, _, arc) if route.from == :branch => bend(arc.radius, arc.sweep, hand == :left)
    :straight(length) | :switch(_, length, _) => (length, 0.0)
  }

  toward = (start.heading + turn / 2.0).to_radians()
  pose(start.at.x + chord * toward.cos(), start.at.y + chord * toward.sin(), start.heading + turn)
}

fn bend(radius: F64, sweep: F64, is_to_right: Bool) -> (F64, F64) {
  (2.0 * radius * (sweep / 2.0).to_radians().sin(), if is_to_right { sweep } else { -sweep })
}

fn hundredths(error: F64) -> Int {
  (error * 100.0 - 0.0001).ceil().to_int() else panic("it's too far")
}

// Adds every run that starts with `steps`, and is a near miss or better.
pub fn find_runs(gap: Gap, steps: [Step], end: Pose, edit found: List<Run>) {
  (layout, tolerance) = (gap.plan.layout, gap.plan.tolerance)
  (start, target) = (layout.end_pose(gap.from), layout.end_pose(gap.to))
  apart = hundredths((end.at.x - target.at.x).hypot(end.at.y - target.at.y))
  angle = hundredths(((end.heading - target.heading).floor_mod(360.0) - 180.0).abs())
  is_circle = (end.heading - start.heading).abs() > 359.0
  if apart <= 2500 and angle <= 1200 and (steps.size > 0 or gap.from.piece != gap.to.piece) {
    fits = apart <= tolerance.gap.units and angle <= tolerance.angle.units
    switches = steps.count(step => layout.kinds[step.kind].shape is :switch(..))
    run = Run { steps, gap: apart, angle, fits, switches, is_circle }
    if not is_circle or is_sound(gap, run) { found.push(run) }
  }

  if steps.size == 6 { return }
  for id, kind in layout.kinds {
    if steps.count(step => step.kind == id) == layout.spare(id) { continue }

    // Straights that follow each other are always in the box's order.
    if kind.shape is :straight(_) and steps.last() is some(last) {
      if last.kind > id and layout.kinds[last.kind].shape is :straight(_) { continue }
    }

    for route in kind.shape.routes() {
      find_runs(gap, steps + [Step { kind: id, route }], after(end, kind.shape, route), edit found)
    }
  }
}

fn obstacle_to(gap: Gap, run: Run) -> Obstacle? {
  Gap { plan, from, to, .. } = gap
  if run.fits {
    (steps, misfit) = (run.steps, run.misfit())
    closure = Closure { from, to, steps, pieces: [], misfit, fits: true, obstacle: none }
    return found_by_checks(plan, closure)
  }

  var trial = copy plan.layout
  expect attach_all(edit trial, from, run.steps) is not none
  added = trial.pieces.keys().filter(piece => not plan.layout.pieces.has(piece))
  if overhanging(trial, added, plan.table, plan.scale) != [] { return :table_edge }
  if has_overlap(trial, added, plan.scale, :outward) { :other_track } else { none }
}

fn is_sound(gap: Gap, run: Run) -> Bool { run.fits and obstacle_to(gap, run) is none }

// Of the runs of one size, the search lays the best 40, from among those that fit within a
// millimeter if there are enough. It may or may not lay one that ties for the last place.
pub fn sure_to_be_tried(runs: [Run]) -> List<Run> {
  closest = runs.filter(run => run.fits and run.gap <= 100)
  ranked = if closest.size >= 40 { closest.sorted_by(Run.rank) } else { runs.sorted_by(Run.rank) }
  if ranked.size <= 40 { ranked } else { ranked.filter(run => run.rank() < ranked[40].rank()) }
}

fn listing_of(runs: [Run]) -> List<Run> {
  var best = List<Run>()
  for run in runs.sorted_by(
    it => (it.steps.size, not it.fits, it.obstacle is not none, it.rank())
  ) {
    has_room = best.count(it => it.steps.size == run.steps.size) < 3
    if has_room and best.all(it => it.parts() != run.parts()) { best.push(run) }
  }

  best.sort_by(
    it => (not it.fits, it.obstacle is not none, if it.fits { it.steps.size } else { it.strain() })
  )

  var listed = List<Run>()
  for run in best {
    is_better = run.fits and run.obstacle is none and listed.all(it => run.strain() < it.strain())
    if listed.size < 4 or is_better { listed.push(run) }
  }

  listed
}

// Runs that are alike in all of this are equally good advice.
fn Run.merit(self) -> Text {
  "{@steps.size} pieces, {@switches} switches, strain {@strain()}, fits {@fits}, clear {@obstacle is none}"
}

fn expect_same_as_brute_force(gap: Gap) {
  var runs = List<Run>()
  find_runs(gap, [], gap.plan.layout.end_pose(gap.from), edit runs)

  var listed = List<Run>()
  for closure in suggest(gap.plan, gap.from, gap.to).closures {
    var run = runs.first_where(it => it.steps == closure.steps) else panic("there's no such run")
    run.obstacle = obstacle_to(gap, run)
    expect (closure.misfit, closure.fits, closure.obstacle)
      == (run.misfit(), run.fits, run.obstacle)
    listed.push(run)
  }

  // The page says that there's no run, or none that fits, only if that's so.
  expect listed.is_empty() == runs.is_empty()
  expect listed.any(run => run.fits) == runs.any(run => run.fits)

  var tried = copy listed
  for size in 0..=6 {
    var laid = sure_to_be_tried(runs.filter(it => it.steps.size == size and not it.is_circle))

    // A full circle is tried only if no other run of its size will do.
    if not (laid + listed).any(
      it => it.steps.size == size and not it.is_circle and is_sound(gap, it)
    ) {
      laid += sure_to_be_tried(runs.filter(it => it.steps.size == size and it.is_circle))
    }

    for run in laid { tried.push(Run { ..run, obstacle: obstacle_to(gap, run) }) }
  }

  expect listed.map(Run.merit) == listing_of(tried).map(Run.merit)
}

// Leaves six pieces in the box, including those that were taken up, and picks a tolerance.
fn with_small_box(edit rng: Rng, take gap: Gap) -> Gap {
  edit layout = gap.plan.layout
  spares = gap.missing + List.filled_by(6 - gap.missing.size, _ => rng.below(layout.kinds.size))
  for kind in layout.kinds.keys() {
    expect layout.set_owned(kind, layout.laid(kind) + spares.count(it => it == kind))
  }

  gap.plan.tolerance = tolerances[rng.below(tolerances.size)]
  gap
}

pub const tolerances = [
  Tolerance { gap: 0.5, angle: 3 },
  Tolerance { gap: 2, angle: 1 },
  Tolerance { gap: 8, angle: 3 },
  Tolerance { gap: 20, angle: 10 },
]

test "it lists the best runs for a gap in a line or a loop" (seed: u32) {
  set_time_limit(120s)
  var rng = random.new(seed)
  gap = if rng.chance(0.5) { random_gap(edit rng) } else { random_gap_in_loop(edit rng) }
  expect_same_as_brute_force(with_small_box(edit rng, gap))
}

test "it lists the best runs where far more come near than it tries" (seed: u32) {
  set_time_limit(120s)
  var rng = random.new(seed)
  gap = crowded_gap(edit rng)
  expect_same_as_brute_force(with_small_box(edit rng, gap))
}

test "it lists the best runs where they have to turn a full circle" (seed: u32) {
  set_time_limit(120s)
  var rng = random.new(seed)
  gap = full_turn_gap(edit rng)
  expect_same_as_brute_force(with_small_box(edit rng, gap))
}
