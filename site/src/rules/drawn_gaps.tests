// Random gaps for the tests of the search.
import random { Rng }
import ./building { Step, attach_all, take_up }
import ./fit { Tolerance }
import ./geometry { Pose, pose }
import ./helpers { Gap, build_on, entry_of, exit_of, forward, plan_of, put }
import ./layout { End, Kind, KindId, Layout }
import ./overlaps { has_overlap }
import ./plan { Plan }
import ./sections { carry, section_of }
import ./shapes { Arc, Shape }
import ./starter_boxes { StarterBox }
import ./tabletop { Tabletop }

pub const shallow_switch = Shape.switch(:right, 246.0, Arc { radius: 867.0, sweep: 10.0 })
pub const sharper_switch = Shape.switch(:right, 228.6, Arc { radius: 457.2, sweep: 20.0 })

fn usual_shapes() -> List<Shape> {
  curves = [Arc { radius: 360.0, sweep: 30.0 }, Arc { radius: 100.0, sweep: 90.0 }]
  [6.0, 30.0, 200.0, 204.5].map(it => Shape.straight(it))
    + curves.map(it => Shape.curve(it))
    + [shallow_switch, sharper_switch]
}

fn box_of(shapes: [Shape]) -> Layout {
  Layout(shapes.map(shape => Kind { name: "Piece", shape, owned: 99 }))
}

fn give_or_take(edit rng: Rng, most: F64) -> F64 { most * (2.0 * rng.float() - 1.0) }

// Anywhere within `reach` of `center` each way, and turned by up to `angle`.
fn pose_near(edit rng: Rng, center: Pose, reach: F64, angle: F64) -> Pose {
  center.then(
    pose(
      give_or_take(edit rng, reach),
      give_or_take(edit rng, reach),
      give_or_take(edit rng, angle),
    )
  )
}

fn random_kind(edit rng: Rng, layout: Layout) -> KindId {
  layout.kinds.keys()[rng.below(layout.kinds.size)]
}

fn random_step(edit rng: Rng, layout: Layout) -> Step {
  kind = random_kind(edit rng, layout)
  routes = layout.kinds[kind].shape.routes()
  Step { kind, route: routes[rng.below(routes.size)] }
}

fn add_sidings(edit rng: Rng, edit layout: Layout) {
  for end in layout.loose_ends() {
    step = random_step(edit rng, layout)
    if rng.chance(0.5) { _ = build_on(edit layout, end, [step]) }
  }
}

// Puts back the pieces whose far ends are `run`, which carries on from `from`.
fn open_up(take layout: Layout, from: End, run: [End]) -> Gap {
  to = layout.partners[run[run.size - 1]]
  missing = run.map(end => layout.pieces[end.piece].kind)
  take_up(edit layout, run.map(end => end.piece))
  Gap { plan: plan_of(layout), from, to, missing }
}

// Drops stray pieces near the gap, and leaves one or two of each kind in the box.
fn with_clutter(edit rng: Rng, take gap: Gap) -> Gap {
  kinds = gap.plan.layout.kinds.size
  for end in [gap.from, gap.to] {
    (kind, near) = (rng.below(kinds), gap.plan.layout.end_pose(end))
    if rng.chance(0.5) {
      _ = put(edit gap.plan.layout, kind, pose_near(edit rng, near, 80.0, 180.0))
    }
  }

  for kind in 0..kinds {
    expect gap.plan.layout.set_owned(kind, gap.plan.layout.laid(kind) + 1 + rng.below(2))
  }

  gap.plan.scale = if rng.chance(0.5) { :ho } else { :n }
  gap.plan.tolerance = Tolerance { gap: 12, angle: 5 }
  if rng.chance(0.5) { gap } else { Gap { ..gap, from: gap.to, to: gap.from } }
}

// A line with sidings, from which up to three pieces have been put back. The track beyond that gap
// is a little out of line, and stray pieces lie near it.
pub fn random_gap(edit rng: Rng) -> Gap {
  size = 1 + rng.below(3)
  gap_in_line(edit rng, usual_shapes(), size, 8.0, 4.0)
}

// The same, on a table that stops just past the two ends.
pub fn gap_by_edge(edit rng: Rng) -> Gap {
  var gap = random_gap(edit rng)
  (a, b) = (gap.plan.layout.end_pose(gap.from).at, gap.plan.layout.end_pose(gap.to).at)
  gap.plan.table = Tabletop {
    width: (max(a.x, b.x) + 30.0 * rng.float()).to_int_clamped(300, 10_000),
    depth: (max(a.y, b.y) + 30.0 * rng.float()).to_int_clamped(300, 10_000),
  }

  gap
}

// A gap between two long lines, either of which may be the newer. Their far ends are by the table's
// edge or by stray track, and some are already in trouble there.
pub fn gap_with_long_arms(edit rng: Rng) -> Gap {
  var gap = random_gap(edit rng)
  edit layout = gap.plan.layout
  layout.add_kind(Kind { name: "Arm", shape: :straight(400.0), owned: 99 })
  arm = layout.kinds.keys().max() else panic("the box is empty")

  var far_ends = List<Pose>()
  for end in layout.loose_ends() {
    if end == gap.from or end == gap.to or rng.chance(0.3) { continue }
    far_ends.push(layout.end_pose(build_on(edit layout, end, [forward(arm)])))
  }

  for end in far_ends {
    side = if rng.chance(0.5) { 1.0 } else { -1.0 }
    aside = side * (gap.plan.scale.bed + 10.0 + give_or_take(edit rng, 15.0))
    if rng.chance(0.4) {
      _ = put(edit layout, arm, end.then(pose(-100.0, aside, 0.0)))
    }
  }

  expect layout.set_owned(arm, layout.laid(arm))
  if rng.chance(0.6) and far_ends.map(end => end.at.y).max() is some(lowest) {
    gap.plan.table.depth = (lowest + 30.0 * rng.float()).to_int_clamped(300, 10_000)
  }

  gap
}

// A gap in a line, with pieces that are so alike that hundreds of runs come near.
pub fn crowded_gap(edit rng: Rng) -> Gap {
  slight = Arc { radius: 2300.0, sweep: 1.0 }
  shapes = [
    Shape.straight(39.3),
    :straight(40.1),
    :straight(80.7),
    :curve(slight),
    :curve(Arc { radius: 4500.0, sweep: 0.5 }),
    :switch(:left, 40.4, slight),
  ]

  size = 3 + rng.below(4)
  gap_in_line(edit rng, shapes, size, 1.5, 1.0)
}

// The track beyond the gap is moved by up to `reach` each way, and turned by up to `angle`.
fn gap_in_line(edit rng: Rng, shapes: [Shape], size: Int, reach: F64, angle: F64) -> Gap {
  var layout = box_of(shapes)
  var tips: List<End> = [exit_of(put(edit layout, 0, pose(1500.0, 1000.0, 0.0)))]
  for i in 0..size + 2 {
    step = random_step(edit rng, layout)
    tips.push(build_on(edit layout, tips[i], [step]))
  }

  add_sidings(edit rng, edit layout)
  var gap = open_up(layout, tips[1], tips[2..tips.size - 1])
  (beyond, was) =
    (section_of(gap.plan.layout, gap.to.piece).pieces(), gap.plan.layout.end_pose(gap.to))
  carry(edit gap.plan.layout, beyond, was, pose_near(edit rng, was, reach, angle))
  with_clutter(edit rng, gap)
}

// A gap that up to six pieces of a full starter box have left, with other track close on both sides
// of where they were. The track beyond it has been pulled away, but stays within the tolerance.
pub fn hemmed_in_gap(edit rng: Rng) -> Gap {
  var plan = StarterBox.all[rng.below(StarterBox.all.size)].plan()
  plan.table = Tabletop { width: 10_000, depth: 10_000 }
  edit layout = plan.layout

  size = 4 + rng.below(3)
  var tips: List<End> = [exit_of(put(edit layout, 0, pose(5000.0, 5000.0, 0.0)))]
  while tips.size < size + 2 {
    // The first two kinds are long straights, and their gaps have the most other ways across.
    step = if rng.chance(0.7) { forward(rng.below(2)) } else { random_step(edit rng, layout) }
    if attach_all(edit layout, tips[tips.size - 1], [step]) is some(tip) { tips.push(tip) }
  }

  layout.add_kind(Kind { name: "Stray", shape: :straight(150.0), owned: 99 })
  stray = layout.kinds.keys().max() else panic("the box is empty")
  for tip in tips {
    for side in [-1.5, 1.5] {
      piece =
        put(edit layout, stray, layout.end_pose(tip).then(pose(-75.0, side * plan.scale.bed, 0.0)))
      if has_overlap(layout, [piece], plan.scale, :both_ways) { layout.put_back(piece) }
    }
  }

  expect layout.set_owned(stray, layout.laid(stray))
  was = layout.end_pose(tips[size])
  pulled = F64(plan.tolerance.gap.units) / 100.0 * rng.float()
  carry(edit layout, [tips[size + 1].piece], was, was.then(pose(pulled, 0.0, 0.0)))

  // A switch's spare leg may cross the run, which is then no proof that there's a clear way.
  run = tips[1..=size]
  if has_overlap(layout, run.map(end => end.piece), plan.scale, :both_ways) {
    return hemmed_in_gap(edit rng)
  }

  gap = open_up(layout, tips[0], run)
  Gap { ..gap, plan: Plan { ..plan, layout: gap.plan.layout } }
}

// A gap that four quarter turns and up to two straights have left. That run may be most of an oval,
// spiral in or out, or cross itself.
pub fn full_turn_gap(edit rng: Rng) -> Gap {
  var layout = box_of(
    [60.0, 130.0, 200.0].map(it => Shape.straight(it))
      + [100.0, 160.0].map(radius => Shape.curve(Arc { radius, sweep: 90.0 }))
  )

  var steps = List.filled_by(
    4 + rng.below(3),
    i => forward(if i < 4 { 3 + rng.below(2) } else { rng.below(3) }),
  )
  rng.shuffle(edit steps)
  var tips: List<End> = [exit_of(put(edit layout, 0, pose(1500.0, 1000.0, 0.0)))]
  for i, step in steps + [forward(0)] { tips.push(build_on(edit layout, tips[i], [step])) }
  with_clutter(edit rng, open_up(layout, tips[0], tips[1..=steps.size]))
}

// A few random steps, among enough curves to make half a turn. Any such line comes back to its
// start if it's laid twice.
fn random_half_loop(edit rng: Rng, layout: Layout) -> List<Step> {
  var steps = List<Step>()
  for _ in 0..2 + rng.below(4) { steps.push(random_step(edit rng, layout)) }

  turned = steps.sum(step => layout.kinds[step.kind].shape.advance(step.route).heading)
  var owed = (180.0 - turned).round().floor_mod(360.0)
  for sweep in [90.0, 30.0, 10.0] {
    curve = layout.kinds.keys()
        .first_where(id => layout.kinds[id].shape is :curve(arc) and arc.sweep == sweep)
      else panic("the box has no such curve")
    while owed >= sweep {
      steps.push(forward(curve))
      owed -= sweep
    }
  }

  rng.shuffle(edit steps)
  steps
}

// A loop with sidings, from which up to three pieces have been put back, so both ends are on one
// section. It may cross itself, and one small extra piece keeps it from closing exactly.
pub fn random_gap_in_loop(edit rng: Rng) -> Gap {
  var layout = box_of(usual_shapes() + [Shape.curve(Arc { radius: 500.0, sweep: 10.0 })])
  half = random_half_loop(edit rng, layout)

  flaw = if rng.chance(0.5) {
    Shape.straight(3.7)
  } else {
    Shape.curve(Arc { radius: 100.0, sweep: 0.7 })
  }

  layout.add_kind(Kind { name: "Flaw", shape: flaw, owned: 99 })
  first = put(edit layout, layout.kinds.size - 1, pose(5000.0, 5000.0, 360.0 * rng.float()))
  var tips: List<End> = [exit_of(first)]
  for i, step in half + half { tips.push(build_on(edit layout, tips[i], [step])) }
  expect layout.join(tips[tips.size - 1], entry_of(first))
  add_sidings(edit rng, edit layout)

  start = rng.below(tips.size - 3)
  var gap = open_up(layout, tips[start], tips[start + 1..start + 2 + rng.below(3)])
  gap.plan.table = Tabletop { width: 10_000, depth: 10_000 }
  with_clutter(edit rng, gap)
}

// Builds on from the gap's ends with up to three wrong pieces, and keeps a few pieces at random.
// The box is left with just what was missing, and one more.
pub fn with_wrong_turns(edit rng: Rng, take gap: Gap) -> Gap {
  edit layout = gap.plan.layout
  for kind in layout.kinds.keys() { expect layout.set_owned(kind, 99) }
  for _ in 0..rng.below(4) {
    step = random_step(edit rng, layout)
    edit end = if rng.chance(0.5) { gap.from } else { gap.to }
    end = build_on(edit layout, end, [step])
  }

  spares = gap.missing + [random_kind(edit rng, layout)]
  for kind in layout.kinds.keys() {
    expect layout.set_owned(kind, layout.laid(kind) + spares.count(it => it == kind))
  }

  for piece in layout.pieces.keys() {
    if rng.chance(0.1) and layout.kind_of(piece).shape is not :switch(..) {
      layout.set_kept(piece, true)
    }
  }

  gap
}
