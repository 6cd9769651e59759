// A closure is a run of spare pieces between two loose ends. A search only proposes runs. Each is
// then tried on a copy of the table and measured there, so it shows what would really happen.
import ./building { Step, attach_all, end_of_run, is_in_box, join_meeting_ends }
import ./fit { Misfit, Tolerance, misfit_between }
import ./layout {
  End, KindId, Layout, Piece, PieceId, has_no_old_ids, has_same_pieces, keeps_joints,
}
import ./obstacles { Obstacle, new_obstacle }
import ./overlaps { has_overlap }
import ./plan { Plan }
import ./sections { Joint, ends_meet, tighten }
import ./tabletop { overhanging }

pub data Closure {
  from: End,
  to: End,
  steps: List<Step>,
  pieces: List<Piece>,  // Where the steps would lie.
  misfit: Misfit,       // What's left over at `to`.
  fits: Bool,
  obstacle: Obstacle?,
}

pub fn Closure.is_sound(self) -> Bool { @fits and @obstacle is none }

// The kinds that it takes from the box, whatever their order.
pub fn Closure.parts(self) -> List<KindId> { parts_of(@steps) }

pub fn parts_of(steps: [Step]) -> List<KindId> { steps.map(step => step.kind).sorted() }

// Among runs of one size, the least is the best. A switch is too dear to use as plain track if
// something else will do.
pub type Merit { switches: Int, strain: Int }
pub Merit is Ordered

pub fn Merit.new(layout: Layout, steps: [Step], misfit: Misfit) -> Merit {
  switches = steps.count(step => layout.kinds[step.kind].shape is :switch(..))
  Merit { switches, strain: misfit.strain() }
}

pub fn Closure.merit(self, layout: Layout) -> Merit { Merit(layout, @steps, @misfit) }

// The first few, passing over any that has the same pieces as one before it.
pub fn first_unlike(closures: [Closure], enough: Int) -> List<Closure> {
  claim every closure in result {
    any given in closures { identical(closure, given) }
  }

  var kept = List<Closure>()
  for closure in closures {
    if kept.size == enough { break }
    if kept.all(other => other.parts() != closure.parts()) { kept.push(closure) }
  }

  kept
}

// ## Trying a run

pub spec fn is_measured_on(layout: Layout, closure: Closure) -> Bool {
  layout.pieces.has(closure.from.piece)
    and layout.pieces.has(closure.to.piece)
    and end_of_run(layout.kinds, layout.end_pose(closure.from), closure.steps) is some(end)
    and closure.misfit == misfit_between(end, layout.end_pose(closure.to))
}

// What a search promises, and `lay` relies on.
pub spec fn can_be_laid(layout: Layout, closure: Closure) -> Bool {
  layout.is_loose(closure.from)
    and layout.is_loose(closure.to)
    and closure.from != closure.to
    and (closure.from.piece != closure.to.piece or not closure.steps.is_empty())
    and is_in_box(layout, closure.steps)
    and is_measured_on(layout, closure)
}

// What a trial finds out, as each stage of a search passes it on.
pub spec fn is_honest(closure: Closure, plan: Plan, from: End, to: End) -> Bool {
  closure.from == from
    and closure.to == to
    and is_measured_on(plan.layout, closure)
    and closure.fits == plan.tolerance.allows(closure.misfit)
    and is_in_box(plan.layout, closure.steps)
    and (from.piece != to.piece or not closure.steps.is_empty())
}

// Tries runs in turn, until `enough` of different pieces fit and are clear.
pub fn try_each(plan: Plan, from: End, to: End, runs: [List<Step>], enough: Int) -> List<Closure> {
  proved require plan.layout.pieces.has(from.piece), plan.layout.pieces.has(to.piece)
  claim every closure in result { is_honest(closure, plan, from, to) }

  var tried = List<Closure>()
  for steps in runs {
    invariant every closure in tried { is_honest(closure, plan, from, to) }

    // A trial goes over the whole table, so none is spent on a run that couldn't be kept.
    if tried.count(it => it.is_sound()) == enough { break }
    if tried.any(it => it.is_sound() and it.parts() == parts_of(steps)) { continue }
    if try_out(plan, from, to, steps) is some(closure) { tried.push(closure) }
  }

  tried
}

fn try_out(plan: Plan, from: End, to: End, steps: [Step]) -> Closure? {
  proved require plan.layout.pieces.has(from.piece), plan.layout.pieces.has(to.piece)
  claim if result is some(closure) { is_honest(closure, plan, from, to) }

  var trial = copy plan.layout
  tip = try attach_all(edit trial, from, steps)
  if tip.piece == to.piece { return none }

  added = new_pieces(plan.layout, trial)
  misfit = misfit_between(trial.end_pose(tip), trial.end_pose(to))
  Closure {
    from,
    to,
    steps,
    pieces: added.map(piece => trial.pieces[piece]),
    misfit,
    fits: plan.tolerance.allows(misfit),
    obstacle: obstacle_to(plan, trial, added, Joint { near: tip, far: to }),
  }
}

fn new_pieces(before: Layout, after: Layout) -> List<PieceId> {
  after.pieces.keys().filter(piece => not before.pieces.has(piece))
}

// `trial` has the pieces `added`, with their `last` joint still to be made.
fn obstacle_to(plan: Plan, trial: Layout, added: [PieceId], last: Joint) -> Obstacle? {
  // A near miss is only ranked by this, and is judged as it lies.
  if not plan.tolerance.allows(last.misfit(trial)) {
    if overhanging(trial, added, plan.table, plan.scale) != [] { return :table_edge }
    return if has_overlap(trial, added, plan.scale, :outward) { :other_track } else { none }
  }

  // Joints decide which tracks may touch, and making one can move a section. So this looks at the
  // table that Checks would see.
  var laid = copy trial
  join_up(edit laid, added, last, plan.tolerance)
  new_obstacle(plan, laid)
}

// ## Laying a run

// Lays the pieces, and returns the end of the last one. That's joined up only if it's within the
// tolerance, so a near miss leaves it loose.
pub fn Closure.lay(self, edit layout: Layout, tolerance: Tolerance) -> End? {
  claim if result is none { identical(layout, old layout) }
  claim keeps_joints(old layout, layout)
  claim every id, piece in (old layout).pieces { layout.pieces.get(id)?.kind == piece.kind }
  claim has_no_old_ids(old layout, layout)

  // It takes its steps from the box, and nothing else.
  claim identical(layout.kinds, old layout.kinds)
  claim if result is not none {
    every kind: KindId {
      layout.spare(kind) == old layout.spare(kind) - @steps.count(step => step.kind == kind)
    }
  }

  // Its pieces are pushed fully home, and any other joint is left to `join_up`.
  claim never uses Layout.join except [attach_all, join_up]
  claim before join_up(_, _, _, limit) { limit == tolerance }

  // A suggestion can always be laid, and one that's within the tolerance is joined to its end.
  claim if can_be_laid(old layout, self) { result is not none }
  claim if can_be_laid(old layout, self) and tolerance.allows(@misfit) {
    layout.partners.get(@to) == result
  }

  before = copy layout
  tip = try attach_all(edit layout, @from, @steps)
  join_up(edit layout, new_pieces(before, layout), Joint { near: tip, far: @to }, tolerance)
  tip
}

fn join_up(edit layout: Layout, added: [PieceId], last: Joint, tolerance: Tolerance) {
  claim before Layout.join(table, a, b) { ends_meet(table, a, b, tolerance) }
  claim has_same_pieces(old layout, layout) and keeps_joints(old layout, layout)
  claim if old layout.is_loose(last.near)
      and old layout.is_loose(last.far)
      and last.near.piece != last.far.piece
      and ends_meet(old layout, last.near, last.far, tolerance) {
    layout.partners.get(last.near) == last.far
  }

  if tolerance.allows(last.misfit(layout)) {
    _ = layout.join(last.near, last.far)
    tighten(edit layout)
  }

  join_meeting_ends(edit layout, added, tolerance)
}
