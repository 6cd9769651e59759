// Suggests ways to join two loose ends. The search proposes chains, and each is then laid on a copy
// of the table and measured there, so a suggestion shows what would really happen.
import ./building { Step, attach_all, end_of_run, is_in_box, join_meeting_ends }
import ./chains { Chains }
import ./fit { Misfit, Tolerance, misfit_between }
import ./layout {
  End, KindId, Layout, Piece, PieceId, has_no_old_ids, has_same_pieces, keeps_joints,
}
import ./obstacles { Obstacle, new_obstacle }
import ./plan { Plan }
import ./sections { Joint, ends_meet, tighten }
import ./shortlists { Candidates, shortlist_size }
import ./sieve { Sieve }
import ./tabletop { collisions, overhanging }

pub data Closure {
  from: End,
  to: End,
  steps: List<Step>,
  pieces: List<Piece>,  // Where the steps would lie.
  misfit: Misfit,       // What's left over at `to`.
  fits: Bool,
  obstacle: Obstacle?,
}

// `longest` is the most pieces that were tried together.
pub data Suggestions { closures: List<Closure>, longest: Int }

const kept_of_each_size = 3
const enough_suggestions = 4

pub fn suggest(plan: Plan, from: End, to: End) -> Suggestions {
  // No suggestion uses more of any piece than remains in the box.
  claim every closure in result.closures {
    every kind: KindId {
      closure.steps.count(step => step.kind == kind) <= plan.layout.spare(kind)
    }
  }

  claim every it in result.closures {
    it.fits == (it.misfit.gap <= plan.tolerance.gap and it.misfit.angle <= plan.tolerance.angle)
  }

  // Its gap and angle are measured from where its pieces would really end, to the chosen end.
  claim every closure in result.closures {
    closure.from == from and closure.to == to and is_measured_on(plan.layout, closure)
  }

  claim if plan.layout.is_loose(from) and plan.layout.is_loose(to) and from != to {
    every closure in result.closures { can_be_laid(plan.layout, closure) }
  }

  chains = Chains(plan.layout)
  var all = List<Closure>()
  for size in 0..=chains.longest() { all += best_of_size(plan, from, to, chains, size) }
  all.sort_by(closure => (not closure.fits, closure.obstacle is not none, shown_order(closure)))
  Suggestions { closures: worth_showing(all), longest: chains.longest() }
}

pub spec fn is_measured_on(layout: Layout, closure: Closure) -> Bool {
  layout.pieces.has(closure.from.piece)
    and layout.pieces.has(closure.to.piece)
    and end_of_run(layout.kinds, layout.end_pose(closure.from), closure.steps) is some(end)
    and closure.misfit == misfit_between(end, layout.end_pose(closure.to))
}

// What `suggest` promises, and `lay` relies on.
pub spec fn can_be_laid(layout: Layout, closure: Closure) -> Bool {
  layout.is_loose(closure.from)
    and layout.is_loose(closure.to)
    and closure.from != closure.to
    and (closure.from.piece != closure.to.piece or not closure.steps.is_empty())
    and is_in_box(layout, closure.steps)
    and is_measured_on(layout, closure)
}

// The claims of `suggest`, as each stage of the search passes them on.
spec fn is_honest(closure: Closure, plan: Plan, from: End, to: End) -> Bool {
  closure.from == from
    and closure.to == to
    and is_measured_on(plan.layout, closure)
    and closure.fits == plan.tolerance.allows(closure.misfit)
    and is_in_box(plan.layout, closure.steps)
    and (from.piece != to.piece or not closure.steps.is_empty())
}

// Of those that fit, the shortest come first. Of those that miss, the nearest do.
fn shown_order(closure: Closure) -> Int {
  if closure.fits { closure.steps.size } else { closure.misfit.strain() }
}

// After the first few, a closure has to earn its place by fitting better than all of them.
fn worth_showing(closures: [Closure]) -> List<Closure> {
  claim every closure in result {
    any given in closures { identical(closure, given) }
  }

  var shown = List<Closure>()
  for closure in closures {
    is_best_yet = shown.all(other => closure.misfit.strain() < other.misfit.strain())
    if shown.size < enough_suggestions or (closure.is_sound() and is_best_yet) {
      shown.push(closure)
    }
  }

  shown
}

pub fn Closure.is_sound(self) -> Bool { @fits and @obstacle is none }

// The kinds that it takes from the box, whatever their order.
fn Closure.parts(self) -> List<KindId> { parts_of(@steps) }

fn parts_of(steps: [Step]) -> List<KindId> { steps.map(step => step.kind).sorted() }

fn best_of_size(plan: Plan, from: End, to: End, chains: Chains, size: Int) -> List<Closure> {
  claim every closure in result { is_honest(closure, plan, from, to) }

  candidates = Candidates(plan, from, to, chains, size)
  first = candidates.first_look(with_near_misses: true)
  var tried = try_each(plan, from, to, first.runs, kept_of_each_size)

  // One clear run is enough. If there's none, a run that fits and wasn't tried may be clear.
  has_more = first.has_left_circles or tried.count(it => it.fits) == shortlist_size
  if has_more and not tried.any(it => it.is_sound()) {
    var sieve = Sieve(plan, from, to)
    sifted = candidates.second_look(edit sieve, (_, _) => true)
    tried += try_each(plan, from, to, sifted, kept_of_each_size).filter(it => it.is_sound())
  }

  tried.sort_by(closure => (not closure.fits, closure.obstacle is not none))
  first_unlike(tried, kept_of_each_size)
}

// The best runs of one size that fit and are clear, each of different pieces, up to `enough`.
pub fn clear_runs(
  plan: Plan,
  from: End,
  to: End,
  chains: Chains,
  size: Int,
  enough: Int,
) -> List<Closure> {
  claim every closure in result { is_honest(closure, plan, from, to) and closure.fits }

  candidates = Candidates(plan, from, to, chains, size)
  first = candidates.first_look(with_near_misses: false)
  var found = best_clear(plan.layout, try_each(plan, from, to, first.runs, enough), enough)
  if not first.has_left_circles and first.runs.size < shortlist_size { return found }

  // A shortlist can be full of blocked runs, or of the same pieces in other orders. So each further
  // look takes only runs that would improve on what has been found.
  var sieve = Sieve(plan, from, to)
  loop {
    held = found.map(it => (it.merit(plan.layout), it.parts()))
    sifted = candidates.second_look(edit sieve, (steps, merit) => {
      ahead = held.filter(((other, _)) => other <= merit)
      ahead.size < enough and ahead.all(((_, parts)) => parts != parts_of(steps))
    })

    tried = try_each(plan, from, to, sifted, enough)
    better = best_clear(plan.layout, copy found + tried, enough)
    if better == found { return found }
    found = better
  }
}

// Among runs of one size, the least is the best. A switch is too dear to use as plain track if
// something else will do.
pub type Merit { switches: Int, strain: Int }
pub Merit is Ordered

pub fn Merit.new(layout: Layout, steps: [Step], misfit: Misfit) -> Merit {
  switches = steps.count(step => layout.kinds[step.kind].shape is :switch(..))
  Merit { switches, strain: misfit.strain() }
}

pub fn Closure.merit(self, layout: Layout) -> Merit { Merit(layout, @steps, @misfit) }

fn best_clear(layout: Layout, closures: [Closure], enough: Int) -> List<Closure> {
  claim every closure in result {
    closure.fits and any given in closures { identical(closure, given) }
  }

  first_unlike(closures.filter(it => it.is_sound()).sorted_by(it => it.merit(layout)), enough)
}

// The first few, passing over any that has the same pieces as one before it.
fn first_unlike(closures: [Closure], enough: Int) -> List<Closure> {
  claim every closure in result {
    any given in closures { identical(closure, given) }
  }

  var kept = List<Closure>()
  for closure in closures {
    if kept.size == enough { break }
    if kept.all(other => other.parts() != closure.parts()) { kept.push(closure) }
  }

  kept
}

fn try_each(plan: Plan, from: End, to: End, runs: [List<Step>], enough: Int) -> List<Closure> {
  proved require plan.layout.pieces.has(from.piece), plan.layout.pieces.has(to.piece)
  claim every closure in result { is_honest(closure, plan, from, to) }

  var tried = List<Closure>()
  for steps in runs {
    invariant every closure in tried { is_honest(closure, plan, from, to) }

    // A trial goes over the whole table, so none is spent on a run that couldn't be kept.
    if tried.count(it => it.is_sound()) == enough { break }
    if tried.any(it => it.is_sound() and it.parts() == parts_of(steps)) { continue }
    if try_out(plan, from, to, steps) is some(closure) { tried.push(closure) }
  }

  tried
}

fn try_out(plan: Plan, from: End, to: End, steps: [Step]) -> Closure? {
  proved require plan.layout.pieces.has(from.piece), plan.layout.pieces.has(to.piece)
  claim if result is some(closure) { is_honest(closure, plan, from, to) }

  var trial = copy plan.layout
  tip = try attach_all(edit trial, from, steps)
  if tip.piece == to.piece { return none }

  added = new_pieces(plan.layout, trial)
  misfit = misfit_between(trial.end_pose(tip), trial.end_pose(to))
  Closure {
    from,
    to,
    steps,
    pieces: added.map(piece => trial.pieces[piece]),
    misfit,
    fits: plan.tolerance.allows(misfit),
    obstacle: obstacle_to(plan, trial, added, Joint { near: tip, far: to }),
  }
}

fn new_pieces(before: Layout, after: Layout) -> List<PieceId> {
  after.pieces.keys().filter(piece => not before.pieces.has(piece))
}

// `trial` has the pieces `added`, with their `last` joint still to be made.
fn obstacle_to(plan: Plan, trial: Layout, added: [PieceId], last: Joint) -> Obstacle? {
  // A near miss is only ranked by this, and is judged as it lies.
  if not plan.tolerance.allows(last.misfit(trial)) {
    if overhanging(trial, added, plan.table, plan.scale) != [] { return :table_edge }
    return if collisions(trial, added, plan.scale) != [] { :other_track } else { none }
  }

  // Joints decide which tracks may touch, and making one can move a section. So this looks at the
  // table that Checks would see.
  var laid = copy trial
  join_up(edit laid, added, last, plan.tolerance)
  new_obstacle(plan, laid)
}

// Lays the pieces, and returns the end of the last one. That's joined up only if it's within the
// tolerance, so a near miss leaves it loose.
pub fn Closure.lay(self, edit layout: Layout, tolerance: Tolerance) -> End? {
  claim if result is none { identical(layout, old layout) }
  claim keeps_joints(old layout, layout)
  claim every id, piece in (old layout).pieces { layout.pieces.get(id)?.kind == piece.kind }
  claim has_no_old_ids(old layout, layout)

  // It takes its steps from the box, and nothing else.
  claim identical(layout.kinds, old layout.kinds)
  claim if result is not none {
    every kind: KindId {
      layout.spare(kind) == old layout.spare(kind) - @steps.count(step => step.kind == kind)
    }
  }

  // Its pieces are pushed fully home, and any other joint is left to `join_up`.
  claim never uses Layout.join except [attach_all, join_up]
  claim before join_up(_, _, _, limit) { limit == tolerance }

  // A suggestion can always be laid, and one that's within the tolerance is joined to its end.
  claim if can_be_laid(old layout, self) { result is not none }
  claim if can_be_laid(old layout, self) and tolerance.allows(@misfit) {
    layout.partners.get(@to) == result
  }

  before = copy layout
  tip = try attach_all(edit layout, @from, @steps)
  join_up(edit layout, new_pieces(before, layout), Joint { near: tip, far: @to }, tolerance)
  tip
}

fn join_up(edit layout: Layout, added: [PieceId], last: Joint, tolerance: Tolerance) {
  claim before Layout.join(table, a, b) { ends_meet(table, a, b, tolerance) }
  claim has_same_pieces(old layout, layout) and keeps_joints(old layout, layout)
  claim if old layout.is_loose(last.near)
      and old layout.is_loose(last.far)
      and last.near.piece != last.far.piece
      and ends_meet(old layout, last.near, last.far, tolerance) {
    layout.partners.get(last.near) == last.far
  }

  if tolerance.allows(last.misfit(layout)) {
    _ = layout.join(last.near, last.far)
    tighten(edit layout)
  }

  join_meeting_ends(edit layout, added, tolerance)
}
