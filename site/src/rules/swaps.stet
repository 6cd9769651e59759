// Closes a gap that no spare pieces will, by taking up some of the track beside it first.
import ./building { is_left_without, take_up }
import ./chains { Chains }
import ./closures { Closure, can_be_laid }
import ./fit { Tolerance }
import ./layout { End, KindId, Layout, PieceId }
import ./obstacles { new_obstacle }
import ./plan { Plan }
import ./swap_runs { clear_runs }

// The pieces that go are nearest the gap first. The closure joins the ends that they leave loose.
pub data Swap { at_a: List<PieceId>, at_b: List<PieceId>, closure: Closure }

const most_taken_up = 3
const most_listed = 4

pub fn Swap.taken(self) -> List<PieceId> { @at_a + @at_b }

// A search that's done a step at a time, so that it can be cut short. It tries taking up one piece,
// and goes on to two and three only while it has found nothing.
pub type SwapSearch {
  plan: Plan,
  a: End,
  b: End,
  count: Int = 0,
  // The ways of taking up that many take turns, so that all the short runs are tried first.
  waiting: List<Opening> = [],
  found: List<Swap> = [],
}
  claim every opening in @waiting { is_opening_of(@plan, opening) }
  claim every swap in @found { is_honest(swap, @plan) }

// One way of taking pieces up, with the table and the ends that it leaves. It has had `runs` clear
// runs so far, and `size` is the next to try.
data Opening {
  at_a: List<PieceId>,
  at_b: List<PieceId>,
  plan: Plan,
  from: End,
  to: End,
  chains: Chains,
  runs: Int = 0,
  size: Int = 0,
}

pub fn SwapSearch.new(plan: Plan, a: End, b: End) -> SwapSearch {
  claim identical(result.plan, plan)

  SwapSearch { plan, a, b }
}

pub fn SwapSearch.is_done(self) -> Bool {
  @waiting.is_empty() and (@count == most_taken_up or not @found.is_empty())
}

// Tries the runs of one size for one opening, or else goes on to taking up one more piece.
pub fn SwapSearch.advance(edit self) {
  require not @is_done()
  claim identical(@plan, old @plan)

  if @waiting.is_empty() {
    @count += 1
    @waiting = openings(@plan, @a, @b, @count)
    return
  }

  var opening = @waiting.remove(0)
  @found += next_swaps(@plan, edit opening)
  if opening.runs < most_listed and opening.size <= opening.chains.longest() {
    @waiting.push(opening)
  }
}

// The best of the clear swaps that have been found so far.
pub fn SwapSearch.best(self) -> List<Swap> {
  // A swap names one to three pieces, and never a switch or a kept piece.
  claim every swap in result {
    1 <= swap.at_a.size + swap.at_b.size <= 3
      and (every piece in swap.at_a { may_go(@plan.layout, piece) })
      and every piece in swap.at_b { may_go(@plan.layout, piece) }
  }

  // It never uses more of any piece than remains in the box, plus what it takes up.
  claim every swap in result { is_affordable(@plan.layout, swap) }

  // It can be made, and it's within the tolerance, so `make` joins its ends.
  claim every swap in result {
    can_be_made(@plan.layout, swap) and @plan.tolerance.allows(swap.closure.misfit)
  }

  claim every swap in result { is_clear(@plan, swap) }

  var ranked =
    @found.sorted_by(it => (it.closure.steps.size, it.closure.merit(@plan.layout), it.at_b.size))
  ranked.truncate(most_listed)
  ranked
}

spec fn may_go(layout: Layout, id: PieceId) -> Bool {
  layout.pieces.get(id) is some(piece)
    and not piece.is_kept
    and layout.kinds[piece.kind].shape is :straight(_) | :curve(_)
}

spec fn is_affordable(layout: Layout, swap: Swap) -> Bool {
  every kind: KindId {
    swap.closure.steps.count(step => step.kind == kind)
      <= layout.spare(kind) + swap.taken().count(id => layout.pieces.get(id)?.kind == kind)
  }
}

// What a search promises, and `make` relies on.
spec fn can_be_made(layout: Layout, swap: Swap) -> Bool {
  can_be_laid(without(layout, swap.taken()), swap.closure)
}

spec fn is_way_back(layout: Layout, way: [End]) -> Bool {
  every at in 0..way.size - 1 { may_go(layout, way[at].piece) }
}

spec fn may_all_go(layout: Layout, at_a: [PieceId], at_b: [PieceId]) -> Bool {
  1 <= at_a.size + at_b.size <= 3
    and (every piece in at_a { may_go(layout, piece) })
    and every piece in at_b { may_go(layout, piece) }
}

spec fn is_opening_of(plan: Plan, opening: Opening) -> Bool {
  may_all_go(plan.layout, opening.at_a, opening.at_b)
    and identical(opening.plan.layout, without(plan.layout, opening.at_a + opening.at_b))
    and is_left_without(plan.layout, opening.plan.layout, opening.at_a + opening.at_b)
    and opening.plan.tolerance == plan.tolerance
    and opening.plan.layout.is_loose(opening.from)
    and opening.plan.layout.is_loose(opening.to)
    and opening.from != opening.to
}

// The claims of `best`, as the search passes them on.
spec fn is_honest(swap: Swap, plan: Plan) -> Bool {
  may_all_go(plan.layout, swap.at_a, swap.at_b)
    and can_be_made(plan.layout, swap)
    and is_affordable(plan.layout, swap)
    and plan.tolerance.allows(swap.closure.misfit)
    and is_clear(plan, swap)
}

// A loose end, and then the one that each piece would leave as it was taken up.
fn way_back(layout: Layout, start: End) -> List<End> {
  claim is_way_back(layout, result)

  var ends: List<End> = [start]
  for at in 0..most_taken_up {
    invariant ends.size == at + 1 and is_way_back(layout, ends)

    End { piece, port } = ends[at]
    if layout.kind_of(piece).shape is :switch(..) or layout.pieces[piece].is_kept { break }
    other_end = End { piece, port: if port == :entry { :exit } else { :entry } }
    ends.push(layout.partners.get(other_end) else break)
  }

  ends
}

// Each way of taking up `count` pieces in all.
fn openings(plan: Plan, a: End, b: End, count: Int) -> List<Opening> {
  require 1 <= count <= most_taken_up
  claim every opening in result { is_opening_of(plan, opening) }

  (from_a, from_b) = (way_back(plan.layout, a), way_back(plan.layout, b))
  var found = List<Opening>()
  for at_a in 0..=count {
    at_b = count - at_a
    if at_a >= from_a.size or at_b >= from_b.size { continue }
    if opening_along(plan, from_a[..=at_a], from_b[..=at_b]) is some(it) { found.push(it) }
  }

  found
}

// Works back to the last end of each way.
fn opening_along(plan: Plan, from_a: [End], from_b: [End]) -> Opening? {
  proved require is_way_back(plan.layout, from_a), is_way_back(plan.layout, from_b)
  proved require 1 <= from_a.size + from_b.size - 2 <= 3
  claim if result is some(opening) { is_opening_of(plan, opening) }

  (from, to) = (from_a[from_a.size - 1], from_b[from_b.size - 1])
  (at_a, at_b) = (pieces_before_last(from_a), pieces_before_last(from_b))
  opened = Plan { ..plan, layout: without(plan.layout, at_a + at_b) }

  // On a short line, working back from both ends can meet in the middle.
  if not opened.layout.is_loose(from) or not opened.layout.is_loose(to) or from == to {
    return none
  }

  Opening { at_a, at_b, from, to, chains: Chains(opened.layout), plan: opened }
}

// The swaps of an opening's next size, up to as many as could still be listed.
fn next_swaps(plan: Plan, edit opening: Opening) -> List<Swap> {
  proved require is_opening_of(plan, opening)
  claim is_opening_of(plan, opening)
  claim every swap in result { is_honest(swap, plan) }

  enough = most_listed - opening.runs
  runs = clear_runs(opening.plan, opening.from, opening.to, opening.chains, opening.size, enough)

  var found = List<Swap>()
  for closure in runs {
    swap = Swap { at_a: opening.at_a, at_b: opening.at_b, closure }
    prove identical(without(plan.layout, swap.taken()), opening.plan.layout)
    prove can_be_made(plan.layout, swap)
    prove is_affordable(plan.layout, swap)
    if is_clear(plan, swap) { found.push(swap) }
  }

  opening.runs += runs.size
  opening.size += 1
  found
}

fn pieces_before_last(way: [End]) -> List<PieceId> { way[..way.size - 1].map(end => end.piece) }

fn without(layout: Layout, pieces: [PieceId]) -> Layout {
  claim is_left_without(layout, result, pieces)

  var rest = layout
  take_up(edit rest, pieces)
  rest
}

// A run is found on the table that taking up leaves, but a swap answers to the table as it is now.
fn is_clear(plan: Plan, swap: Swap) -> Bool {
  var after = copy plan.layout
  swap.make(edit after, plan.tolerance) is not none and new_obstacle(plan, after) is none
}

// Puts its pieces back and lays its run, or else changes nothing. Returns the end of the run.
pub fn Swap.make(self, edit layout: Layout, tolerance: Tolerance) -> End? {
  claim if result is none { identical(layout, old layout) }

  // It takes up exactly the pieces that it names, and every joint between the others stays.
  claim if result is not none {
    every id, piece in (old layout).pieces {
      layout.pieces.get(id)?.kind == if @taken().has(id) { none } else { some(piece.kind) }
    }
  }

  claim every end, other in (old layout).partners {
    @taken().has(end.piece) or @taken().has(other.piece) or layout.partners.get(end) == other
  }

  claim if can_be_made(old layout, self) and tolerance.allows(@closure.misfit) {
    result is some(tip) and layout.partners.get(@closure.to) == tip
  }

  var after = without(layout, @taken())
  tip = try @closure.lay(edit after, tolerance)
  layout = after
  tip
}
