// Compares what `find_swaps` lists with putting pieces back one at a time, laying every run that a
// small box allows, and looking at Checks. The model is written from README.md's words.
import random { Rng }
import ./brute_force { Run, find_runs, sure_to_be_tried, tolerances }
import ./building { attach, take_up }
import ./closures { Closure }
import ./drawn_gaps {
  crowded_gap, full_turn_gap, gap_by_edge, gap_with_long_arms, hemmed_in_gap, random_gap_in_loop,
  with_wrong_turns,
}
import ./geometry { distance, turn_between }
import ./helpers { Gap, backward, forward, new_to_checks }
import ./layout { End, Layout, PieceId }
import ./swap_cases { find_swaps }

// Past the best 40 runs of a length, the search isn't sure to find one that has a switch, or that
// 40 blocked runs could crowd out.
data ByHand { at_a: List<PieceId>, at_b: List<PieceId>, run: Run, after: Layout, is_sure: Bool }

fn ByHand.count(self) -> Int { @at_a.size + @at_b.size }

// Swaps that are alike in all of this are equally good advice.
fn ByHand.rank(self) -> (Int, Int, Int, Int, Int) {
  (@count(), @run.steps.size, @run.switches, @run.strain(), -@at_a.size)
}

fn ByHand.counts_as(self, other: ByHand) -> Bool {
  @at_a == other.at_a and @at_b == other.at_b and @run.parts() == other.run.parts()
}

// Moves `end` back as it goes. It's none if a piece on the way may not be taken up.
fn put_back_from(edit layout: Layout, edit end: End, count: Int) -> List<PieceId>? {
  var taken = List<PieceId>()
  for _ in 0..count {
    piece = end.piece
    if layout.ends_of(piece).size == 3 or layout.pieces[piece].is_kept { return none }
    end = try layout.ends_of(piece).filter_map(it => layout.partners.get(it)).first()
    take_up(edit layout, [piece])
    taken.push(piece)
  }

  taken
}

fn clear_swaps(gap: Gap, count_at_a: Int, count_at_b: Int) -> List<ByHand> {
  var opened = gap
  at_a = put_back_from(edit opened.plan.layout, edit opened.from, count_at_a) else return []
  at_b = put_back_from(edit opened.plan.layout, edit opened.to, count_at_b) else return []

  var runs = List<Run>()
  find_runs(opened, [], opened.plan.layout.end_pose(opened.from), edit runs)
  runs.retain(it => it.fits)
  tried = List.filled_by(7, size => {
    sure_to_be_tried(runs.filter(it => it.steps.size == size and not it.is_circle))
  })

  var found = List<ByHand>(), blocked = [0; 7]
  for run in runs {
    (from, to, steps, misfit) = (opened.from, opened.to, run.steps, run.misfit())
    closure = Closure { from, to, steps, pieces: [], misfit, fits: true, obstacle: none }
    var after = copy opened.plan.layout
    expect closure.lay(edit after, gap.plan.tolerance) is not none
    if new_to_checks(gap.plan, after) is none {
      found.push(ByHand { at_a, at_b, run, after, is_sure: tried[steps.size].has(run) })
    } else {
      blocked[steps.size] += 1
    }
  }

  for edit swap in found {
    if swap.run.switches == 0 and blocked[swap.run.steps.size] < 40 { swap.is_sure = true }
  }

  found
}

fn all_by_hand(gap: Gap) -> List<ByHand> {
  var found = List<ByHand>()
  for count in 1..=3 {
    for at_a in 0..=count { found += clear_swaps(gap, at_a, count - at_a) }
    if found.any(it => it.is_sure) { break }
  }

  found
}

fn expect_same_table(made: Layout, by_hand: Layout) {
  expect made.kinds == by_hand.kinds and made.partners == by_hand.partners
  expect made.pieces.size == by_hand.pieces.size
  for id, piece in made.pieces {
    other = by_hand.pieces[id]
    expect (piece.kind, piece.is_kept) == (other.kind, other.is_kept)
    expect distance(piece.pose.at, other.pose.at) < 1e-6
    expect turn_between(piece.pose.heading, other.pose.heading).abs() < 1e-6
  }
}

fn expect_same_as_by_hand(edit rng: Rng, start: Gap) {
  var gap = with_wrong_turns(edit rng, start)

  // The gap's own tolerance is wide enough for the run that was missing.
  if rng.chance(0.5) { gap.plan.tolerance = tolerances[rng.below(tolerances.size)] }
  all = all_by_hand(gap)

  var listed = List<ByHand>()
  for swap in find_swaps(gap.plan, gap.from, gap.to) {
    same = all.first_where(it => {
      it.at_a == swap.at_a and it.at_b == swap.at_b and it.run.steps == swap.closure.steps
    }) else panic("there's no such swap")

    expect swap.closure.misfit == same.run.misfit()
    expect not listed.any(it => it.counts_as(same))
    listed.push(same)

    var made = copy gap.plan.layout
    expect swap.make(edit made, gap.plan.tolerance) is some(tip)
      and made.partners.get(tip) == swap.closure.to
    expect made.partners.has(swap.closure.from)
    expect_same_table(made, same.after)
  }

  var best = List<ByHand>()
  for swap in (listed + all.filter(it => it.is_sure)).sorted_by(ByHand.rank) {
    if best.any(it => it.count() < swap.count()) { break }
    if best.size < 4 and not best.any(it => it.counts_as(swap)) { best.push(swap) }
  }

  expect listed.map(ByHand.rank) == best.map(ByHand.rank)
}

test "it lists the best swaps in a loop, by an edge and between two long sections" (seed: u32) {
  set_time_limit(120s)
  var rng = random.new(seed)
  gap = match rng.below(3) {
    0 => random_gap_in_loop(edit rng)
    1 => gap_by_edge(edit rng)
    else => gap_with_long_arms(edit rng)
  }

  expect_same_as_by_hand(edit rng, gap)
}

fn expect_best_in_crowded_gap(seed: u32) {
  var rng = random.new(seed)
  var gap = crowded_gap(edit rng)
  gap.missing.truncate(4)
  expect_same_as_by_hand(edit rng, gap)
}

test "it lists the best swaps where hundreds of runs fit" (seed: u32) {
  set_time_limit(120s)
  expect_best_in_crowded_gap(seed)
}

// Here stray track is beside an end, where only a trial can tell which runs it blocks.
test "it lists all that it's sure to find, where its limits make it miss others" {
  set_time_limit(120s)
  expect_best_in_crowded_gap(2372377113)
}

test "it lists the best swaps where they have to turn a full circle" (seed: u32) {
  set_time_limit(120s)
  var rng = random.new(seed)
  gap = full_turn_gap(edit rng)
  expect_same_as_by_hand(edit rng, gap)
}

// A starter box has too many runs to try them all, but here one swap is known.
test "wrong pieces that were built onto a gap never hide the clear run that it had" (seed: u32) {
  set_time_limit(120s)
  var rng = random.new(seed)
  var gap = hemmed_in_gap(edit rng)
  edit layout = gap.plan.layout
  plain = layout.kinds.keys().filter(kind => layout.kinds[kind].shape is not :switch(..))

  var wrong = 0
  for _ in 0..3 {
    kind = plain[rng.below(plain.size)]
    edit end = if rng.chance(0.5) { gap.from } else { gap.to }
    step = if rng.chance(0.5) { forward(kind) } else { backward(kind) }
    end = attach(edit layout, end, step) else continue
    wrong += 1
  }

  if wrong == 0 { return }
  found = find_swaps(gap.plan, gap.from, gap.to)
  expect not found.is_empty()
  for swap in found {
    var made = copy gap.plan.layout
    expect swap.taken().size <= wrong and swap.make(edit made, gap.plan.tolerance) is not none
    expect new_to_checks(gap.plan, made) is none
  }
}
